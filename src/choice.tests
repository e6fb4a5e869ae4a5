import ./decisions { Decision }
import ./helpers { decided, marrying, scoring }

fn chosen(candidates: [Candidate], made: [Decision] = []) -> List<(Size, Size)> {
  choose(candidates, 30, decided(made)).map((earlier, later) => (earlier, later))
}

expect chosen([scoring(0, 0, 30), scoring(1, 1, 29)]) == [(0, 0)]

test "a rival blocks a link until it's 6 points behind" {
  (earlier, later) = each((Size(0), Size(1)), (Size(1), Size(0)))
  expect chosen([scoring(0, 0, 30), scoring(earlier, later, 30)]) == []
  expect chosen([scoring(0, 0, 30), scoring(earlier, later, 25)]) == []
  expect chosen([scoring(0, 0, 30), scoring(earlier, later, 24)]) == [(0, 0)]
}

test "a rival who is clearly someone else doesn't block a link" {
  expect chosen([scoring(0, 0, 40), scoring(1, 0, 45), scoring(1, 1, 60)]) == [(0, 0), (1, 1)]
}

test "a second wife isn't linked to the first, however well the household matches" {
  expect chosen([
    Candidate { earlier: 0, later: 0, own_points: -4, family_points: 40, support: 40 },
  ]) == []
}

test "decisions outrank scores" {
  expect chosen([scoring(0, 0, 90), scoring(1, 1, 90)], [:same(0, 1)]) == [(0, 1)]
  decision = each(Decision.different(0, 0), Decision.not_in_later(0), Decision.not_in_earlier(0))
  expect chosen([scoring(0, 0, 90)], [decision]) == []
}

test "ruling out one rival lets the other be linked" {
  expect chosen([scoring(0, 0, 40), scoring(1, 0, 41)], [:different(1, 0)]) == [(0, 0)]
}

test "pairs that count one marriage are rivals, even if each would be linked without it" {
  expect chosen([marrying(0, 0, 90, 0), marrying(1, 1, 85, 0)]) == []
  expect chosen([marrying(0, 0, 90, 0), marrying(1, 1, 85, 1), scoring(2, 2, 90)])
    == [(0, 0), (1, 1), (2, 2)]
}

test "a marriage is only proposed once, and not at all once it's confirmed" {
  pairs = [marrying(0, 0, 90, 0), marrying(1, 1, 84, 0)]
  expect chosen(pairs) == [(0, 0)]
  expect chosen(pairs, [:same(1, 1)]) == [(1, 1)]
  expect chosen(pairs, [:same(0, 0), :same(1, 1)]) == [(0, 0), (1, 1)]
}

test "a marriage is freed when its rival is ruled out, or is clearly someone else" {
  pairs: List<Candidate> = [marrying(0, 0, 50, 0), marrying(1, 1, 48, 0)]
  expect chosen(pairs, [:different(0, 0)]) == [(1, 1)]
  expect chosen(pairs + [scoring(0, 2, 56)]) == [(0, 2), (1, 1)]
}

type Few = Int where 0 <= it < 4
type Points = Int where 24 <= it <= 48

// Links any pair that deserves it, in no particular order, until there are none.
fn plain_choice(candidates: [Candidate]) -> List<(Size, Size)> {
  var open = copy candidates, linked = List<(Size, Size)>()
  var taken = List<u32>()
  while open.first_where(pair => is_clear_winner(pair, open, taken)) is some(found) {
    winner = copy found
    if marriage_of(winner) is some(marriage) { taken.push(marriage) }
    linked.push((winner.earlier, winner.later))
    open.retain(pair => pair.earlier != winner.earlier and pair.later != winner.later)
  }

  linked.sorted()
}

fn marriage_of(pair: Candidate) -> u32? {
  if pair.from_marriage > 0 { pair.marriage } else { none }
}

fn is_clear_winner(pair: Candidate, open: [Candidate], taken: [u32]) -> Bool {
  var others = open.filter(other => (other.earlier == pair.earlier) != (other.later == pair.later))
  if marriage_of(pair) is some(marriage) {
    if taken.has(marriage) { return false }
    others.append(open.filter(other => other != pair and marriage_of(other) == marriage))
  }

  pair.points() >= 30 and others.all(other => other.points() + 6 <= pair.points())
}

test "the links are the plain version's, with the candidates in any order" (
  scores: Map<(Few, Few), Points>,
) {
  candidates = scores.map((people, points) => scoring(people.0, people.1, points))
  expect chosen(candidates) == plain_choice(candidates)
  expect chosen(candidates.reversed()) == plain_choice(candidates)
}

test "the links are the plain version's when candidates count marriages" (
  scores: Map<(Few, Few), (Points, Few?)>,
) {
  candidates = scores.map((people, score) => {
    (earlier, later) = people
    marriage = score.1 else return scoring(earlier, later, score.0)
    marrying(earlier, later, score.0, u32(marriage % 2))
  })

  expect chosen(candidates) == plain_choice(candidates)
  expect chosen(candidates.reversed()) == plain_choice(candidates)
}
