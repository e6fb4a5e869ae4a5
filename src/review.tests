import ./choice
import ./helpers { marrying, scoring }

fn reviewed(candidates: [Candidate], link_points: Int = 30) -> List<List<(Size, Size, Doubt)>> {
  links = choice.choose(candidates, link_points, Decisions())
  cases(open_pairs(candidates, 24, links, Decisions()), link_points, Taken(candidates, links))
    .map(case => case.map(each => (Size(each.pair.earlier), Size(each.pair.later), each.doubt)))
}

test "rivals share a case, and the best case comes first" {
  expect reviewed([scoring(5, 5, 28), scoring(1, 0, 38), scoring(0, 0, 40), scoring(1, 1, 25)])
    == [[(0, 0, :close_rival), (1, 0, :close_rival), (1, 1, :close_rival)], [(5, 5, :weak)]]
}

test "nobody who is linked is reviewed" {
  expect reviewed([scoring(0, 0, 40), scoring(0, 1, 30), scoring(1, 0, 30)]) == []
}

test "a pair that only its household supports is reviewed" {
  expect reviewed([Candidate { earlier: 0, later: 0, own_points: 0, family_points: 40 }])
    == [[(0, 0, :own_fields)]]
}

test "pairs that count one marriage share a case" {
  expect reviewed([marrying(0, 0, 40, 7), marrying(1, 1, 29, 8), marrying(2, 2, 35, 7)])
    == [[(0, 0, :close_rival), (2, 2, :close_rival)], [(1, 1, :weak)]]
}

test "a marriage that's taken comes before any other doubt" {
  losers = [marrying(1, 1, 40, 0), marrying(2, 2, 24, 0), scoring(1, 3, 32)]
  expect reviewed(losers + [marrying(0, 0, 46, 0)])
    == [[(1, 1, :taken), (1, 3, :close_rival), (2, 2, :taken)]]
}

test "a rival that's too weak to be reviewed still keeps a pair in the review" {
  expect reviewed([scoring(0, 0, 26), scoring(0, 1, 21)], 26) == [[(0, 0, :close_rival)]]
  expect reviewed([marrying(0, 0, 26, 7), marrying(1, 1, 21, 7)], 26) == [[(0, 0, :close_rival)]]
  expect reviewed([scoring(0, 0, 26), scoring(0, 1, 20)], 26) == []
}

test "a rival too weak for review joins no cases, nor changes a weak pair's doubt" {
  expect reviewed([scoring(0, 0, 25), scoring(0, 1, 23), scoring(1, 1, 24)], 26)
    == [[(0, 0, :weak)], [(1, 1, :weak)]]
}

type Few = Int where 0 <= it < 6

test "each open pair is in one case, and so is each person" (scores: Map<(Few, Few), u8>) {
  open = scores.map((people, points) => scoring(people.0, people.1, points))
  found = cases(open, 30, Taken([], Links()))
  expect found.sum(case => case.size) == open.size
  for pair in open {
    expect found.any(case => case.any(each => each.pair == pair))
    expect found.count(case => case.any(each => each.pair.earlier == pair.earlier)) == 1
    expect found.count(case => case.any(each => each.pair.later == pair.later)) == 1
  }
}
