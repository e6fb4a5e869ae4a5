import ./choice
import ./helpers { scoring }

fn reviewed(candidates: [Candidate]) -> List<List<(Size, Size, Doubt)>> {
  open = open_pairs(candidates, choice.choose(candidates, 30, Decisions()), Decisions())
  cases(open)
    .map(case => case.map(each => (Size(each.pair.earlier), Size(each.pair.later), each.doubt)))
}

test "rivals share a case, and the best case comes first" {
  expect reviewed([scoring(5, 5, 28), scoring(1, 0, 38), scoring(0, 0, 40), scoring(1, 1, 25)])
    == [[(0, 0, :close_rival), (1, 0, :close_rival), (1, 1, :close_rival)], [(5, 5, :weak)]]
}

test "nobody who is linked is reviewed" {
  expect reviewed([scoring(0, 0, 40), scoring(0, 1, 30), scoring(1, 0, 30)]) == []
}

test "a pair that only its household supports is reviewed" {
  expect reviewed([Candidate { earlier: 0, later: 0, own_points: 0, family_points: 40 }])
    == [[(0, 0, :own_fields)]]
}

type Few = Int where 0 <= it < 6

test "each open pair is in one case, and so is each person" (scores: Map<(Few, Few), u8>) {
  open = scores.map((people, points) => scoring(people.0, people.1, points))
  found = cases(open)
  expect found.sum(case => case.size) == open.size
  for pair in open {
    expect found.any(case => case.any(each => each.pair == pair))
    expect found.count(case => case.any(each => each.pair.earlier == pair.earlier)) == 1
    expect found.count(case => case.any(each => each.pair.later == pair.later)) == 1
  }
}
