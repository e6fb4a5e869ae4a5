import /test/invented
import ./census
import ./helpers { county_of, decided }

test "an invented county's people are mostly found, and seldom mistaken" {
  set_time_limit(120s)
  truth = invented.county(each(1, 2), 1500)
  (earlier, later) = (truth.earlier.identities, truth.later.identities)
  both = County(census.parse(truth.earlier.text), census.parse(truth.later.text))
  found = link(both, Decisions()).links.map((a, b) => earlier[a] == later[b])

  still_here = Set.of(earlier).intersection(Set.of(later)).size
  right = found.count(is_right => is_right)
  expect 100 * right >= 85 * still_here
  expect 100 * right >= 99 * found.size
}

test "a confirmed link stands though nothing in it matches" {
  both = county_of(["1,Job,Lee,Head,M,80,Wick"], ["1,Ann,Moss,Daur,F,2,Saltby"])
  expect link(both, decided([:same(0, 0)])).linked.map(pair => pair.points()) == [-78]
}
