import /test/invented
import ./census

test "an invented county's people are mostly found, and seldom mistaken" {
  set_time_limit(120s)
  truth = invented.county(each(1, 2), 1500)
  (earlier, later) = (truth.earlier.identities, truth.later.identities)
  found = link(County(census.parse(truth.earlier.text), census.parse(truth.later.text))).links

  still_here = Set.of(earlier).intersection(Set.of(later)).size
  right = found.later_of.count((a, b) => earlier[a] == later[b])
  expect 100 * right >= 85 * still_here
  expect 100 * right >= 99 * found.later_of.size
}
