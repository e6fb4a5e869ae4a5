import ./helpers { county_of }

// Three people of one household are linked in order to people of these households, or to nobody.
// Returns who is in each branch of each split.
fn splits_into(later_households: [Str]) -> List<List<List<Size>>> {
  rows: List<Text> = later_households.map(label => "{label},,,,,,")
  both = county_of(List.filled(3, "1,,,,,,"), rows.map(row => row[..]))
  var linked = Links()
  for person in 0..later_households.size { linked.add(person, person) }
  find(both, linked).chunks_by(move => move.split).map(split => {
    split.chunks_by(move => move.branch).map(branch => branch.map(move => Size(move.earlier)))
  })
}

expect splits_into(["7", "7", "8"]) == [[[0, 1], [2]]]
expect splits_into(["7", "8", "9"]) == [[[0], [1], [2]]]
expect splits_into(["7", "7", "7"]) == []

test "a member who wasn't found, or whose household is illegible, doesn't make a split" {
  expect splits_into(["7", "7"]) == [] and splits_into(["7", "?", "7"]) == []
}

test "a member whose household is a dash or a remark doesn't make a split" {
  expect splits_into(["7", each("—", "[water stain]", "1…"), "7"]) == []
}

test "branches are in the order of their first members, and start again in each split" {
  both = county_of(
    List.filled(3, "1,,,,,,") + List.filled(2, "2,,,,,,"),
    List.filled(3, "7,,,,,,") + List.filled(2, "8,,,,,,"),
  )
  var linked = Links()
  for earlier, later in [3, 0, 4, 1] { linked.add(earlier, later) }
  expect find(both, linked).map(move => (move.split, move.branch, move.earlier))
    == [(1, 1, 0), (1, 1, 2), (1, 2, 1)]

  var others = Links()
  for (earlier, later) in [(0, 0), (1, 3), (3, 4), (4, 1)] { others.add(earlier, later) }
  expect find(both, others).map(move => (move.split, move.branch))
    == [(1, 1), (1, 2), (2, 1), (2, 2)]
}
