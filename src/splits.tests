import ./helpers { county_of }

// Three people of one household are linked in order to people of these households, or to nobody.
// Returns who is in each branch of each split.
fn splits_into(later_households: [Str]) -> List<List<List<Size>>> {
  rows: List<Text> = later_households.map(label => "{label},,,,,,")
  both = county_of(List.filled(3, "1,,,,,,"), rows.map(row => row[..]))
  var linked = Links()
  for person in 0..later_households.size { linked.add(person, person) }
  find(both, linked).map(split => {
    split.branches.map(branch => branch.moves.map(move => move.earlier))
  })
}

expect splits_into(["7", "7", "8"]) == [[[0, 1], [2]]]
expect splits_into(["7", "8", "9"]) == [[[0], [1], [2]]]
expect splits_into(["7", "7", "7"]) == []

test "a member who wasn't found, or whose household is illegible, doesn't make a split" {
  expect splits_into(["7", "7"]) == [] and splits_into(["7", "?", "7"]) == []
}
