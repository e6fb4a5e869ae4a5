import ./helpers { county_of, marrying, scoring }

// Three people of one household are linked in order to people of these households, or to nobody.
// Returns who is in each branch of each split.
fn splits_into(later_households: [Str]) -> List<List<List<Size>>> {
  rows: List<Text> = later_households.map(label => "{label},,,,,,")
  both = county_of(List.filled(3, "1,,,,,,"), rows.map(row => row[..]))
  var linked = Links()
  for person in 0..later_households.size { linked.add(person, person) }
  find(both, linked, []).chunks_by(move => move.split).map(split => {
    split.chunks_by(move => move.branch).map(branch => branch.map(move => Size(move.earlier)))
  })
}

expect splits_into(["7", "7", "8"]) == [[[0, 1], [2]]]
expect splits_into(["7", "8", "9"]) == [[[0], [1], [2]]]
expect splits_into(["7", "7", "7"]) == []

test "a member who wasn't found, or whose household is illegible, doesn't make a split" {
  expect splits_into(["7", "7"]) == [] and splits_into(["7", "?", "7"]) == []
}

test "a member whose household is a dash or a remark doesn't make a split" {
  expect splits_into(["7", each("—", "[water stain]", "1…"), "7"]) == []
}

test "branches are in the order of their first members, and start again in each split" {
  both = county_of(
    List.filled(3, "1,,,,,,") + List.filled(2, "2,,,,,,"),
    List.filled(3, "7,,,,,,") + List.filled(2, "8,,,,,,"),
  )
  var linked = Links()
  for earlier, later in [3, 0, 4, 1] { linked.add(earlier, later) }
  expect find(both, linked, []).map(move => (move.split, move.branch, move.earlier))
    == [(1, 1, 0), (1, 1, 2), (1, 2, 1)]

  var others = Links()
  for (earlier, later) in [(0, 0), (1, 3), (3, 4), (4, 1)] { others.add(earlier, later) }
  expect find(both, others, []).map(move => (move.split, move.branch))
    == [(1, 1), (1, 2), (2, 1), (2, 2)]
}

fn is_noted_as_married(before: Str, after: Str) -> Bool {
  both = county_of(["1,Ann,{before},Daur,F,15,Wick"], ["1,Ann,{after},Wife,F,25,Wick"])
  is_wife_by_a_new_name(both, 0, 0)
}

test "a new surname shows a marriage, and a slip or a blot in the old one doesn't" {
  (at, slip) = (each(0..9), each("", "e", "r", "?"))
  surname = "Pennifold"
  copied = "{surname[..at]}{slip}{surname[at + 1..]}"
  expect not is_noted_as_married(surname, copied) and not is_noted_as_married(copied, surname)
  expect is_noted_as_married(copied, "Thackray") == (slip != "?")
}

test "an in-law isn't a wife for the note of a marriage, though she may become one" {
  relations: [Str] = ["Daur", "Daughter in law", "Sister-in-law", "Wife", "?"]
  (before, after, sex) = (each(relations), each(relations), each("F", "M", "?"))
  both = county_of(["1,Ann,Lee,{before},{sex},15,Wick"], ["1,Ann,Moss,{after},F,25,Wick"])
  expect is_wife_by_a_new_name(both, 0, 0)
    == (sex != "M" and before is not "Wife" | "?" and after == "Wife")
}

test "a woman has married if her link counts a marriage, and not if only another pair does" {
  both = county_of(["1,,,,,,", "1,,,,,,"], ["7,,,,,,", "8,,,,,,"])
  var linked = Links()
  for person in 0..2 { linked.add(person, person) }
  candidates = [marrying(0, 0, 50, 0), marrying(1, 0, 30, 1), scoring(1, 1, 50)]
  expect find(both, linked, candidates).map(move => move.has_married) == [true, false]
}
