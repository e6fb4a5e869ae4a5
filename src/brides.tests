import ./decisions { Decisions }
import ./helpers { county_with }

// The points and the position of the marriage that the first person of each census counts.
fn counted(earlier: [Str], later: [Str], marriages: [Str]) -> (Int, Int) {
  // With these, a surname that one person has weighs 10, and one that two have weighs 8.
  others: List<Str> = List.filled(32 - earlier.size - later.size, "9,Job,Other,Head,M,99,Wick")
  both = county_with(earlier + others, later, marriages)
  households = Households(both, Decisions())
  pair = Brides(both.profiles).with_marriage(households, housemates.unsupported(both, 0, 0))
  (pair.from_marriage, pair.marriage)
}

const maid: [Str] = ["1,Frances,Thackray,Daur,F,14,Ash"]
const wife: [Str] = ["1,Frances,Pennifold,Wife,F,24,Ash"]
const wedding: [Str] = ["Francis,Pennifold,Fanny,Thackray"]

test "a marriage is worth the lesser of its two surnames" {
  expect counted(maid, wife, wedding) == (10, 0)
  expect counted(maid + ["1,Job,Thackray,Head,M,50,Ash"], wife, wedding) == (8, 0)
  expect counted(maid, wife, ["Francis,Pennefold,Frances Ann,Thackray"]) == (8, 0)
  expect counted(maid, wife, ["Francis,Pennefolde,Frances,Thackray"]) == (5, 0)
}

test "a marriage doesn't fit if a name disagrees or is illegible, except the groom's forename" {
  name = each("Ruth", "?")
  expect counted(maid, wife, ["Francis,{name},Frances,Thackray"]) == (0, 0)
  expect counted(maid, wife, ["Francis,Pennifold,{name},Thackray"]) == (0, 0)
  expect counted(maid, wife, ["Francis,Pennifold,Frances,{name}"]) == (0, 0)
  expect counted(["1,{name},Thackray,Daur,F,14,Ash"], wife, wedding) == (0, 0)
  expect counted(maid, ["1,{name},Pennifold,Wife,F,24,Ash"], wedding) == (0, 0)
  expect counted(maid, wife, ["{name},Pennifold,Frances,Thackray"]) == (10, 0)
}

test "a marriage doesn't fit if either entry is male" {
  (before, after) = (each("F", "M", "?"), each("F", "M", "?"))
  gain = counted(
    ["1,Frances,Thackray,Head,{before},14,Ash"],
    ["1,Frances,Pennifold,Head,{after},24,Ash"],
    wedding,
  ).0

  expect gain == if before == "M" or after == "M" { 0 } else { 10 + 12 }
}

test "a marriage makes up for the surname that a wife who remarries is charged for" {
  expect counted(["1,Frances,Thackray,Wife,F,14,Ash"], wife, wedding) == (10 + 12, 0)
}

test "a marriage doesn't count for a surname that already does, even with the groom at home" {
  later: [Str] = ["1,Frances,Thackray,Sister,F,24,Ash", "1,Amos,Thackray,Head,M,24,Ash"]
  expect counted(maid, later, ["Amos,Thackray,Frances,Thackray"]) == (0, 0)
}

test "a marriage counts while forename, birth year and sex add up to -6" {
  expect counted(maid, ["1,Frances,Pennifold,Wife,F,34,Ash"], wedding) == (10, 0)
  expect counted(maid, ["1,Frances,Pennifold,Wife,F,35,Ash"], wedding) == (0, 0)
  expect counted(
    ["1,Frances,Thackray,Daur,F,14,Ash"],
    ["1,Frances,Pennifold,Wife,?,34,Ash"],
    wedding,
  ) == (10, 0)
}

test "the best groom among a wife's housemates adds half of his forename" {
  (amos, with_middle_name) = ("1,Amos,Pennefold,Head,M,30,?", "1,Amos John,Pennefold,Son,M,9,?")
  marriage: [Str] = ["Amos,Pennifold,Frances,Thackray"]
  expect counted(maid, wife + [with_middle_name], marriage) == (10 + 8 / 2, 0)
  expect counted(maid, wife + [with_middle_name, amos, with_middle_name], marriage)
    == (10 + 8 / 2 + 1, 0)
}

test "the groom isn't a neighbour, a baby, a man of another surname or the bride herself" {
  other = each(
    "2,Francis,Pennefold,Head,M,30,?",
    "1,Francis,Pennefold,Son,M,8,?",
    "1,Francis,Lee,Head,M,30,?",
  )

  expect counted(maid, wife + [other], wedding) == (10, 0)
}

test "a pair counts its best marriage, and the first on a tie" {
  drifted: [Str] = ["Francis,Pennefold,Frances,Thackray"]
  expect counted(maid, wife, drifted + wedding + wedding + drifted) == (10, 1)
}
