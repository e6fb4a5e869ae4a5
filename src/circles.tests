import random
import ./helpers { census_of, one_of }

// For each two of these people in one household, whether they're housemates.
fn housemates_among(surnames: [Text], people: [u32]) -> List<Bool> {
  rows: List<Text> = surnames.map(surname => "1,Ann,{surname},Inmate,F,30,Wick")
  circles = Circles(census_of(rows.map(row => row[..])), :earlier)
  people.flat_map(a => people.map(b => circles.of(a) == circles.of(b)))
}

test "inmates whose surnames are illegible don't change who else are housemates" (seed: Int) {
  var rng = random.new(seed), surname = "Lee"
  var legible = List<Text>(), blotted = List<Text>(), places = List<u32>()
  for _ in 0..max_circle_size + 1 + rng.below(20) {
    if rng.chance(0.1) { surname = one_of(edit rng, ["Lee", "Moss"]) }
    if rng.chance(0.2) { blotted.push("?") }
    places.push(u32(blotted.size))
    blotted.push(surname)
    legible.push(surname)
  }

  expect housemates_among(blotted, places)
    == housemates_among(legible, List.filled_by(legible.size, at => u32(at)))
}
