import random { Rng }
import ./census
import ./helpers { any_cell, any_entry, heading }
import ./links { Links }
import ./register
import ./review { Doubt }
import ./splits { Move }

fn written(results: Report, output: Output, batch_size: Size) -> Text {
  var bytes = List<u8>()
  results.write(output, batch_size, piece => bytes.extend(piece))
  bytes.into_text() else panic("it's UTF-8")
}

// The plain version has the csv library write every cell.
fn plainly_written(results: Report, output: Output) -> Text {
  var out = output.library_pen(results.has_register())
  out.writer.write_row(output.columns(results.has_register()))
  for row in 0..results.row_count(output) { results.write_row(output, row, edit out) }
  "\u{feff}{out.writer.take_text()}"
}

const population = 24

fn any_census(edit rng: Rng) -> census.Census {
  var text: Text = heading
  for line in 0..population {
    cells = [
      any_cell(edit rng, ["1", "9a", "?"]),
      "{line * 1001}",
      any_cell(edit rng, ["{line}", "H{line}", "?", ""]),
      any_entry(edit rng),
    ]

    // A blank entry takes the place of one that would be refused.
    row = cells.join(",") + "\n"
    is_valid = (census.parse(text + row).people.size > line) catch _ { false }
    text.add(if is_valid { row } else { "1,{line * 1001},?,,,,,,\n" })
  }

  census.parse(text)
}

fn any_register(edit rng: Rng) -> register.Register {
  var text: Text = helpers.register_heading
  for row in 0..population {
    page = any_cell(edit rng, ["1", "9a", "?", "3/4", "007"])
    line = row + [0, 100, 123_456_789_012, Int.max_value() - population][rng.below(4)]
    is_valid = (register.parse("{text}{page},{line},,,,\n").couples.size > row) catch _ { false }
    text.add("{if is_valid { page[..] } else { "1" }},{line},,,,\n")
  }

  register.parse(text)
}

test "every row is as the csv library would write it" (
  seed: Int,
  batch_size: u8,
  has_register: Bool,
) {
  var rng = random.new(seed)
  marriages = if has_register { some(any_register(edit rng)) } else { none }
  both = County(any_census(edit rng), any_census(edit rng), marriages)
  pairs = List.filled_by(population, at => Candidate {
    earlier: u32(at),
    later: u32(rng.below(population)),
    own_points: i8(rng.between(-20, 40)),
    family_points: i16(rng.between(-20, 56)),
    support: u8(rng.below(41)),
    from_marriage: u8(if has_register and rng.chance(0.7) { rng.below(55) } else { 0 }),
    marriage: u32(rng.below(population)),
  })

  found = Linkage {
    links: Links(),
    linked: pairs,
    cases: pairs.map(pair => [
      Question { pair, doubt: Doubt.all[rng.below(Doubt.all.size)], cluster: 0 },
    ]),
    moves: pairs.map(pair => Move {
      split: 1 + 997 * pair.earlier,
      branch: 1,
      earlier: pair.earlier,
      later: pair.later,
      has_married: rng.chance(0.5),
    }),
  }

  made = helpers.decided([:same(0, pairs[0].later)])
  results = Report(both, found, made)
  for output in Output.all {
    expect written(results, output, 1 + batch_size % 8) == plainly_written(results, output)
  }
}
