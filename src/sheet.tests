import random { Rng }
import ./helpers { one_of }

const required: [Str] = ["a", "b"]

// Each row as its line and its cells, and then any mistake.
fn rows_of(text: Str, piece_size: Size) -> List<Text> {
  var rows = List<Text>()
  {
    headings = Headings(text, required)
    bounds = headings.pieces(text, piece_size)
    for at in 1..bounds.size {
      var sheet = Sheet(text, headings, bounds[at - 1], bounds[at])
      while sheet.next() {
        cells = [unescaped(sheet.cell(0)), unescaped(sheet.cell(1))]
        rows.push("{line_at(text, sheet.offset())}: {cells}")
      }
    }
  } catch Mistake(mistake) {
    rows.push("{mistake.file_line}: {mistake.message}")
  }

  rows
}

fn plain_rows_of(text: Str) -> List<Text> {
  var rows = List<Text>()
  {
    var reader = csv.named_reader(text, ',')
    while reader.next() {
      if reader.row.all(cell => cell.is_blank()) { continue }
      cells =
        required.map(column => copy unicode.trim(reader.get(column) else panic("it's a heading")))
      rows.push("{reader.line}: {cells}")
    }
  } catch e {
    rows.push("{e.line}: {e.kind.message()}")
  }

  rows
}

fn any_sheet(edit rng: Rng, row_count: Size) -> Text {
  var text = one_of(edit rng, ["a,c,b", "\u{feff}b,a,", "\n\r\n\"a\",\"c\n\",b"])
  for _ in 0..row_count {
    text.add(one_of(edit rng, ["\n", "\n", "\r\n", "\n\n", "\r\n\r\n\n\n\n"]))
    for column in 0..3 {
      if column > 0 { text.add(",") }
      text.add(one_of(edit rng, [
        "",
        "",
        " ",
        "\u{a0}",
        "\"\"",
        "1",
        "Ann",
        " é\t",
        "\" a,\r\nb \"",
        "\"\"\"\"",
        "\"a\"\"b\r\"",
        "!",
      ]))
    }
  }

  text + one_of(edit rng, ["", "\n", "\r\n", "\n\n"])
}

test "a sheet has the rows that the csv library reads" (seed: Int, piece_size: u8) {
  var rng = random.new(seed)
  text = any_sheet(edit rng, rng.below(30))
  expect rows_of(text, piece_size) == plain_rows_of(text)
}

test "a damaged sheet has the first fault that the csv library finds" (seed: Int, piece_size: u8) {
  var rng = random.new(seed), text = any_sheet(edit rng, 1 + rng.below(20))
  for _ in 0..1 + rng.below(2) {
    at = if rng.chance(0.2) { text.size } else { rng.between(min(16, text.size), text.size) }
    if text.is_boundary(at) {
      text.insert(at, one_of(edit rng, ["\"", "\r", "\n", ",", "x", ",,,,"]))
    }
  }

  expect rows_of(text, piece_size) == plain_rows_of(text)
}

test "a row may end in any way, at any place in a block" {
  ending = each("", "\n", "\r", "\r\n", "\"", ",", "\"\"", "\"\"x", "\n ", "\n\"\"", "\n\r")
  for padding in 55..70 {
    text = "a,b\n{"x".repeat(padding)},{ending}"
    expect rows_of(text, 1000) == plain_rows_of(text)
  }
}

test "rows and cells may be longer than one scan" {
  var rng = random.new(1)
  text = each(
    any_sheet(edit rng, 800),
    "a,b\n\"{"x,\n".repeat(3000)}\",1\n2,3",
    "a,b{",".repeat(5000)}\n1,2{",".repeat(5000)}\n",
  )

  expect rows_of(text, 1 << 20) == plain_rows_of(text)
}

test "the headings of other columns make no difference" (seed: Int) {
  var rng = random.new(seed)
  others = List.filled_by(2, _ => one_of(edit rng, ["c", "C", " c", "d", ""])).join(",")
  rows = "\n1,2,3,4\n" + one_of(edit rng, ["", "5,6,7,8", "5,6", "5,6,7,8,9", "5,\"6"])
  expect rows_of("a,{others},b{rows}", 1000) == plain_rows_of("a,c,d,b{rows}")
}

test "a required column can't be there twice" {
  expect rows_of("a,b,{each("b", " B")}\n1,2,3", 1000) == ["1: two columns are called b"]
}
