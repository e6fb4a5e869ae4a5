// Reads the CSV files that volunteers keep in their spreadsheets.
//
// Vector code finds where the cells end, and notices anything that isn't CSV. The csv library reads
// the headings, and says what's wrong with a file that's malformed.
import csv
import masks
import unicode
import cpu/simd512

// Something in a file that a volunteer has to correct.
pub data Mistake { file_line: Int, message: Text }

// `positions` says where each required column is in a row of `width` cells, and `optional` where
// each optional one is, if it's there.
pub data Headings { positions: List<Size>, optional: List<Size?>, width: Size, end: Size }

// Headings are matched in any case and order, and columns that aren't asked for are ignored.
pub fn Headings.new(text: Str, required: [Str], optional: [Str] = []) -> Headings {
  var reader = csv.reader(text, ',')
  _ = reader.next() catch e { fail not_csv(e) }
  names = reader.row.map(name => unicode.trim(name).lower_ascii())
  positions = required.map(column => {
    position_of(column, names)
      else fail Mistake { file_line: 1, message: "there's no column called {column}" }
  })

  start = text.size - text.trim_prefix("\u{feff}").trim_start_chars(ascii_set("\r\n")).size
  Headings {
    positions,
    optional: optional.map(column => position_of(column, names)),
    width: names.size,
    end: row_end(text, start, start),
  }
}

fn position_of(column: Str, names: [Text]) -> Size? {
  position = try names.find(column)
  if names[position + 1..].has(column) {
    fail Mistake { file_line: 1, message: "two columns are called {column}" }
  }

  Size(position)
}

// Returns the first end of a row that's after `least`, given that a row begins at `start`.
pub fn row_end(text: [u8], start: Size, least: Size) -> Size {
  var end = least, quotes = count_bytes(text[start..least], '"')
  while end < text.size {
    line_end = min(end + text[end..].find_or_end('\n') + 1, text.size)
    quotes += count_bytes(text[end..line_end], '"')
    end = line_end
    if quotes % 2 == 0 { break }
  }

  end
}

const lanes = 64

pub simd fn count_bytes(text: [u8], byte: u8) -> Size {
  simd512.enable()
  var count: Size = 0, at: Size = 0
  while at + lanes <= text.size {
    count += masks.bitmask_x64(k => text[at + k] == byte).count_ones()
    at += lanes
  }

  count + text[at..].count(each => each == byte)
}

// Divides the rows into pieces of a little over `size` bytes, and returns the bounds between them.
// In a malformed file, those after the first fault mean nothing.
pub fn Headings.pieces(self, text: Str, size: Size) -> List<Size> {
  var bounds: List<Size> = [@end], start = @end
  while start < text.size {
    start = row_end(text, start, min(start + size, text.size))
    bounds.push(start)
  }

  bounds
}

// What the bytes so far imply about the next. Each is 1 or 0.
type Carry { in_quotes: u64 = 0, at_cell_start: u64 = 1, after_closing: u64 = 0, after_cr: u64 = 0 }

// Some of the rows of a file.
pub type Sheet {
  text: Str,
  positions: [Size],
  optional: [Size?],
  width: Size,
  end: Size,
  scanned: Size,
  carry: Carry = Carry {},
  is_malformed: Bool = false,  // just after the last of `starts`

  // Where cells start, which is just after a comma or a line feed. Only `count` are in use.
  starts: List<Size>,
  count: Size = 1,
  row: Size = 0,  // the current row's first, in `starts`
  next_row: Size = 0,
}

// `start` and `end` are between rows.
pub fn Sheet.new(text: Str, headings: Headings, start: Size, end: Size) -> Sheet {
  Sheet {
    text,
    positions: headings.positions,
    optional: headings.optional,
    width: headings.width,
    end,
    scanned: start,
    starts: [start],
  }
}

// Moves to the next row that has anything in it. Returns false if there are no more.
pub inline fn Sheet.next(edit self) -> Bool {
  loop {
    while @count - @next_row <= @width and @scanned <= @end and not @is_malformed { @scan() }

    @row = @next_row
    starts = @starts[@row..@count]
    if starts.size == 1 and not @is_malformed { return false }

    var cells = 1
    while cells < starts.size and @is_comma(starts[cells] - 1) { cells += 1 }

    if cells == starts.size { fail @first_fault() }
    @next_row += cells
    if cells == @width {
      if not @is_blank() { return true }
    } else if cells > 1 or not @raw_cell(0).is_empty() {
      fail @first_fault()
    }
  }
}

inline fn Sheet.is_comma(self, at: Int) -> Bool { at < @end and @text[at] == ',' }

inline fn Sheet.is_blank(self) -> Bool {
  // Nearly every row has a digit or a letter at the start of its first or second cell.
  (first, second) = (@text[@starts[@row]], @text.get(@starts[@row + 1]) else 0)
  if '0' <= first <= 'z' or (first == ',' and '0' <= second <= 'z') { return false }
  @are_all_cells_blank()
}

fn Sheet.are_all_cells_blank(self) -> Bool {
  for position in 0..@width {
    if not without_quotes(@raw_cell(position)).is_blank() { return false }
  }

  true
}

inline fn Sheet.raw_cell(self, position: Size) -> Str {
  cell = @text[@starts[@row + position]..@starts[@row + position + 1] - 1]
  if cell.size > 0 and cell[cell.size - 1] == '\r' { cell[..cell.size - 1] } else { cell }
}

inline fn without_quotes(cell: Str) -> Str {
  if cell.size > 0 and cell[0] == '"' { cell[1..cell.size - 1] } else { cell }
}

// Returns a cell, by its place among the required columns. Any quote in it is still doubled.
pub inline fn Sheet.cell(self, column: Size) -> Str {
  position = @row + @positions[column]
  (start, end) = (@starts[position], @starts[position + 1] - 1)
  if start < end and is_tidy_edge(@text[start]) and is_tidy_edge(@text[end - 1]) {
    return @text[start..end]
  }

  @tidied_cell(@positions[column])
}

// The same, by its place among the optional columns. It's blank if the file has no such column.
pub fn Sheet.optional_cell(self, column: Size) -> Str {
  if @optional[column] is some(position) { @tidied_cell(position) } else { "" }
}

// The byte is no quote, and no part of a space of any kind.
inline fn is_tidy_edge(byte: u8) -> Bool { '"' < byte < 128 }

fn Sheet.tidied_cell(self, position: Size) -> Str {
  unicode.trim(without_quotes(@raw_cell(position)))
}

// Returns what was written in a cell.
pub fn unescaped(cell: Str) -> Text { cell.replace("\"\"", "\"") }

// Where the current row starts in the text.
pub fn Sheet.offset(self) -> Size { @starts[@row] }

pub fn line_at(text: Str, offset: Size) -> Int { 1 + count_bytes(text.bytes[..offset], '\n') }

// Returns a mistake in the current row.
pub fn Sheet.mistake(self, message: Str) -> Mistake {
  Mistake { file_line: line_at(@text, @offset()), message }
}

const scan_size = 4096

// Finds some more cells. A line feed is taken to follow the last byte.
simd fn Sheet.scan(edit self) {
  simd512.enable()
  @count -= @next_row
  @starts.copy_items(@next_row, 0, @count)
  @next_row = 0
  @starts.grow_to(@count + scan_size + lanes, 0)

  bytes = @text.bytes[..@end]
  var carry = @carry, count = @count, at = @scanned, block = [u8(0); lanes]
  while at < @scanned + scan_size and at <= bytes.size and not @is_malformed {
    if at + lanes <= bytes.size {
      for k in 0..lanes { block[k] = bytes[at + k] }
    } else {
      block = last_block(bytes, at)
    }

    (found, faults) = carry.cell_ends(block)
    var ends = found
    if faults != 0 {
      @is_malformed = true
      ends &= (u64(1) << faults.trailing_zeros()) - 1
    }

    // Writing too many is quicker than a loop that ends unpredictably.
    end_count = ends.count_ones()
    for done in 0..end_count by 16 {
      edit spare = @starts[count + done..count + done + 16]
      for k in 0..16 {
        spare[k] = at + 1 + masks.first_set_bit(ends)
        ends = masks.clear_first_set_bit(ends)
      }
    }

    count += end_count
    at += lanes
  }

  (@carry, @count, @scanned) = (carry, count, at)
  if at > bytes.size and carry.in_quotes != 0 { @is_malformed = true }
}

// Pads the last few bytes with the line feed that ends them, and then with spaces.
fn last_block(bytes: [u8], at: Size) -> [u8; lanes] {
  var block = [u8(' '); lanes]
  block[..bytes.size - at].copy_from(bytes[at..])

  // A carriage return at the very end isn't half of a line ending.
  if not bytes.ends_with("\r") { block[bytes.size - at] = '\n' }
  block
}

// Returns a bit for each comma or line feed that ends a cell, and one for each byte that can't be
// where it is.
inline fn Carry.cell_ends(edit self, block: [u8; lanes]) -> (u64, u64) {
  quotes = masks.bitmask_x64(k => block[k] == '"')

  // A bit is set from each opening quote up to its closing one. A doubled quote closes and reopens.
  var inside = quotes ^ @in_quotes
  for step in 0..6 { inside ^= inside <<% (1 << step) }

  feeds = masks.bitmask_x64(k => block[k] == '\n') & ~inside
  returns = masks.bitmask_x64(k => block[k] == '\r') & ~inside
  ends = feeds | (masks.bitmask_x64(k => block[k] == ',') & ~inside)
  (opening, closing) = (quotes & inside, quotes & ~inside)
  after_closing = (closing <<% 1) | @after_closing
  faults = (opening & ~((ends <<% 1) | @at_cell_start | after_closing))
    | (after_closing & ~(ends | returns | opening))
    | (((returns <<% 1) | @after_cr) & ~feeds)

  self = Carry {
    in_quotes: inside >> 63,
    at_cell_start: ends >> 63,
    after_closing: closing >> 63,
    after_cr: returns >> 63,
  }

  (ends, faults)
}

// Only the first fault in a file is reported, so this reads from the top.
fn Sheet.first_fault(self) -> Mistake {
  var reader = csv.reader(@text, ',')
  reader.max_cells = @width
  while (reader.next() catch e { return not_csv(e) }) {
    if reader.row.size < @width {
      return not_csv(csv.ParseError { line: reader.line, kind: :wrong_cell_count })
    }
  }

  panic("the csv library rejects whatever the scan does")
}

fn not_csv(error: csv.ParseError) -> Mistake {
  kind: csv.ErrorKind = if error.kind == :too_many_cells { :wrong_cell_count } else { error.kind }
  Mistake { file_line: error.line, message: "{kind.message()}" }
}
