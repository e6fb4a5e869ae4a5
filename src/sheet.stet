// Reads the CSV files that volunteers keep in their spreadsheets.
import csv

// Something in a file that a volunteer has to correct.
pub data Mistake { file_line: Int, message: Text }

pub type Sheet { reader: csv.Reader }

// Headings are matched in any case and order, and columns that aren't required are ignored.
pub fn Sheet.new(text: Str, required: [Str]) -> Sheet {
  var reader = csv.named_reader(text, ',') catch e { fail not_csv(e) }
  reader.rename_columns(name => name.trim().lower_ascii()) catch e { fail not_csv(e) }
  for column in required {
    if not reader.names.has(column) {
      fail Mistake { file_line: 1, message: "there's no column called {column}" }
    }
  }

  Sheet { reader }
}

// Moves to the next row that has anything in it. Returns false at the end of the file.
pub fn Sheet.next(edit self) -> Bool {
  while (@reader.next() catch e { fail not_csv(e) }) {
    if @reader.row.any(cell => not cell.is_blank()) { return true }
  }

  false
}

pub fn Sheet.cell(self, column: Str) -> Str {
  cell = @reader.get(column) else panic("only required columns are read")
  cell.trim()
}

pub fn Sheet.file_line(self) -> Int { @reader.line }

// Returns a mistake in the current row.
pub fn Sheet.mistake(self, message: Str) -> Mistake { Mistake { file_line: @file_line(), message } }

fn not_csv(error: csv.ParseError) -> Mistake {
  Mistake { file_line: error.line, message: "{error.kind.message()}" }
}
