// Saves the results without losing anything that a volunteer has written.
import cores
import io
import ./forgotten { ConfirmedRow }
import ./county { County }
import ./decision_file
import ./decisions { Decisions }
import ./report { Output, Report }

pub type Refusal = is_input(name: Text) | has_decisions(name: Text) | forgets(ConfirmedRow)

// Each file is replaced whole. None is replaced if one is an input, may hold a decision that isn't
// among those that were given, or confirms a link that they say nothing of.
pub fn save(folder: Path, results: Report, inputs: [Path], county: County, given: Decisions) {
  io.make_folders(folder)
  _lock = io.lock("{folder}/")
  for output in Output.all {
    path: Path = "{folder}/{output.file_name}"
    for input in inputs {
      if io.is_same_file(input, path) { fail Refusal.is_input(output.file_name) }
    }

    if output.takes_decisions
        and io.exists(path)
        and not is_safe_in_pieces(path, output, county, given)
        and reason_to_keep(io.read(path), output, county, given) is some(refusal) {
      fail refusal
    }
  }

  // Most of a save is waiting for the disk, so the three are made side by side.
  _ = cores.map(Output.all, output => {
    io.save_with("{folder}/{output.file_name}", add => results.write(output, bytes => add(bytes)))
  })
}

// A file that can't be understood may have decisions in it, such as a misspelled one.
fn reason_to_keep(contents: [u8], output: Output, county: County, given: Decisions) -> Refusal? {
  has_decisions = Refusal.has_decisions(output.file_name)
  text = contents.utf8() else return has_decisions
  entries = decision_file.parse(text, county) catch _ { return has_decisions }
  if not entries.all(entry => given.made.has(entry.decision)) { return has_decisions }
  if output != :links { return none }

  rows = forgotten.rows_in(text, county, given) catch _ { return has_decisions }
  Refusal.forgets(try rows.first())
}

// A quicker way to find that a long file of results is safe, which never holds it all. It cuts the
// file at line feeds, and checks each piece as a file of its own. If that gives any trouble, as a
// cut inside a quoted cell will, it returns false, which settles nothing.
fn is_safe_in_pieces(
  path: Path,
  output: Output,
  county: County,
  given: Decisions,
  piece_size: Size = 256 << 10,
) -> Bool {
  require piece_size > 0

  {
    stat = io.stat(path) else return false
    if stat.kind != :file or stat.size <= piece_size { return false }
    file = io.open(path)
    file.fail_if_changed(() => {
      heading = heading_in(file, output) else return false
      starts = List.filled_by(
        (file.size() - heading.size).ceil_div(piece_size),
        at => heading.size + at * piece_size,
      )
      cores
        .map(starts, start => {
          piece_as_file(file, start, piece_size, heading) is some(piece)
            and reason_to_keep(piece, output, county, given) is none
        })
        .all(is_safe => is_safe)
    })
  } catch _ {
    false
  }
}

// Returns the file's heading, if it's one that the program writes, with a register or without.
fn heading_in(file: io.File, output: Output) -> Text? {
  for has_register in [false, true] {
    heading = output.heading(has_register)
    if file.read_exact(0, heading.size) is some(start) and start == heading.bytes { return heading }
  }

  none
}

// Returns the heading, and then the lines that begin in `size` bytes of the file from `start`.
// Returns none if the last of them runs on for long.
fn piece_as_file(file: io.File, start: Size, size: Size, heading: Str) -> List<u8>? {
  // The piece is read from one byte early, to see whether a line begins at `start`.
  overrun = 4096
  var bytes = List.filled(heading.size + size + overrun, u8(0))
  count = file.read_at(start - 1, edit bytes[heading.size..])
  piece = bytes[heading.size..heading.size + count]
  first = min(piece.find_or_end('\n') + 1, count)
  end = min(size + piece[min(size, count)..].find_or_end('\n') + 1, count)
  if end == size + overrun { return none }

  bytes.truncate(heading.size + end)
  bytes[..heading.size].copy_from(heading)
  bytes.remove_range(heading.size, heading.size + first)
  bytes
}
