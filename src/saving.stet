// Saves the results without losing anything that a volunteer has written.
import cores
import io
import ./report { Output, Report }
import ./county { County }
import ./decision_file
import ./decisions { Decisions }

pub type Refusal = is_input(name: Text) | has_decisions(name: Text)

// Each file is replaced whole. None is replaced if one is an input, or may hold a decision that
// isn't among those that were given.
pub fn save(folder: Path, results: Report, inputs: [Path], county: County, given: Decisions) {
  io.make_folders(folder)
  _lock = io.lock("{folder}/")
  for output in Output.all {
    path: Path = "{folder}/{output.file_name}"
    for input in inputs {
      if io.is_same_file(input, path) { fail Refusal.is_input(output.file_name) }
    }

    if output.takes_decisions
        and io.exists(path)
        and not is_safe_to_replace(io.read(path), county, given) {
      fail Refusal.has_decisions(output.file_name)
    }
  }

  // Most of a save is waiting for the disk, so the three are made side by side.
  _ = cores.map(Output.all, output => {
    io.save_with("{folder}/{output.file_name}", add => results.write(output, bytes => add(bytes)))
  })
}

// A file that can't be understood may have decisions in it, such as a misspelled one.
fn is_safe_to_replace(contents: [u8], county: County, given: Decisions) -> Bool {
  text = contents.utf8() else return false
  entries = decision_file.parse(text, county) catch _ { return false }
  entries.all(entry => given.made.has(entry.decision))
}
