// Recognises the fields that a transcriber couldn't read, in whole or in part.

// What stands for missing letters in a field, or sets off a transcriber's guess or remark.
const gap_marks = ascii_set("?_*[]")
const long_gap_marks: [Str] = ["..", "--", "…", "—", "\u{fffd}"]

// What transcribers write in place of a whole field.
const placeholders: [Str] = ["not known", "nk", "n.k", "n/k", "n/a", "ditto", "do"]

// Words that say that something couldn't be read, wherever they are in a field.
const remarks: [Str] = [
  "illegible", "illeg", "unreadable", "indecipherable", "undecipherable", "unclear", "unknown",
  "obscured", "missing", "faded", "smudged", "blot", "blotted", "torn", "damage", "damaged",
]

pub fn is_illegible(field: Str) -> Bool {
  claim if field.bytes.any(byte => byte is '?' | '_' | '*' | '[' | ']') { result }
  claim if field.is_empty() { result }

  field.bytes.any(byte => gap_marks.has(byte))
    or long_gap_marks.any(mark => field.contains(mark))
    or is_illegible_label(field)
}

// A household's label is only ever matched exactly, and may be a code such as ED3_12 or [12]. So
// fewer marks make it illegible.
pub fn is_illegible_label(label: Str) -> Bool {
  text = bare(label)
  if text.is_empty() { return true }
  if text.bytes.all(byte => byte.is_digit()) { return false }
  text.has('?')
    or text == "_"
    or text.contains("__")
    or is_among(text, placeholders)
    or text.split_in(word_breaks).any(word => is_among(word, remarks))
}

const word_breaks = ascii_set_where(byte => not byte.is_letter())
const decoration = ascii_set("[]()-.\" ")

// Returns a field without the punctuation around it.
pub fn bare(field: Str) -> Str { field.trim_chars(decoration) }

fn is_among(word: Str, words: [Str]) -> Bool { words.any(each => word.equals_no_case_ascii(each)) }
