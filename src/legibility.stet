// Recognises the fields that a transcriber couldn't read, in whole or in part.
import unicode
import ./pasted { plainly }

// What stands for missing letters in a field, or sets off a transcriber's guess or remark.
const gap_marks = ascii_set("?_*[]")
const long_gap_marks: [Str] = ["..", "--", "…", "—", "\u{fffd}"]
const label_gap_marks: [Str] = ["?", "__", "...", "…", "\u{fffd}"]

// What transcribers write in place of a field, or of one of its words.
const placeholders: [Str] = [
  "not known", "not stated", "not given", "nk", "n k", "unk", "unkn", "ditto", "do",
]

const ditto_marks: [Str] = ["\"", "''", "\u{3003}"]

// Words that say that something couldn't be read, wherever they are in a field.
const remarks: [Str] = [
  "illegible", "illeg", "unreadable", "indecipherable", "undecipherable", "unclear", "unknown",
  "obscured", "missing", "faded", "smudged", "blot", "blotted", "torn", "damage", "damaged",
]

pub fn is_illegible(field: Str) -> Bool {
  claim if field.bytes.any(byte => byte is '?' | '_' | '*' | '[' | ']') { result }
  claim if field.is_empty() { result }

  if field.is_empty() or field.bytes.any(byte => gap_marks.has(byte)) { return true }
  plain = plainly(field)
  long_gap_marks.any(mark => plain.contains(mark)) or has_remark(plain) or says_nothing(plain)
}

// A household's label is only ever matched exactly, and may be a code such as ED3_12 or [12]. So
// fewer marks make it illegible.
pub fn is_illegible_label(label: Str) -> Bool {
  if not label.is_empty() and label.bytes.all(byte => byte.is_digit()) { return false }
  plain = plainly(label)
  if label_gap_marks.any(mark => plain.contains(mark)) or has_remark(plain) { return true }
  if plain.chars.any(char => unicode.is_digit(char)) { return false }
  plain.has('[') or says_nothing(plain)
}

fn says_nothing(field: Str) -> Bool {
  not field.chars.any(char => unicode.is_letter(char) or unicode.is_digit(char))
    or field.trim_chars(decoration).equals_no_case_ascii("n/a")
    or has_placeholder(field)
}

fn has_remark(field: Str) -> Bool {
  field.split_in(word_breaks).any(word => is_among(word, remarks))
}

fn has_placeholder(field: Str) -> Bool {
  // Most fields are one word.
  if field.find_in(word_breaks) is none and field.is_ascii() {
    return is_among(field, placeholders)
  }

  words = field.split_in(word_breaks).filter(word => not word.is_empty())
  spaced = " {words.join(" ").lower_ascii()} "
  placeholders.any(each => spaced.contains(" {each} "))
    or field.split_in(ascii_set(" ,()")).any(word => ditto_marks.has(word))
}

const word_breaks = ascii_set_where(byte => not byte.is_letter())
const decoration = ascii_set("[]()-.\" ")

fn is_among(word: Str, words: [Str]) -> Bool { words.any(each => word.equals_no_case_ascii(each)) }
