// Text that's pasted from a web page or a word processor has its own spaces, hyphens and quotes.

// Returns a field as it would have been typed on a plain keyboard. Whatever looks for words or
// marks in a field starts from this.
pub fn plainly(field: Str) -> Text {
  var plain = ""
  for char in field.chars { plain.push_char(plain_char(char)) }
  plain
}

fn plain_char(char: Char) -> Char {
  match char {
    '\u{2010}' | '\u{2011}' | '\u{2013}' => '-'
    '\u{2018}'..='\u{201b}' => '\''
    '\u{201c}'..='\u{201f}' => '"'
    else => if char.is_space() { ' ' } else { char }
  }
}
