expect key("O'Brien") == "obrien" and key("Nether-Wick, Wessex") == "netherwickwessex"
expect key("BRONTË") == "bronte" and key("Иванов") == "иванов"
expect ["", "?", "Sm?th", "[illegible]", "J.", "J. H.", "123"].all(name => key(name) is none)

expect forename_key("Wm. H.") == "william" and forename_key("Polly Anne") == "mary ann"
expect key("Will") == "will"

// Every spelling that swapping the letters that count as one can give.
fn swaps_of(word: Str) -> List<Text> {
  if word.is_empty() { return [""] }
  alike: [Str] = ["ckqx", "iy", "sz"]
  letters = alike.first_where(each => each.contains(word[..1])) else word[..1]
  swaps_of(word[1..]).flat_map(rest => letters.chars.map(letter => "{letter}{rest}"))
}

// Every spelling that's read as a short or pet form, with its full name.
fn plain_forms() -> Map<Text, Text> {
  var forms = Map<Text, Text>()
  endings: [Str] = ["ey", "ie", "y"]
  for row in forename_forms {
    names = row.words().list()
    for form in names[1..] {
      stem = endings.filter_map(ending => form.strip_suffix(ending)).first()
      alike = if stem is some(start) { endings.map(end => "{start}{end}") } else { [copy form] }
      for spelling in alike.flat_map(each => swaps_of(each)) { forms[spelling] = names[0] }
    }
  }

  forms
}

test "a short or pet form is its full name in each of its spellings, wherever it stands" {
  for spelling, full in plain_forms() {
    expect forename_key(spelling) == full
    expect forename_key("Ruth {spelling.upper_ascii()}.") == "ruth {full}"
  }
}

test "a form with any other letter changed, dropped or added is taken as written" {
  forms = plain_forms()
  for form in forename_forms.flat_map(row => row.words().list()) {
    for at in 0..form.size {
      for letter in ["", "a", "e", "l", "y", "z", "б"] {
        for rest in [form[at..], form[at + 1..]] {
          word = "{form[..at]}{letter}{rest}"
          if word.char_count() > 1 and not is_illegible(word) {
            expect forename_key(word) == (forms.get(word) else word)
          }
        }
      }
    }
  }
}

expect ["poly", "betsyann", "marie", "katie"].all(name => forename_key(name) == name)

const readme: Str = embed "../README.md"

test "README.md lists every form" {
  for row in forename_forms {
    names = row.words().list()
    expect readme.lower_ascii().contains("| {names[0]} | {names[1..].join(", ")} |")
  }
}

test "a name of one word has the key that any other would" (name: Text, letters: List<Letter>) {
  for word in [name, letters.map(c => "{Char(c)}").join("").upper_ascii(), "Do", "Unknown", "Wm"] {
    expect key(word) == joined(words_of(word), "")
    expect forename_key(word) == joined(words_of(word).map(each => in_full(each)), " ")
  }
}

fn Signature.set_slots(self) -> List<Slot> { @slots().filter(slot => slot != spare_slot) }

fn overlap_of(a: Str, b: Str) -> Overlap { Signature(a).overlap(Signature(b)) }

expect overlap_of("smith", "smith") == Overlap { common: 6, differing: 0 }
expect overlap_of("smith", "smyth") == Overlap { common: 6, differing: 0 }
expect overlap_of("smith", "smeth") == Overlap { common: 4, differing: 4 }
expect overlap_of("dinah", "sarah") == Overlap { common: 2, differing: 8 }
expect overlap_of("clark", "clarke") == Overlap { common: 5, differing: 3 }
expect overlap_of("smith", "brown") == Overlap { common: 0, differing: 12 }

type Letter = u8 where 'a' <= it <= 'z'

fn plain_pairs(name: Str) -> Set<Text> {
  merged = name.replace("k", "c").replace("q", "c").replace("x", "c").replace("y", "i")
  padded = "_{merged.replace("z", "s").first_bytes(62)}_"
  Set.of(List.filled_by(padded.size - 1, at => copy padded[at..at + 2]))
}

test "overlaps count exactly the pairs of letters" (first: List<Letter>, second: List<Letter>) {
  (a, b) = (first.map(c => "{Char(c)}").join(""), second.map(c => "{Char(c)}").join(""))
  (ours, theirs) = (plain_pairs(a), plain_pairs(b))
  common = ours.intersection(theirs).size
  expect overlap_of(a, b) == Overlap { common, differing: ours.size + theirs.size - 2 * common }
}

test "overlaps count the slots that two signatures have" (a: Text, b: Text) {
  ours = Signature(a).set_slots()
  theirs = Signature(b).set_slots()
  common = ours.count(slot => theirs.has(slot))
  expect overlap_of(a, b) == Overlap { common, differing: ours.size + theirs.size - 2 * common }
}

test "a very long name has no more pairs than the scan has room for" {
  var name = ""
  for first in 0..26 {
    for second in 0..26 { name.add("{Char(u8(97 + first))}{Char(u8(97 + second))}") }
  }

  expect Signature(name).set_slots().size == plain_pairs(name).size
  expect plain_pairs(name).size <= max_pairs
}
