expect key("O'Brien") == "obrien" and key("Nether-Wick, Wessex") == "netherwickwessex"
expect key("BRONTË") == "bronte" and key("Иванов") == "иванов"
expect ["", "?", "Sm?th", "[illegible]", "J.", "J. H.", "123"].all(name => key(name) is none)

expect forename_key("Wm. H.") == "william" and forename_key("Polly Anne") == "mary ann"
expect key("Will") == "will"

test "a name of one word has the key that any other would" (name: Text, letters: List<Letter>) {
  for word in [name, letters.map(c => "{Char(c)}").join("").upper_ascii(), "Do", "Unknown", "Wm"] {
    expect key(word) == joined(words_of(word), "")
    expect forename_key(word) == joined(words_of(word).map(each => in_full(each)), " ")
  }
}

fn Signature.set_slots(self) -> List<Slot> { @slots().filter(slot => slot != spare_slot) }

fn overlap_of(a: Str, b: Str) -> Overlap { Signature(a).overlap(Signature(b)) }

expect overlap_of("smith", "smith") == Overlap { common: 6, differing: 0 }
expect overlap_of("smith", "smyth") == Overlap { common: 6, differing: 0 }
expect overlap_of("smith", "smeth") == Overlap { common: 4, differing: 4 }
expect overlap_of("dinah", "sarah") == Overlap { common: 2, differing: 8 }
expect overlap_of("clark", "clarke") == Overlap { common: 5, differing: 3 }
expect overlap_of("smith", "brown") == Overlap { common: 0, differing: 12 }

type Letter = u8 where 'a' <= it <= 'z'

fn plain_pairs(name: Str) -> Set<Text> {
  merged = name.replace("k", "c").replace("q", "c").replace("x", "c").replace("y", "i")
  padded = "_{merged.replace("z", "s").first_bytes(62)}_"
  Set.of(List.filled_by(padded.size - 1, at => copy padded[at..at + 2]))
}

test "overlaps count exactly the pairs of letters" (first: List<Letter>, second: List<Letter>) {
  (a, b) = (first.map(c => "{Char(c)}").join(""), second.map(c => "{Char(c)}").join(""))
  (ours, theirs) = (plain_pairs(a), plain_pairs(b))
  common = ours.intersection(theirs).size
  expect overlap_of(a, b) == Overlap { common, differing: ours.size + theirs.size - 2 * common }
}

test "overlaps count the slots that two signatures have" (a: Text, b: Text) {
  ours = Signature(a).set_slots()
  theirs = Signature(b).set_slots()
  common = ours.count(slot => theirs.has(slot))
  expect overlap_of(a, b) == Overlap { common, differing: ours.size + theirs.size - 2 * common }
}

test "a very long name has no more pairs than the scan has room for" {
  var name = ""
  for first in 0..26 {
    for second in 0..26 { name.add("{Char(u8(97 + first))}{Char(u8(97 + second))}") }
  }

  expect Signature(name).set_slots().size == plain_pairs(name).size
  expect plain_pairs(name).size <= max_pairs
}
