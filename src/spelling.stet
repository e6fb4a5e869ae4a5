// Reduces a name to its letters, and those to a signature of its pairs of letters.
import text_search
import unicode
import ./census

// Returns the letters of a surname or a birthplace, or none if it's illegible.
pub fn key(name: Str) -> Text? { joined(words_of(name)) }

// The same for a forename, whose short and pet forms are written out in full.
pub fn forename_key(name: Str) -> Text? {
  joined(words_of(name).map(word => full_forenames.get(word) else word))
}

fn joined(words: [Text]) -> Text? {
  if words.is_empty() { none } else { words.join("") }
}

const word_breaks = ascii_set(" \t\r\n.,-")

// Initials are left out, since one letter is too little to compare.
fn words_of(name: Str) -> List<Text> {
  var words = List<Text>()
  if census.is_illegible(name) { return words }
  for word in text_search.fold(name).split_in(word_breaks) {
    var letters = ""
    for char in word.chars {
      if unicode.is_letter(char) { letters.push_char(char) }
    }

    if letters.char_count() > 1 { words.push(letters) }
  }

  words
}

// Each row is a forename, and then the forms of it that enumerators wrote.
const forename_forms: [Str] = [
  "ann anne annie nancy",
  "benjamin ben benj benjn",
  "catherine cath kate katherine kitty",
  "charles chas charlie",
  "daniel dan danl",
  "edward edw edwd ned",
  "elizabeth eliz elizth bessie bessy betsy betty lizzie",
  "frances fanny",
  "frederick fred fredk",
  "george geo",
  "henry hy harry",
  "james jas jim",
  "john jno jack",
  "joseph jos joe",
  "margaret margt maggie peggy",
  "martha patty",
  "mary molly polly",
  "richard richd dick",
  "robert robt bob",
  "samuel sam saml",
  "sarah sally",
  "thomas thos tom",
  "william wm willm will bill",
]

const full_forenames = forenames_by_form()

fn forenames_by_form() -> Map<Text, Text> {
  var by_form = Map<Text, Text>()
  for row in forename_forms {
    words = row.words().list()
    for form in words[1..] { by_form[form] = words[0] }
  }

  by_form
}

pub const slot_count = 256

// The scan does its sums in bytes, and needs room for four times this.
pub const max_pairs = 63

// The set of neighbouring letters in a name, counting its start and its end as a letter. So "ann"
// has _a, an, nn and n_. Each pair is hashed to one of 256 slots, which is a bit here.
pub type Signature { bits: [u64; 4] }

pub fn Signature.new(key: Str) -> Signature {
  var bits = [u64(0); 4], previous = 0
  letters = key.char_list().first_items(max_pairs - 1).map(letter => 1 + Int(letter) % 26)
  for letter in letters + [0] {
    slot = (previous * 27 + letter) % slot_count
    bits[slot / 64] |= u64(1) << (slot % 64)
    previous = letter
  }

  Signature { bits }
}

// Returns the slots that are set, in order.
pub fn Signature.slots(self) -> List<u8> {
  var slots = List<u8>()
  for at, word in @bits {
    var rest = word
    while rest != 0 {
      slots.push(u8(at * 64 + rest.trailing_zeros()))
      rest &= rest - 1
    }
  }

  slots
}

// How many letter pairs both names have, and how many only one of them has.
pub data Overlap { common: Int, differing: Int }

pub inline fn Signature.overlap(self, other: Signature) -> Overlap {
  var common = 0, differing = 0
  for at in 0..4 {
    common += (@bits[at] & other.bits[at]).count_ones()
    differing += (@bits[at] ^ other.bits[at]).count_ones()
  }

  Overlap { common, differing }
}
