// Reduces a name to its letters, and those to a signature of its pairs of letters.
import masks
import text_search
import unicode
import ./legibility { is_illegible }
import ./pasted { plainly }

// Returns the letters of a surname or a birthplace, or none if it's illegible.
pub fn key(name: Str) -> Text? {
  claim if is_illegible(name) { result is none }

  if is_one_word(name) { name.lower_ascii() } else { joined(words_of(name), "") }
}

const ascii_letters = ascii_set_where(byte => byte.is_letter())

// Most names are a legible word of plain letters, which only has to be put in lower case.
fn is_one_word(name: Str) -> Bool {
  name.size > 1 and name.skip(0, ascii_letters) == name.size and not is_illegible(name)
}

// The same for a forename, whose short and pet forms are written out in full. If it's several
// names, they have spaces between them.
pub fn forename_key(name: Str) -> Text? {
  claim if is_illegible(name) { result is none }

  if is_one_word(name) { return in_full(name.lower_ascii()) }
  joined(words_of(name).map(word => in_full(word)), " ")
}

fn in_full(take word: Text) -> Text {
  if full_forenames.get(merged(word)) is some(full) { full } else { word }
}

fn joined(words: [Text], separator: Str) -> Text? {
  if words.is_empty() { none } else { words.join(separator) }
}

const word_breaks = ascii_set(" .,-")

// Initials are left out, since one letter is too little to compare.
fn words_of(name: Str) -> List<Text> {
  var words = List<Text>()
  if is_illegible(name) { return words }
  for word in text_search.fold(plainly(name)).split_in(word_breaks) {
    var letters = ""
    for char in word.chars {
      if unicode.is_letter(char) { letters.push_char(char) }
    }

    if letters.char_count() > 1 { words.push(letters) }
  }

  words
}

// Each row is a forename, and then the forms of it that enumerators wrote.
const forename_forms: [Str] = [
  "ann anne annie nancy",
  "benjamin ben benj benjn",
  "catherine cath kate katherine kitty",
  "charles chas charlie",
  "daniel dan danl",
  "edward edw edwd ned",
  "elizabeth eliz elizth bessie bessy betsy betty lizzie",
  "frances fanny",
  "frederick fred fredk",
  "george geo",
  "henry hy harry",
  "james jas jim",
  "john jno jack",
  "joseph jos joe",
  "margaret margt maggie peggy",
  "martha patty",
  "mary molly polly",
  "richard richd dick",
  "robert robt bob",
  "samuel sam saml",
  "sarah sally",
  "thomas thos tom",
  "william wm willm will bill",
]

// A form that has one of these endings may have any other. The longest come first.
const pet_endings: [Str] = ["ey", "ie", "y"]

// The forms' letters are merged.
const full_forenames = forenames_by_form()

fn forenames_by_form() -> Map<Text, Text> {
  var by_form = Map<Text, Text>()
  for row in forename_forms {
    words = row.words().list()
    for form in words[1..] {
      by_form[merged(form)] = words[0]
      stem = pet_endings.filter_map(ending => form.strip_suffix(ending)).first() else continue
      for ending in pet_endings { by_form[merged(stem + ending)] = words[0] }
    }
  }

  by_form
}

// Spells the letters that count as one alike.
fn merged(word: Str) -> Text {
  var letters = ""
  for letter in word.chars {
    if letter is 'a'..='z' {
      letters.push(symbols[symbol_of(letter)][0])
    } else {
      letters.push_char(letter)
    }
  }

  letters
}

const symbol_count = 22

// Letters that enumerators swapped freely count as one, which leaves few enough for every pair to
// have a slot of its own. Symbol 0 is the start or the end of a name.
const symbols: [Str; symbol_count] = [
  "", "a", "b", "ckqx", "d", "e", "f", "g", "h", "iy", "j", "l", "m", "n", "o", "p", "r", "sz", "t",
  "u", "v", "w",
]

pub const slot_count = symbol_count * symbol_count
const word_count = (slot_count + 63) / 64
pub const bit_count = 64 * word_count

// Letters of other alphabets share the symbols of this one.
fn symbol_of(letter: Char) -> Int { ascii_symbols.get(Int(letter)) else find_symbol(letter) }

const ascii_symbols = List.filled_by(128, code => find_symbol(Char(u8(code))))

fn find_symbol(letter: Char) -> Int {
  symbols.find_where(alike => alike.chars.any(each => each == letter))
    else (1 + Int(letter) % (symbol_count - 1))
}

// The scan does its sums in bytes, and needs room for four times this.
pub const max_pairs = 63

// The set of neighbouring letters in a name, counting its start and its end as a letter. So "ann"
// has _a, an, nn and n_. Each pair has a slot, which is a bit here.
pub type Signature { bits: [u64; word_count] }

pub fn Signature.new(key: Str) -> Signature {
  var bits = [u64(0); word_count], previous = 0, rest = key
  for pair in 1..=max_pairs {
    symbol = if pair < max_pairs and rest.next_char() is some(letter) {
      symbol_of(letter)
    } else {
      0
    }

    slot = previous * symbol_count + symbol
    bits[slot / 64] |= u64(1) << (slot % 64)
    if symbol == 0 { break }
    previous = symbol
  }

  Signature { bits }
}

// The signature of a whole key, and if it's several names, that of the first.
pub data Signatures { whole: Signature, first: Signature? }

pub fn Signatures.new(key: Str) -> Signatures {
  (first, some(_)) = key.cut(' ') else return Signatures { whole: Signature(key), first: none }
  Signatures { whole: Signature(key.replace(" ", "")), first: Signature(first) }
}

pub fn Signature.blank() -> Signature {
  claim result.shared_with(result) == 0

  blank = Signature { bits: [0; word_count] }
  blank
}

pub spec fn Signature.has(self, slot: Int) -> Bool {
  0 <= slot < bit_count and has_bit(@bits[slot / 64], slot % 64)
}

// How many letter pairs both names have.
pub spec fn Signature.shared_with(self, other: Signature) -> Int { @shared_below(other, bit_count) }

pub spec fn Signature.shared_below(self, other: Signature, end: Int) -> Int {
  claim 0 <= result <= max(end, 0)

  if end <= 0 { return 0 }
  @shared_below(other, end - 1) + Int(@has(end - 1) and other.has(end - 1))
}

// No name has this slot.
pub const spare_slot = bit_count

pub type Slot = u16 where it <= spare_slot

// Returns the slots that are set, in order, and then the spare one over and over.
pub inline fn Signature.slots(self) -> [Slot; max_pairs + 1] {
  claim every k in 0..max_pairs + 1 { result[k] == @nth_slot(k) }

  var slots = [Slot(spare_slot); max_pairs + 1], count: Size = 0
  for at, word in @bits {
    invariant every k in 0..max_pairs + 1 {
      slots[k] == if k < count { @nth_slot(k) } else { spare_slot }
    }

    invariant @nth_slot(count) == @next_slot(64 * at)

    var rest = word
    spec var from = 0
    while rest != 0 {
      invariant 0 <= from <= 64 and @nth_slot(count) == @next_slot(64 * at + from)
      invariant every k in 0..64 { has_bit(rest, k) == (k >= from and has_bit(word, k)) }

      bit = masks.first_set_bit(rest)
      proof skips_clear_bits(self, at, from, bit)
      prove @has(64 * at + bit)
      slots[count] = Slot(64 * at + bit)
      count += 1
      spec from = bit + 1
      rest = masks.clear_first_set_bit(rest)
    }
  }

  slots
}

// The first slot that's set from `from` on, or the spare one.
pub spec fn Signature.next_slot(self, from: Int) -> Int {
  decreases bit_count - from
  claim min(from, spare_slot) <= result <= spare_slot
  claim result == spare_slot or @has(result)
  claim every slot in from..result { not @has(slot) }

  if from >= bit_count { spare_slot } else if @has(from) { from } else { @next_slot(from + 1) }
}

pub spec fn Signature.nth_slot(self, n: Int) -> Int {
  claim 0 <= result <= spare_slot
  claim result == spare_slot or @has(result)

  @next_slot(if n <= 0 { 0 } else { @nth_slot(n - 1) + 1 })
}

pub fn Signature.pair_count(self) -> Int {
  claim result == @shared_with(self)

  var count = 0
  for at in 0..word_count {
    proof one_more_word(self, self, at)
    count += @bits[at].count_ones()
  }

  count
}

// A number to sort by that brings together names with one initial and some letter pairs in common.
pub fn Signature.rough_order(self) -> Int {
  Int(@bits[0] & ((1 << symbol_count) - 1)) << 32 | Int((@bits[2] ^ @bits[5]) >> 32)
}

// How many letter pairs both names have, and how many only one of them has.
pub data Overlap { common: Int, differing: Int }

// The wrapping sum lets this be vectorized. It can't pass 512.
pub inline fn Signature.common(self, other: Signature) -> u8 {
  claim result == @shared_with(other)

  var counts = [u64(0); word_count], common = u64(0)
  for at in 0..word_count { counts[at] = u64((@bits[at] & other.bits[at]).count_ones()) }
  for at in 0..word_count {
    invariant common == @shared_below(other, 64 * at)

    proof one_more_word(self, other, at)
    common +%= counts[at]
  }

  u8(common)
}

pub inline fn Signature.overlap(self, other: Signature) -> Overlap {
  claim result.common == @shared_with(other)
  claim result.differing == @shared_with(self) + other.shared_with(other) - 2 * result.common

  var common = 0, differing = 0
  for at in 0..word_count {
    invariant common == @shared_below(other, 64 * at)
    invariant differing
      == @shared_below(self, 64 * at) + other.shared_below(other, 64 * at) - 2 * common

    proof one_more_word(self, self, at)
    proof one_more_word(other, other, at)
    common += (@bits[at] & other.bits[at]).count_ones()
    differing += (@bits[at] ^ other.bits[at]).count_ones()
  }

  Overlap { common, differing }
}

pub proof fn shared_is_at_most_either(a: Signature, b: Signature, end: Int) {
  claim a.shared_below(b, end) <= a.shared_below(a, end)
  claim a.shared_below(b, end) <= b.shared_below(b, end)

  if end > 0 { shared_is_at_most_either(a, b, end - 1) }
}

pub proof fn nothing_shared(a: Signature, b: Signature, from: Int, end: Int) {
  require 0 <= from <= end
  require every slot in from..end { not b.has(slot) }

  claim a.shared_below(b, end) == a.shared_below(b, from)

  if end > from { nothing_shared(a, b, from, end - 1) }
}

proof fn one_more_word(a: Signature, b: Signature, at: Int) {
  require 0 <= at < word_count

  claim a.shared_below(b, 64 * (at + 1))
    == a.shared_below(b, 64 * at) + (a.bits[at] & b.bits[at]).count_ones()

  more_bits(a, b, at, 64)
  ones_are_set_bits(a.bits[at] & b.bits[at])
}

proof fn more_bits(a: Signature, b: Signature, at: Int, count: Int) {
  require 0 <= at < word_count, 0 <= count <= 64

  claim a.shared_below(b, 64 * at + count)
    == a.shared_below(b, 64 * at) + set_bits(a.bits[at] & b.bits[at], count)

  if count > 0 {
    more_bits(a, b, at, count - 1)
    prove b.has(64 * at + count - 1) == has_bit(b.bits[at], count - 1)
    prove has_bit(a.bits[at] & b.bits[at], count - 1)
      == (has_bit(a.bits[at], count - 1) and has_bit(b.bits[at], count - 1))
  }
}

spec fn set_bits(word: u64, end: Int) -> Int { range_list(0, end).count(k => has_bit(word, k)) }

proof fn ones_are_set_bits(word: u64) { claim word.count_ones() == set_bits(word, 64) }

proof fn skips_clear_bits(a: Signature, at: Int, from: Int, end: Int) {
  require 0 <= at < word_count, 0 <= from <= end <= 64
  require every k in from..end { not has_bit(a.bits[at], k) }
  decreases end - from

  claim a.next_slot(64 * at + from) == a.next_slot(64 * at + end)

  if from < end { skips_clear_bits(a, at, from + 1, end) }
}

// Going through the slots of `b` counts the pairs that `a` shares with it.
pub proof fn one_more_slot(a: Signature, b: Signature, n: Int) {
  require n >= 0

  claim a.shared_below(b, b.nth_slot(0)) == 0
  claim a.shared_below(b, b.nth_slot(n + 1))
    == a.shared_below(b, b.nth_slot(n)) + Int(a.has(b.nth_slot(n)))

  nothing_shared(a, b, 0, b.next_slot(0))
  if b.nth_slot(n) < spare_slot {
    nothing_shared(a, b, b.nth_slot(n) + 1, b.next_slot(b.nth_slot(n) + 1))
  }
}

// A name has as many slots as it has pairs.
pub proof fn slots_run_out(a: Signature, n: Int) {
  require n >= 0

  claim (a.nth_slot(n) == spare_slot) == (n >= a.shared_with(a))

  slots_are_counted(a, n)
  if a.nth_slot(n) < spare_slot { shared_rises(a, a.nth_slot(n) + 1, bit_count) }
}

pub proof fn slots_are_counted(a: Signature, n: Int) {
  require n >= 0

  claim a.shared_below(a, a.nth_slot(n)) <= n
  claim if a.nth_slot(n) < spare_slot { a.shared_below(a, a.nth_slot(n)) == n }

  if n > 0 { slots_are_counted(a, n - 1) }
}

proof fn shared_rises(a: Signature, low: Int, high: Int) {
  require low <= high

  claim a.shared_below(a, low) <= a.shared_below(a, high)
}
