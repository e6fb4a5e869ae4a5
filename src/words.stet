// Keeps each distinct text in a column once, so that a row only needs its number.

// Texts, numbered from 0.
pub type Words { text: Text = "", bounds: List<Size> = [0] }

pub fn Words.count(self) -> Size { @bounds.size - 1 }

pub inline fn Words.at(self, number: Size) -> Str { @text[@bounds[number]..@bounds[number + 1]] }

pub fn Words.longest(self) -> Size {
  var longest: Size = 0
  for at in 1..@bounds.size { longest = max(longest, @bounds[at] - @bounds[at - 1]) }
  longest
}

pub inline fn Words.prefetch(self, number: Size) { @text.bytes.prefetch(@bounds[number]) }

// Returns all the bytes from a word's first on, and how many of them are the word.
pub inline fn Words.from(self, number: Size) -> ([u8], Size) {
  (@text.bytes[@bounds[number]..], @bounds[number + 1] - @bounds[number])
}

// A text's size and its first and last eight bytes, which are all of most.
data Ends { head: u64, tail: u64, size: Size }

inline fn ends_of(word: [u8]) -> Ends {
  size = word.size
  if size >= 8 {
    return Ends { head: word.load_le64(0), tail: word.load_le64(size - 8), size }
  }

  if size >= 4 {
    return Ends { head: word.load_le32(0), tail: word.load_le32(size - 4), size }
  }

  if size == 0 { return Ends { head: 0, tail: 0, size } }
  Ends { head: (u64(word[0]) << 8) | word[size / 2], tail: word[size - 1], size }
}

inline fn mixed(a: u64, b: u64) -> u64 {
  (x, y) = (a ^ 0x9e37_79b9_7f4a_7c15, b ^ 0xd6e8_feb8_6659_fd93)
  x.mul_high(y) ^ (x *% y)
}

inline fn hash_of(word: [u8], ends: Ends) -> u64 {
  var hash = mixed(ends.head, ends.tail +% u64(ends.size) *% 0x2545_f491_4f6c_dd1d)
  if word.size > 16 {
    for at in 8..word.size - 8 by 8 { hash = mixed(hash, word.load_le64(at)) }
  }

  hash
}

// Words, and a hash table to find them by. A slot has 0, or 1 more than a word's number.
pub type Index {
  pub readonly words: Words = Words {},
  ends: List<Ends> = [],
  slots: List<u32> = List.filled(64, 0),
}

pub fn Index.new() -> Index { Index {} }

// Returns the word's slot, or the empty one where it belongs.
inline fn Index.slot_of(self, word: Str) -> Size {
  ends = ends_of(word)
  mask = @slots.size - 1
  var slot = Int(hash_of(word, ends) >> 16) & mask
  while @slots[slot] != 0 {
    number = @slots[slot] - 1
    if @ends[number] == ends and (word.size <= 16 or @words.at(number) == word) { break }
    slot = (slot + 1) & mask
  }

  slot
}

pub fn Index.find(self, word: Str) -> u32? {
  stored = @slots[@slot_of(word)]
  if stored == 0 { none } else { stored - 1 }
}

// Returns the word's number, which is the next one if it's new.
pub inline fn Index.number(edit self, word: Str) -> u32 {
  slot = @slot_of(word)
  if @slots[slot] == 0 { @add(word, slot) } else { @slots[slot] - 1 }
}

fn Index.add(edit self, word: Str, slot: Size) -> u32 {
  @words.text.add(word)
  @words.bounds.push(@words.text.size)
  @ends.push(ends_of(word))
  @slots[slot] = u32(@ends.size)
  if 3 * @ends.size > @slots.size {
    @slots = List.filled(4 * @slots.size, 0)
    for number in 0..@ends.size {
      free = @slot_of(@words.at(number))
      @slots[free] = u32(number + 1)
    }
  }

  u32(@ends.size - 1)
}

pub fn Index.into_words(take self) -> Words { take @words }
