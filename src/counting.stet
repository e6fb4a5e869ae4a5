// Where a sort by counting puts each item, for the proofs of those sorts. An item whose key is
// negative is left out.

// How many of the first `end` items have this key.
pub spec fn seen(keys: [Int], end: Int, key: Int) -> Int {
  claim result >= 0

  if end <= 0 { 0 } else { seen(keys, end - 1, key) + Int(keys.get(end - 1) == key) }
}

// Where the items with this key start.
pub spec fn start(keys: [Int], key: Int) -> Int {
  claim result >= 0

  if key <= 0 { 0 } else { start(keys, key - 1) + seen(keys, keys.size, key - 1) }
}

pub spec fn place(keys: [Int], item: Int) -> Int {
  key = keys.get(item) else -1
  start(keys, key) + seen(keys, item, key)
}

pub proof fn starts_rise(keys: [Int], low: Int, high: Int) {
  require low <= high

  claim start(keys, low) <= start(keys, high)
}

pub proof fn place_is_in_its_group(keys: [Int], item: Int) {
  require 0 <= item < keys.size, keys[item] >= 0

  claim start(keys, keys[item]) <= place(keys, item) < start(keys, keys[item] + 1)
}

pub proof fn places_differ(keys: [Int], first: Int, second: Int) {
  require 0 <= first < second < keys.size, keys[first] >= 0, keys[second] >= 0

  claim place(keys, first) != place(keys, second)

  place_is_in_its_group(keys, first)
}

// Which of the first `end` items goes to a place in the group of `key`.
pub spec fn item_at(keys: [Int], end: Int, key: Int, at: Int) -> Int {
  claim if start(keys, key) <= at < start(keys, key) + seen(keys, end, key) {
    0 <= result < end and keys.get(result) == key and place(keys, result) == at
  }

  if end <= 0 { return 0 }
  if at >= start(keys, key) + seen(keys, end - 1, key) { return end - 1 }
  item_at(keys, end - 1, key, at)
}

pub proof fn seen_is_a_count(keys: [Int], end: Int, key: Int) {
  require 0 <= end <= keys.size

  claim seen(keys, end, key) == keys[..end].count_of(key)
}

// The key, below `end`, whose group has this place.
pub spec fn key_at(keys: [Int], end: Int, at: Int) -> Int {
  claim if 0 <= at < start(keys, end) {
    0 <= result < end and start(keys, result) <= at < start(keys, result + 1)
  }

  if end <= 0 { return 0 }
  if at >= start(keys, end - 1) { end - 1 } else { key_at(keys, end - 1, at) }
}

pub proof fn all_are_placed(keys: [Int], key_count: Int) {
  require every key in keys { 0 <= key < key_count }

  claim start(keys, key_count) == keys.size

  all_are_seen(keys, keys.size, key_count)
}

// How many of the first `end` items have a key below this one.
spec fn seen_below(keys: [Int], end: Int, key: Int) -> Int {
  if key <= 0 { 0 } else { seen_below(keys, end, key - 1) + seen(keys, end, key - 1) }
}

proof fn one_more_item(keys: [Int], end: Int, key: Int) {
  require 0 <= end <= keys.size

  claim seen_below(keys, end, key)
    == if end == 0 {
      0
    } else {
      seen_below(keys, end - 1, key) + Int(0 <= keys[end - 1] < key)
    }

  if key > 0 { one_more_item(keys, end, key - 1) }
}

proof fn all_are_seen(keys: [Int], end: Int, key_count: Int) {
  require 0 <= end <= keys.size, every key in keys { 0 <= key < key_count }

  claim seen_below(keys, end, key_count) == end

  one_more_item(keys, end, key_count)
  if end > 0 { all_are_seen(keys, end - 1, key_count) }
}
