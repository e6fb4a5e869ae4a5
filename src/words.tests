fn expect_plain_numbers(texts: [Text]) {
  var index = Index(), seen = List<Text>()
  for text in texts {
    expect index.find(text) == seen.find(text).map(at => u32(at))
    seen.push_unique(text)
    expect seen.find(text) == Int(index.number(text))
  }

  expect List.filled_by(index.words.count(), at => copy index.words.at(at)) == seen
}

test "words are numbered as they're first seen" (texts: List<Text>) {
  expect_plain_numbers(texts + texts)
}

test "words that differ in one byte, at any place, have different numbers" {
  var texts = List<Text>()
  for size in 0..27 {
    texts.push("a".repeat(size))
    for at in 0..size { texts.push("a".repeat(at) + "b" + "a".repeat(size - at - 1)) }
  }

  expect_plain_numbers(texts + texts)
}
