test "a field that's missing, or partly missing, is illegible" {
  expect is_illegible(each("", "-", "?", "N.K.", "n/a", "Do.", "Unknown", "(unreadable)"))
  expect is_illegible(each("Sm?th", "S___h", "Sm_th", "Sm*th", "Sm...h", "Sm--h", "Sm…", "S—h"))
  expect is_illegible(each("Sm[illegible]", "Sm(illeg.)", "Sm<torn>", "Mary unknown", "_4"))
}

test "what's illegible by itself is still so beside other words" {
  mark = each(
    "?",
    "Do",
    "ditto",
    "\"",
    "\u{3003}",
    "N.K.",
    "NK",
    "Not known",
    "not stated",
    "Unk",
    "torn",
  )
  written = each(copy mark, mark.upper_ascii(), mark.replace(" ", "  "), "({mark})")
  for field in ["{written}", "{written} {written}", "Kent, {written}", "{written} Ash"] {
    expect is_illegible(field)
  }
}

test "so is anything in square brackets, which is the transcriber's and not the enumerator's" {
  expect is_illegible(each("[unreadable]", "[can't make it out]", "[Smith]", "Sm[i]th"))
}

test "ordinary punctuation, and names that only resemble a remark, are legible" {
  expect not is_illegible(each("O'Brien", "Wm. H.", "Ash (Kent)", "Stoke-on-Trent", "St. Ives"))
  expect not is_illegible(each("Dodd", "Thornton", "Tornby", "Blott", "Brontë", "40", "4m"))
  expect not is_illegible(each("Ann \"Nan\"", "Do\u{f1}a", "Not Ash", "John K. N.", "Dunkirk"))
}
