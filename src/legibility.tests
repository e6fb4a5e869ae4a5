import unicode

test "a field that's missing, or partly missing, is illegible" {
  expect is_illegible(each("", "-", "?", "N.K.", "n/a", "Do.", "Unknown", "(unreadable)"))
  expect is_illegible(each("Sm?th", "S___h", "Sm_th", "Sm*th", "Sm...h", "Sm--h", "Sm…", "S—h"))
  expect is_illegible(each("Sm[illegible]", "Sm(illeg.)", "Sm<torn>", "Mary unknown", "_4"))
}

test "what's illegible by itself is still so beside other words" {
  mark = each(
    "?",
    "Do",
    "ditto",
    "\"",
    "”",
    "\u{3003}",
    "N.K.",
    "NK",
    "Not known",
    "not stated",
    "Unk",
    "torn",
  )
  written = each(copy mark, mark.upper_ascii(), mark.replace(" ", "  "), "({mark})")
  for field in ["{written}", "{written} {written}", "Kent, {written}", "{written} Ash"] {
    expect is_illegible(field)
  }
}

test "anything in square brackets is the transcriber's, and makes a field illegible" {
  expect is_illegible(each("[unreadable]", "[can't make it out]", "[Smith]", "Sm[i]th"))
}

test "ordinary punctuation, and names that only resemble a remark, are legible" {
  expect not is_illegible(each("O'Brien", "Wm. H.", "Ash (Kent)", "Stoke-on-Trent", "St. Ives"))
  expect not is_illegible(each("Dodd", "Thornton", "Tornby", "Blott", "Brontë", "40", "4m"))
  expect not is_illegible(each("Ann \"Nan\"", "Do\u{f1}a", "Not Ash", "John K. N.", "Dunkirk"))
}

test "a label with no letter or digit names no household" (marks: List<Char>) {
  var label = ""
  for mark in marks {
    if not unicode.is_letter(mark) and not unicode.is_digit(mark) { label.push_char(mark) }
  }

  expect is_illegible_label(label) and is_illegible(label)
}

test "a remark in brackets, or a number that trails off, names no household" {
  expect is_illegible_label(each("[water stain]", "[can't make it out]", "[blank]"))
  expect is_illegible_label("1{each("...", "…", "\u{fffd}", "?", "__")}{each("", "2")}")
}

test "a label that's a code names a household" {
  expect not is_illegible_label(each("ED3_12", "[12]", "[12a]", "12*", "NK-12", "3—4", "A_B", "Б"))
}

const readme: Str = embed "../README.md"

test "README.md lists every word and mark that makes a field illegible" {
  for list in [remarks, placeholders, ditto_marks, long_gap_marks] {
    for word in list {
      expect readme.contains("`{word}`") and is_illegible("Ash {word}")
    }
  }

  expect not is_illegible("blank")
}
