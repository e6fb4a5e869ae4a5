import ./helpers { decisions_heading, sample_1851, sample_1861 }

fn decisions_in(rows: Str) -> List<Decision> {
  both = County(census.parse(sample_1851), census.parse(sample_1861))
  entries = parse(decisions_heading + rows, both, 20)
  var decided = Decisions()
  add_all(edit decided, entries)
  decided.made.keys()
}

fn mistake_in(rows: Str) -> Text {
  _ = decisions_in(rows) catch Mistake(mistake) { return "{mistake.file_line}: {mistake.message}" }
  "none"
}

test "each kind of decision is read, and a repeated or undecided row adds nothing" {
  expect decisions_in(
    "Same,3,1,7,5\ndifferent,3,2,7,2\nnone,4,10,,\nnone,,,7,11\n,9,9,9,9\nsame,3,1,7,5"
  ) == [:same(0, 4), :different(1, 1), :not_in_later(19), :not_in_earlier(10)]
}

test "a decision that can't be followed is a mistake" {
  expect mistake_in("smae,3,1,7,5") == "2: the decision \"smae\" isn't same, different or none"
  expect mistake_in("same,3,1,,") == "2: \"same\" needs a person from each census"
  expect mistake_in("none,3,1,7,5")
    == "2: \"none\" needs one page and line, with the other left blank"
  expect mistake_in("same,3,1,3,1") == "2: the later census has no page 3 line 1"
  expect mistake_in("none,3,1,,5") == "2: the page is missing"
  expect mistake_in("same,3,1,7,5\nsame,3,1,7,1")
    == "3: this contradicts an earlier decision about one of these people"
}

fn changes_in(text: Str) -> List<Text> {
  both = County(census.parse(sample_1851), census.parse(sample_1861))
  changed_entries(text, both).map(change => "{change.file_line}: {change.message}")
}

test "either entry may be given alone, and every change is found, whatever else is wrong" {
  expect changes_in("""
    Later_Entry,decision,earlier_page,earlier_line,later_page,later_line
    "Thos Brown, Head, M, 30, Ashcombe",same,4,9,8,09
    Tom,smae,4,9,8,9
    Tom,different,4,9,8,10
    Tom,none,,,8,9
    """)
    == [
      `3: the later_entry is "Tom", but page 8 line 9 is now "Thos Brown, Head, M, 30, Ashcombe"`,
      `4: the later_entry is "Tom", but the later census has no page 8 line 10`,
      `5: the later_entry is "Tom", but page 8 line 9 is now "Thos Brown, Head, M, 30, Ashcombe"`,
    ]
}

test "an entry's column can't be there twice" {
  expect changes_in("later_entry,later_entry,{decisions_heading}") fails Mistake {
    file_line: 1,
    message: "two columns are called later_entry",
  }
}
