expect ["Son", "Daur.", "Grandson", "Step-daughter", "Wife's Sister", "Mother in law"].all(
  relation => Role.of(relation) == Role { is_wife: false, is_in_family: true }
)

expect ["Servant", "Lodger", "Prisoner", "Mason"].all(
  relation => Role.of(relation) == Role { is_wife: false, is_in_family: false }
)

fn role_of(relation: Str) -> Role { Role.of(relation) else panic("it's legible") }

const note_words: [Str] = [
  "Husband", "husband's", "Mother", "Sister", "Daur", "Wife", "Lodger", "Head", "of", "to",
  "in law", "at sea", "absent", "and", "&", ",", "(", ")",
]

test "no note after the word Wife changes whether she's one" (picks: List<u8>) {
  (start, is_wife) = each(
    ("Wife", true),
    ("2nd WIFE", true),
    ("Son's Wife", true),
    ("Lodgers wife", true),
    ("Midwife & Wife", true),
    ("Mother of Wife", false),
    ("Sister to Son's Wife", false),
  )

  note = picks.map(pick => note_words[pick % note_words.size]).join(" ")
  openings: [Str] = [
    ",", ", ", " , ", "(", " (", "&", " & ", " and ", " AND ", " husband ", " - Husband ",
    "; husband ", ". Husband, ",
  ]

  expect role_of(start).is_wife == is_wife
  for opening in openings { expect role_of("{start}{opening}{note}").is_wife == is_wife }
}

expect [
  "Wife Sister",
  "Wife/Mother",
  "Wife's Sister, widow",
  "Wife's (Sister)",
  "Wife husband's sister",
  "Wife Andrew's Sister",
  "Midwife, Sister",
  "Housewife & Mother",
  "Mother of Wife (widow)",
].all(relation => not role_of(relation).is_wife)

test "a note after the word Wife still says who's an in-law, and who's in the head's family" {
  expect role_of("Son's Wife (Daughter in law)").is_in_law
  expect not role_of("Daughter in law (Son's Wife)").is_in_law
  expect not role_of("Wife (of Lodger)").is_in_family
  expect role_of("Wife (Lodger)").is_in_family
}

expect Role.of("Wife (husband missing)") is none
