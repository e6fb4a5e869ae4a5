// Reads what an enumerator wrote in the column for the relation to the head of the household.
import unicode
import ./legibility { is_illegible }
import ./pasted { plainly }

// A wife may be anybody's, and so may an in-law, who is a daughter or a sister "in law". The family
// is the head's.
pub data Role { is_wife: Bool, is_in_family: Bool, is_in_law: Bool = false }

// Returns none if the relation is illegible.
pub fn Role.of(relation: Str) -> Role? {
  if is_illegible(relation) { return none }
  plain = plainly(relation).lower_ascii().replace("'", "")
  wording = Wording(plain)
  is_outsiders = wording.whose.any(word => outsider_words.any(each => word.starts_with(each)))
  Role {
    is_wife: Wording(without_note(plain)).kinship() == "wife",
    is_in_family: wording.who == ["head"] or (wording.kinship() is not none and not is_outsiders),
    is_in_law: wording.is_in_law,
  }
}

// Leaves out a note after the word "wife", as in "wife (husband at sea)" or "wife & mother".
fn without_note(plain: Str) -> Str {
  var previous: Str = "", rest = plain
  while not rest.is_empty() {
    (marks, from_word) = unicode.split_prefix_where(rest, char => not is_in_word(char))
    (word, after) = unicode.split_prefix_where(from_word, char => is_in_word(char))
    starts_note = marks.find_in(ascii_set(",(&")) is not none or word is "and" | "husband"
    if previous == "wife" and starts_note { return plain[..plain.size - rest.size] }
    (previous, rest) = (word, after)
  }

  plain
}

fn is_in_word(char: Char) -> Bool { unicode.is_letter(char) or char.is_digit() }

// In both "Lodger's Wife" and "Wife of Lodger", `who` is the wife and `whose` is the lodger.
data Wording { who: List<Text> = [], whose: List<Text> = [], is_in_law: Bool }

const word_breaks = ascii_set(" -.,()/\"")

// `plain` is in lower case, and has no apostrophes.
fn Wording.new(plain: Str) -> Wording {
  words = plain.split_in(word_breaks).filter(word => not word.is_empty())
  end = words.find_where(word => word is "of" | "to") else words.size
  var wording = Wording { is_in_law: says_in_law(words[..end]) }
  for at, word in words {
    is_owner = at >= end or (at + 1 < end and word.ends_with("s"))
    if is_owner { wording.whose.push(word) } else { wording.who.push(word) }
  }

  wording
}

// In "Wife Sister", it's the last word for a relative that says who she is.
fn Wording.kinship(self) -> Text? { @who.last_where(word => word == "wife" or is_kin(word)) }

// The words for a daughter or a sister start like this.
const in_law_words: [Str] = ["dau", "dtr", "sis"]

// As elsewhere, the last word for a relative says who she is, so "Sister in law Daur" isn't one.
fn says_in_law(words: [Str]) -> Bool {
  spaced = "{words.join(" ")} ".replace(" inlaw ", " in law ")
  (before, some(after)) = spaced.cut_text(" in law ") else return false
  who = before.replace("grand ", "grand").words().last() else return false
  in_law_words.any(each => who.trim_prefix("step").starts_with(each))
    and not after.words().any(word => word == "wife" or is_kin(word))
}

// A word is for a relative if it starts like this, after any "grand" or "step".
const kin_words: [Str] = [
  "son", "dau", "child", "father", "mother", "brother", "sister", "nephew", "niece", "uncle",
  "aunt", "cousin", "husband", "relat",
]

// The relatives of someone whose word starts like this aren't the head's.
const outsider_words: [Str] = ["lodg", "board", "visit", "serv"]

fn is_kin(word: Str) -> Bool {
  stem = word.trim_prefix("grand").trim_prefix("step")
  kin_words.any(kin => stem.starts_with(kin))
}
