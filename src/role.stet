// Reads what an enumerator wrote in the column for the relation to the head of the household.
import ./legibility { is_illegible }

// A wife may be anybody's. The family is the head's.
pub data Role { is_wife: Bool, is_in_family: Bool }

// Returns none if the relation is illegible.
pub fn Role.of(relation: Str) -> Role? {
  if is_illegible(relation) { return none }
  Wording { who, whose } = take Wording(relation)

  // In "Wife Sister", it's the last word that says who she is.
  kinship = who.last_where(word => word == "wife" or is_kin(word))
  is_outsiders = whose.any(word => outsider_words.any(each => word.starts_with(each)))
  Role {
    is_wife: kinship is some(word) and word == "wife",
    is_in_family: who == ["head"] or (kinship is not none and not is_outsiders),
  }
}

// In both "Lodger's Wife" and "Wife of Lodger", `who` is the wife and `whose` is the lodger.
data Wording { who: List<Text> = [], whose: List<Text> = [] }

const word_breaks = ascii_set(" -.,()/\"")

fn Wording.new(relation: Str) -> Wording {
  plain = relation.lower_ascii().replace("'", "").replace("’", "")
  words = plain.split_in(word_breaks).filter(word => not word.is_empty())
  end = words.find_where(word => word is "of" | "to") else words.size
  var wording = Wording {}
  for at, word in words {
    is_owner = at >= end or (at + 1 < end and word.ends_with("s"))
    if is_owner { wording.whose.push(word) } else { wording.who.push(word) }
  }

  wording
}

// A word is for a relative if it starts like this, after any "grand" or "step".
const kin_words: [Str] = [
  "son", "dau", "child", "father", "mother", "brother", "sister", "nephew", "niece", "uncle",
  "aunt", "cousin", "husband", "relat",
]

// The relatives of someone whose word starts like this aren't the head's.
const outsider_words: [Str] = ["lodg", "board", "visit", "serv"]

fn is_kin(word: Str) -> Bool {
  stem = word.trim_prefix("grand").trim_prefix("step")
  kin_words.any(kin => stem.starts_with(kin))
}
