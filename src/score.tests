import random
import ./helpers { census_of }
import ./profile { Profiles }
import ./quick_score
import ./rarity
import ./spelling { Signature }

fn named(key: Str) -> Name { Name { signature: Signature(key), weight: 20 } }

fn points_for(a: Str, b: Str) -> Int { name_points(named(a), named(b), unlike_surname) }

expect points_for("pennifold", "pennifold") == 20
expect points_for("pennifold", "pennefold") == 15
expect points_for("smith", "smeth") == 10
expect points_for("hall", "hill") == 5
expect points_for("lee", "lea") == 0
expect points_for("smith", "brown") == -12

test "names agree if they keep at least half of their weight, and an illegible one never does" {
  names: [Str] = ["pennifold", "pennefold", "smith", "smeth", "hall", "hill", "lee", "lea"]
  (a, b) = (each(names), each(names))
  expect agree(named(a), named(b)) == (points_for(a, b) >= 10)
  expect not agree(named(a), none) and not agree(none, named(b)) and not agree(none, none)
}

// With only these two people in the county, every name weighs 2 points.
fn score_of(earlier: Str, later: Str) -> Int {
  profiles = Profiles(census_of(["1,{earlier}"]), census_of(["1,{later}"]))
  pair(profiles.full(profiles.earlier[0]), profiles.full(profiles.later[0]))
}

const ann = "Ann,Lee,Daur,F,15,Wick"

test "each field adds its part" {
  expect score_of(ann, "Ann,Lee,Daur,F,25,Wick") == 2 + 2 + 2 + 8 + 2
  expect score_of(ann, "Ruth,Lee,Daur,F,25,Wick") == -14 + 2 + 2 + 8 + 2
  expect score_of(ann, "Ann,Moss,Daur,F,25,Wick") == 2 - 12 + 2 + 8 + 2
  expect score_of(ann, "Ann,Lee,Daur,M,25,Wick") == 2 + 2 - 12 + 8 + 2
  expect score_of(ann, "Ann,Lee,Daur,F,23,Wick") == 2 + 2 + 2 + 4 + 2
  expect score_of(ann, "Ann,Lee,Daur,F,130,Wick") == 2 + 2 + 2 - 32 + 2
  expect score_of(ann, "Ann,Lee,Daur,F,25,Saltby") == 2 + 2 + 2 + 8 - 8
}

test "a woman's surname doesn't count if she has become a wife" {
  expect score_of(ann, "Ann,Moss,Wife,F,25,Wick") == 2 + 0 + 2 + 8 + 2
  expect score_of(ann, "Ann,Lee,Wife,F,25,Wick") == 2 + 0 + 2 + 8 + 2
  expect score_of("Ann,Lee,Wife,F,15,Wick", "Ann,Moss,Wife,F,25,Wick") == 2 - 12 + 2 + 8 + 2
}

test "a man's surname counts against a wife's" {
  expect score_of("Ann,Lee,Son,M,15,Wick", "Ann,Moss,Wife,F,25,Wick") == 2 - 12 - 12 + 8 + 2
  expect score_of("Ann,Lee,?,M,15,Wick", "Ann,Moss,?,M,25,Wick") == 2 - 12 + 2 + 8 + 2
}

test "if a relation is illegible, a woman's surname can count for her but not against her" {
  (before, after) = each(("?", "Wife"), ("Daur", "?"), ("?", "?"))
  expect score_of("Ann,Lee,{before},F,15,Wick", "Ann,Moss,{after},F,25,Wick") == 2 + 0 + 2 + 8 + 2
  expect score_of("Ann,Lee,{before},F,15,Wick", "Ann,Lee,{after},F,25,Wick") == 2 + 2 + 2 + 8 + 2
}

test "a new surname counts against a woman whose one legible relation shows that she's no bride" {
  (before, after) = each(("?", "Daur"), ("Wife", "?"))
  expect score_of("Ann,Lee,{before},F,15,Wick", "Ann,Moss,{after},F,25,Wick") == 2 - 12 + 2 + 8 + 2
}

test "illegible fields score nothing, even against each other" {
  expect score_of(ann, "?,?,?,?,?,?") == 0 and score_of("?,?,?,?,?,?", "?,?,?,?,?,?") == 0
  expect score_of(ann, "Ann,L?e,Daur,F,25,Wick") == 2 + 0 + 2 + 8 + 2
}

// Ann's scores with this relation, in either census, beside every kind of entry in the other.
fn scores_as(relation: Str) -> List<Int> {
  var scores = List<Int>()
  for sex in ["F", "M", "?"] {
    for other in [
      "Lee,Wife", "Lee,Daur", "Moss,Wife", "Moss,Daur", "Moss,?", "Moss,Sister in law",
    ] {
      scores.push(score_of("Ann,Lee,{relation},{sex},15,Wick", "Ann,{other},F,25,Wick"))
      scores.push(score_of("Ann,{other},F,15,Wick", "Ann,Lee,{relation},{sex},25,Wick"))
    }
  }

  scores
}

test "a daughter or sister in law scores as if her relation were illegible, however it's worded" {
  set_time_limit(120s)
  illegible_scores = scores_as("?")
  for who in ["Daughter", "Daur", "Daur.", "Dau", "Dtr", "Sister", "Sistr", "Sis"] {
    for in_law in [" in law", "-in-law", " - In  Law.", " inlaw"] {
      expect scores_as("{who}{in_law}") == illegible_scores
    }
  }

  for relation in ["Wife's sister in law", "Daur in law of Lodger", "SISTER-IN-LAW (WIDOW)"] {
    expect scores_as(relation) == illegible_scores
  }
}

test "any in-law but a daughter or a sister scores as an ordinary relative" {
  other = each("Son", "Mother", "Brother", "Niece", "Granddaughter", "Grand-daughter")
  expect scores_as("{other} in law") == scores_as("Daur")
}

test "an in-law's wife or daughter scores as any wife or daughter does" {
  (who, whose) = (each("Wife", "Daur"), each("Son in law", "Sister-in-law"))
  expect scores_as(each("{whose}'s {who}", "{whose} {who}", "{who} of {whose}")) == scores_as(who)
}

// Words as they're written, and in full. Maryann has the letter pairs of Mary Ann, and Ana has
// those of Ana Na.
const forename_words: [(Str, Str)] = [
  ("John", "john"),
  ("Jno", "john"),
  ("Johnn", "johnn"),
  ("Wm.", "william"),
  ("Mary", "mary"),
  ("MARI", "mari"),
  ("Polly", "mary"),
  ("Ann", "ann"),
  ("Maryann", "maryann"),
  ("Ana", "ana"),
  ("Na", "na"),
  ("Anana", "anana"),
  ("H.", ""),
]

// A forename as it's written, and its names in full, without initials.
fn any_forename(edit rng: random.Rng) -> (Text, List<Text>) {
  words = List.filled_by(1 + rng.below(3), _ => forename_words[rng.below(forename_words.size)])
  (
    words.map(word => word.0).join(helpers.one_of(edit rng, [" ", "-", "  "])),
    words.map(word => copy word.1).filter(name => not name.is_empty()),
  )
}

test "a forename scores as a whole, or as the closest drift if it only has names added" (
  seed: Int,
) {
  var rng = random.new(seed)
  count = 16
  forenames = List.filled_by(2 * count, _ => any_forename(edit rng))
  rows = forenames.map(forename => "1,{forename.0},?,?,?,?,?")
  profiles = Profiles(
    census_of(rows[..count].map(row => row[..])),
    census_of(rows[count..].map(row => row[..])),
  )

  wholes = forenames.filter(each => not each.1.is_empty()).map(each => Signature(each.1.join("")))
  for a, earlier in profiles.earlier {
    for b, later in profiles.later {
      var expected = 0
      both = [forenames[a].1, forenames[count + b].1].sorted_by(names => names.size)
      if not both[0].is_empty() {
        (short, long) = (Signature(both[0].join("")), Signature(both[1].join("")))
        bearers = max(wholes.count(each => each == short), wholes.count(each => each == long))
        weight = max(rarity.points_for_odds(wholes.size, bearers), 2)
        expected = likeness_points(short.overlap(long), weight, unlike_forename)
        if both[0].size == 1 and both[1].size > 1 and Signature(both[1][0]) == short {
          expected = max(expected, weight - weight / 4)
        }
      }

      expect pair(profiles.full(earlier), profiles.full(later)) == expected
      expect quick_score.forename(profiles, earlier, later) == expected
    }
  }
}

test "a surname or a birthplace is only compared whole" {
  expect score_of(ann, "Ann,Lee Thackray,Daur,F,25,Wick Somerset") == 2 - 12 + 2 + 8 - 8
}
