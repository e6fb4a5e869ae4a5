// Invents a county like a Welsh one, where a few names are very common. Every family has a son and
// a daughter, and one daughter in three marries.
import random { Rng }

pub data Files { earlier: Text, later: Text, register: Text }

// Some names, each with its share in a hundred, and the rare ones that share what's left.
type Pool { common: List<Text>, rare: List<Text> }

fn Pool.new(edit rng: Rng, shares: [(Str, Int)], rare_count: Size) -> Pool {
  letters = "abdefghilmnoprstuw"
  Pool {
    common: shares.flat_map(((name, share)) => List.filled(share, copy name)),
    rare: List.filled_by(rare_count, _ => {
      List.filled_by(7, _ => "{Char(letters[rng.below(letters.size)])}").join("")
    }),
  }
}

fn Pool.draw(self, edit rng: Rng) -> Text {
  @common.get(rng.below(100)) else @rare[rng.below(@rare.size)]
}

const surname_shares: [(Str, Int)] = [
  ("Jones", 20),
  ("Williams", 10),
  ("Davies", 8),
  ("Thomas", 7),
  ("Evans", 6),
  ("Roberts", 6),
  ("Hughes", 4),
  ("Lewis", 3),
]

pub fn county(seed: Int, family_count: Size) -> Files {
  var rng = random.new(seed)
  surnames = Pool(edit rng, surname_shares, 5000)
  men = Pool(edit rng, [("John", 22), ("William", 16), ("Thomas", 12), ("David", 10)], 40)
  women = Pool(edit rng, [("Mary", 25), ("Elizabeth", 15), ("Ann", 14), ("Margaret", 11)], 30)
  parishes = Pool(edit rng, [], 1300)

  var earlier = List<Text>(), later = List<Text>(), marriages = List<Text>()
  for home in 0..family_count {
    (surname, parish) = (surnames.draw(edit rng), parishes.draw(edit rng))
    (age, bride, brides_age) = (rng.between(35, 60), women.draw(edit rng), rng.between(10, 20))
    family = [
      (men.draw(edit rng), "Head,M", age),
      (women.draw(edit rng), "Wife,F", age - 2),
      (men.draw(edit rng), "Son,M", rng.between(0, 20)),
      (bride, "Daur,F", brides_age),
    ]

    for (forename, role, years) in family {
      earlier.push("{home},{forename},{surname},{role},{years},{parish}")
      later.push("{home},{forename},{surname},{role},{years + 10},{parish}")
    }

    if home % 3 != 0 { continue }
    (groom, new_surname) = (men.draw(edit rng), surnames.draw(edit rng))
    marriages.push("{groom},{new_surname},{bride},{surname}")
    _ = later.pop()
    later.push("{home}a,{groom},{new_surname},Head,M,{brides_age + 10},{parishes.draw(edit rng)}")
    later.push("{home}a,{bride},{new_surname},Wife,F,{brides_age + 10},{parish}")
  }

  people = "household,forename,surname,relation,sex,age,birthplace"
  Files {
    earlier: as_file(people, earlier),
    later: as_file(people, later),
    register: as_file("groom_forename,groom_surname,bride_forename,bride_surname", marriages),
  }
}

fn as_file(columns: Str, rows: [Text]) -> Text {
  var text = "page,line,{columns}\n"
  for page, row in rows { text.add("{page},1,{row}\n") }
  text
}
