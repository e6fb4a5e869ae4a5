import ./decisions { Decision }
import ./helpers { county_of, decided }

// Returns the candidate for the first person of each census, if there is one.
fn first_pair(earlier: [Str], later: [Str], made: [Decision] = []) -> Candidate? {
  both = county_of(earlier, later)
  found = candidates(
    both,
    scan.shortlist(both.profiles, both.shortlist_points(), both.linkable()),
    decided(made),
  )
  found.first_where(pair => pair.earlier == 0 and pair.later == 0)
}

const john: [Str] = ["1,John,Lee,Head,M,40,Wick"]
const older_john: [Str] = ["1,John,Lee,Head,M,50,Wick"]
const mary: [Str] = ["1,Mary,Lee,Wife,F,38,Wick"]
const older_mary: [Str] = ["1,Mary,Lee,Wife,F,48,Wick"]

fn johns_support(earlier: [Str], later: [Str]) -> Support? {
  first_pair(john + earlier, older_john + later)?.support
}

test "a relative who matches lends half of her own points, and a servant a quarter" {
  expect johns_support([], []) == 0
  expect johns_support(mary, older_mary) == (2 + 8 + 2) / 2
  expect johns_support(["1,Mary,Moss,Servant,F,38,Wick"], ["1,Mary,Moss,Servant,F,48,Wick"])
    == (2 + 8 + 2) / 4
}

test "a shared surname shows a relative whose relation is illegible" {
  expect johns_support(["1,Mary,Lee,?,F,38,Wick"], ["1,Mary,Lee,?,F,48,Wick"]) == 6
}

test "a match in another household lends nothing" {
  expect johns_support(mary, ["2,Mary,Lee,Head,F,48,Wick"]) == 0
}

test "births, marriages and departures take nothing away" {
  left: [Str] = ["1,Silas,Lee,Son,M,19,Wick", "1,Ruth,Lee,Mother,F,70,Wick"]
  came: [Str] = ["1,Emma,Lee,Daur,F,3,Wick", "1,Lucy,Lee,Daughter in law,F,22,Saltby"]
  expect johns_support(left, came) == 0
  expect johns_support(mary + left, older_mary + came) == (4 + 8 + 2) / 2
}

test "a daughter who married and stayed at home still counts" {
  expect johns_support(["1,Ann,Lee,Daur,F,15,Wick"], ["1,Ann,Moss,Wife,F,25,Wick"]) == 6
}

test "one housemate can't be matched twice" {
  expect johns_support(mary, older_mary + older_mary) == (2 + 8 + 2) / 2
}

test "a child born since isn't taken for a dead one of the same name" {
  baby: [Str] = ["1,Ann,Lee,Daur,F,0,Wick"]
  expect first_pair(baby, ["1,Ann,Lee,Daur,F,8,Wick"]) is none
  expect first_pair(baby, ["1,Ann,Lee,Daur,F,9,Wick"]) is not none
}

test "housemates recover someone who isn't on the shortlist" {
  drifted: [Str] = ["1,John,Moss,Head,M,54,Wick"]
  family = ["1,Ann,Lee,Daur,F,9,Wick", "1,Silas,Lee,Son,M,5,Wick"] + mary
  older_family = ["1,Ann,Lee,Daur,F,19,Wick", "1,Silas,Lee,Son,M,15,Wick"] + older_mary
  expect first_pair(john, drifted) is none
  expect first_pair(john + family, drifted + older_family) is some(pair) and pair.pair_points() < 0
}

test "housemates don't make a father his son" {
  expect first_pair(john + mary, ["1,John,Lee,Head,M,25,Wick"] + older_mary) is none
}

test "in an institution, only a family that's listed together counts" {
  inmates = List.filled(max_circle_size, "1,Job,Moss,Inmate,M,60,Wick")
  older_inmates = List.filled(max_circle_size, "1,Job,Moss,Inmate,M,70,Wick")
  expect johns_support(inmates, older_inmates) == 0
  expect johns_support(mary + inmates, older_mary + older_inmates) == (10 + 8 + 2) / 2

  unnamed: [Str] = ["1,John,?,Inmate,M,40,Wick", "1,Mary,?,Inmate,F,38,Wick"]
  older_unnamed: [Str] = ["1,John,?,Inmate,M,50,Wick", "1,Mary,?,Inmate,F,48,Wick"]
  expect first_pair(unnamed + inmates, older_unnamed + older_inmates)?.support == 0
}

test "a housemate whom a volunteer has ruled out lends nothing" {
  decision = each(Decision.different(1, 1), Decision.not_in_later(1), Decision.not_in_earlier(1))
  expect first_pair(john + mary, older_john + older_mary, [decision])?.support == 0
}

test "confirmed housemates bring two households together, and lend support" {
  family = john + mary + ["1,Silas,Lee,Son,M,5,Wick"]
  drifted: [Str] = [
    "1,John,?,Head,M,56,?", "1,Ruth,Moss,Wife,F,60,Saltby", "1,Job,Moss,Son,M,25,Saltby",
  ]

  expect first_pair(family, drifted) is none
  expect first_pair(family, drifted, [:same(1, 1), :same(2, 2)]) is some(pair)
    and pair.pair_points() < 0
    and pair.support == 2 * (confirmed_own_points / 2)
}
