import ./helpers { census_of }

expect points_for_odds(1, 1) == 0 and points_for_odds(3, 2) == 1 and points_for_odds(1024, 1) == 20
expect weight_of(5, 5) == min_weight and weight_of(1, 1_000_000) == max_weight

test "names are counted over both censuses, in all their forms" {
  profiles = Profiles(
    census_of(["1,Wm,Lee,Head,M,30,?", "1,Silas,Lee,Son,M,3,?", "2,Bill,Lee,Head,M,?,?"]),
    census_of(["1,William,Lee,Head,M,40,?"] + List.filled(12, "2,Ann,Lee,Wife,F,40,?")),
  )

  earlier = profiles.earlier.map(each => profiles.full(each))
  expect earlier.map(each => each.forename?.weight) == [4, 8, 4]
  expect earlier[0].birthplace is none and earlier[2].born is none
  expect profiles.earlier[0] == profiles.later[0]
}
