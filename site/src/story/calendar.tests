test "each date says truly which autumn, winter, spring or summer of your life it is" {
  day = each(0..days_in_a_life)
  alike = List.filled_by(funeral_day + 1, it => it).filter(it => season_of(it) == season_of(day))
  ["your", ordinal, season] = date_of(day).split(' ').list() else panic("it isn't a date")
  position = ["first", "second", "third", "fourth"].find(ordinal)
  expect season == season_of(day).name
  expect day == position.map(it => alike[it])
}
