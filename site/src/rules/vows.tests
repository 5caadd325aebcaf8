test "a vow is sworn in plain words" {
  expect Vow { deed: :hurry }.sworn() == "I never hurry"
  expect Vow { deed: :shout, when: :after_dark }.sworn() == "I never raise my voice after dark"
}

test "there are three vows, about three different deeds" {
  (hurry, lie, shout) = (Vow { deed: :hurry }, Vow { deed: :lie }, Vow { deed: :shout })
  expect Vows.of([hurry, lie, shout]) is not none
  expect Vows.of([hurry, lie]) is none
  expect Vows.of([hurry, lie, Vow { deed: :hurry, when: :in_the_rain }]) is none
}

fn holding(setting: Setting) -> List<Circumstance> {
  Circumstance.all.filter(when => when.holds_in(setting))
}

test "each circumstance holds just when its words say" {
  expect holding(Setting { hour: :afternoon, present: [:mai] }) == [:always]
  expect holding(Setting { hour: :morning, is_raining: true })
    == [:always, :before_noon, :in_the_rain]
  expect holding(Setting { hour: :night, is_market_day: true, present: [:duc, :bi] })
    == [:always, :after_dark, :on_market_day, :near_a_child]
}

test "circumstances that can meet do, once both are brought about" {
  for first in Circumstance.all {
    for second in Circumstance.all {
      var setting = Setting { hour: :afternoon }
      first.bring_about(edit setting)
      second.bring_about(edit setting)
      expect first.holds_in(setting) == can_meet(first, second)
    }
  }
}
