import ./examples { calm, doing, either, gentle, honest, lived }
import ./occasion { Choice }

fn on(vow: Vow, neighbor: Neighbor) -> Stake { Stake { neighbor, vow } }

// The two days on which these neighbors come to stake something on a vow.
fn staking(vow: Vow, present: List<Neighbor>) -> List<Day> {
  List.filled(2, doing(none, vow.deed, present))
}

fn breaking(vow: Vow) -> Day { doing(vow.deed, none, [:lan]) }

fn passing(stake: Stake) -> Day { Day { ..doing(none, none, [:lan]), passed_over: [stake] } }

fn big_day(stake: Stake, is_kept: Bool) -> Day {
  var day = if is_kept {
    doing(none, stake.vow.deed, [stake.neighbor])
  } else {
    breaking(stake.vow)
  }

  day.occasion.stake = stake
  day
}

fn good_days(life: Life) -> List<Size?> { life.plans.map(plan => came_good(life, plan)) }

test "a stake is due once it's made, and a habit never is" {
  expect who_asks(lived([doing(none, :hurry, [:bi])])) == []
  expect who_asks(lived(staking(calm, [:bi]))) == [on(calm, :bi)]
}

test "two ask at most: the oldest, and then by house from the left" {
  life = lived(staking(gentle, [:bi]) + staking(calm, [:hanh, :mai, :duc]))
  expect who_asks(life) == [on(gentle, :bi), on(calm, :mai)]
}

test "a neighbor asks about one stake at a time, and a tie goes to the earlier vow" {
  both = Day {
    occasion: either(:shout, :lie, present: [:duc]),
    choice: Choice { label: "Neither" },
  }

  expect who_asks(lived([both, both])) == [on(honest, :duc)]
  expect who_asks(lived([both, both] + staking(calm, [:duc, :bi])))
    == [on(honest, :duc), on(calm, :bi)]
}

test "the second door is the last, and the plan stands after it" {
  stake = on(calm, :bi)
  days = staking(calm, [:bi]) + [passing(stake), passing(stake)]
  expect not is_last_time(days[..2], stake) and is_last_time(days[..3], stake)
  expect who_asks(lived(days[..3])) == [stake] and never_answered(lived(days[..3]), calm) == []

  life = lived(days)
  expect stopped_asking_on(life, 2) == [] and stopped_asking_on(life, 3) == [stake]
  expect who_asks(life) == [] and never_answered(life, calm) == [stake]
  expect life.plans == lived(days[..2]).plans
}

test "a stake has no door while it's down, and no passes when it's made anew" {
  stake = on(calm, :bi)
  fallen = staking(calm, [:bi]) + [passing(stake), breaking(calm)]
  expect who_asks(lived(fallen)) == []

  anew = fallen + staking(calm, [:bi])
  expect who_asks(lived(anew)) == [stake] and not is_last_time(anew, stake)
  expect is_last_time(anew + [passing(stake)], stake)
  expect never_answered(lived(anew + [passing(stake)]), calm) == []
}

test "a pass counts against the old try when the same day breaks its vow" {
  stake = on(calm, :bi)
  days = staking(calm, [:bi]) + [passing(stake), Day { ..breaking(calm), passed_over: [stake] }]
  expect stopped_asking_on(lived(days), 3) == [stake]
  expect not is_last_time(days + staking(calm, [:bi]), stake)
}

test "someone who stopped asking is remembered once, unless you went in the end" {
  stake = on(calm, :bi)
  ignored = staking(calm, [:bi]) + [passing(stake), passing(stake), breaking(calm)]
  expect never_answered(lived(ignored + ignored), calm) == [stake]
  expect never_answered(lived(ignored), honest) == []

  went = ignored + staking(calm, [:bi]) + [big_day(stake, each(true, false))]
  expect never_answered(lived(went), calm) == []
}

test "only the stake whose big day it is comes good, and its next try is ordinary" {
  stake = on(calm, :bi)
  days = staking(calm, [:mai, :bi]) + [big_day(stake, true), breaking(calm)] + staking(calm, [:bi])
  expect good_days(lived(days)) == [none, none, none, 2, none, none]
  expect who_asks(lived(days[..3])) == [on(calm, :mai)] and who_asks(lived(days)) == []
}

test "a big day on which the vow was broken makes nothing good, and never comes again" {
  life = lived(staking(calm, [:bi]) + [big_day(on(calm, :bi), false)] + staking(calm, [:bi]))
  expect good_days(life) == [none, none, none, none] and who_asks(life) == []
}

test "an earlier try doesn't come good by a later one's big day" {
  days = staking(calm, [:bi]) + [breaking(calm)] + staking(calm, [:bi])
  expect good_days(lived(days + [big_day(on(calm, :bi), true)])) == [none, none, none, 5]
}

test "a big day that you went home from hasn't been played" {
  stake = on(calm, :bi)
  home = Day { ..big_day(stake, true), choice: none, passed_over: [stake] }
  days = staking(calm, [:bi]) + [home]
  expect who_asks(lived(days)) == [stake] and good_days(lived(days)) == [none, none]
  expect good_days(lived(days + [big_day(stake, true)])) == [none, 3]

  life = lived(days + [home])
  expect who_asks(life) == [] and never_answered(life, calm) == [stake]
}
