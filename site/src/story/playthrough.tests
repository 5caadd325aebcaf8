import random
import ../rules/neighbors { Neighbor }
import ../rules/setting { Setting }
import ../rules/vows { Circumstance, Deed, can_meet }

const absolute: Vows = [Vow { deed: :hurry }, Vow { deed: :refuse_tea }, Vow { deed: :lie }]

const morning_and_night: Vows = [
  Vow { deed: :hurry, when: :before_noon },
  Vow { deed: :lie, when: :after_dark },
  absolute[1],
]

// Lives a whole life by choices made at random, and returns every stage of it. If it's
// homesick, it tries to go home from about a third of its scenes.
pub fn random_life(vows: Vows, seed: Int, is_homesick: Bool = false) -> List<Playthrough> {
  var rng = random.new(seed), playthrough = Playthrough(vows, seed), stages = List<Playthrough>()
  loop {
    stages.push(playthrough)
    step: Step = match playthrough.stage {
      :wandering(doors) => :visit(rng.below(doors.size))
      :deciding(_, _) if is_homesick and rng.chance(0.35) => :go_home
      :deciding(occasion, _) => :choose(rng.below(occasion.scene.choices.size))
      :reflecting(_) => :go_on
      :mourned => return stages
    }

    playthrough.advance(step)
  }
}

pub fn random_vows(seed: Int) -> Vows {
  var rng = random.new(seed)
  deeds = rng.sample(Deed.all, 3)
  deeds.map(deed => Vow { deed, when: Circumstance.all[rng.below(Circumstance.all.size)] })
}

test "any life lasts sixteen days, repeats no scene, and ends in the flood" (seed: u16) {
  stages = random_life(random_vows(seed), seed)
  titles = stages[stages.size - 1].life.days.map(day => day.occasion.scene.title)
  expect titles.size == 16 and Set.of(titles).size == 16 and titles.last() == "The flood"
}

test "a scene that you went home from only comes again if it's a big day" (seed: u16) {
  stages = random_life(random_vows(seed), seed, is_homesick: true)
  expect stages[stages.size - 1].life.days.size == 16
  for playthrough in stages {
    todays: List<Occasion> = match playthrough.stage {
      :wandering(doors) => doors
      :deciding(occasion, _) => [occasion]
      else => continue
    }

    for day in playthrough.life.days {
      if todays.any(it => it.scene.title == day.occasion.scene.title) {
        expect day.choice is none and day.occasion.stake is not none
      }
    }
  }
}

fn expect_each_collision(vows: Vows, seed: Int, is_homesick: Bool = false) {
  stages = random_life(vows, seed, is_homesick: is_homesick)
  occasions = stages[stages.size - 1].life.days.map(day => day.occasion)
  pairs = [(vows[0], vows[1]), (vows[0], vows[2]), (vows[1], vows[2])]
  for (first, second) in pairs {
    expected = if can_meet(first.when, second.when) { 1 } else { 0 }
    expect occasions.count(it => it.is_conflict([first, second])) == expected
  }

  expect occasions[15].is_conflict(vows) == pairs.all(pair => can_meet(pair.0.when, pair.1.when))
}

test "each pair of vows that can meet collides once, and then all three do" (seed: u16) {
  expect_each_collision(random_vows(seed), seed)
  expect_each_collision(random_vows(seed), seed, is_homesick: true)
}

test "the vows collide like that for all 4,320 sets of three" {
  whens = [each(0..6), each(0..6), each(0..6)]
  var seed = (whens[0] * 36 + whens[1] * 6 + whens[2]) * 20
  for first in 0..6 {
    for second in first + 1..6 {
      for third in second + 1..6 {
        deeds = [first, second, third]
        vows =
          List.filled_by(3, i => Vow { deed: Deed.all[deeds[i]], when: Circumstance.all[whens[i]] })
        expect_each_collision(vows, seed)
        seed += 1
      }
    }
  }
}

test "an ordinary day has a door where a vow is tested, and no conflict" (seed: u16) {
  vows = random_vows(seed)
  for playthrough in random_life(vows, seed) {
    :wandering(doors) = playthrough.stage else continue
    expect doors.any(door => door.stake is none and vows.any(vow => door.tests(vow)))
    expect not doors.any(door => door.is_conflict(vows))
    (usual, asked) =
      (doors.filter(it => it.stake is none), doors.filter(it => it.stake is not none))
    expect doors == usual + asked
    expect [usual, asked].all(kind => Set.of(kind.map(it => it.scene.host())).size == kind.size)
    expect doors.all(door => door.scene.cast.all(it => door.setting.present.has(it)))
  }
}

test "a step that's out of place or out of range changes nothing" {
  start = Playthrough(absolute, 1)
  expect Playthrough(absolute, 1, steps: [:go_on, :choose(0), :go_home, :visit(3)]) == start

  chosen = Playthrough(absolute, 1, steps: [:visit(0), :choose(1)])
  expect chosen.life.days.size == 1 and chosen.today() == 0
  expect Playthrough(absolute, 1, steps: [:visit(0), :choose(2), :choose(1), :choose(0)]) == chosen
  expect Playthrough(absolute, 1, steps: [:visit(0), :choose(1), :go_home]) == chosen
}

test "you can go home from any scene but a conflict or the flood, even a flood with a way out" {
  has_loophole = each(false, true)
  vows = if has_loophole { morning_and_night } else { absolute }
  stayed_out: List<Int> = if has_loophole { [5, 9, 15] } else { [5, 9, 12, 15] }
  var playthrough = Playthrough(vows, 1)
  for day in 0..16 {
    for step in [Step.visit(0), :go_home, :choose(0), :go_on] { playthrough.advance(step) }
    expect playthrough.life.days[day].went_home() == not stayed_out.has(day)
  }

  expect playthrough.stage == :mourned
}

test "a big day has its maker and an onlooker, tests its own vow alone, and has a way to keep it" (
  seed: u16,
) {
  vows = random_vows(seed)
  for playthrough in random_life(vows, seed) {
    :wandering(doors) = playthrough.stage else continue
    for door in doors {
      stake = door.stake else continue
      expect door.scene.host() == stake.neighbor and door.setting.present.size >= 2
      expect vows.filter(vow => door.tests(vow)) == [stake.vow]
      expect door.scene.choices.map(it => (door.keeps(it, stake.vow), it.price is not none))
        == [(true, true), (false, false)]
    }
  }
}

// The settings in which a stake on the first of these vows is offered, over many lives.
fn big_day_settings(vow: Vow, maker: Neighbor) -> List<Setting> {
  vows: Vows = [vow, Vow { deed: :shout }, Vow { deed: :be_late }]
  var settings = List<Setting>()
  for seed in 0..100 {
    for playthrough in random_life(vows, seed) {
      :wandering(doors) = playthrough.stage else continue
      settings += doors
        .filter(it => it.stake == Stake { neighbor: maker, vow })
        .map(it => it.setting)
    }
  }

  expect not settings.is_empty()
  settings
}

test "a big day is always in its vow's circumstance" {
  set_time_limit(120s)
  for maker in Neighbor.all {
    at_night = big_day_settings(Vow { deed: :hurry, when: :after_dark }, maker)
    expect at_night.all(setting => setting.hour == :night)
  }

  expect big_day_settings(Vow { deed: :lie, when: :near_a_child }, :duc)
    .all(setting => setting.present.has(:bi))
  expect big_day_settings(Vow { deed: :refuse_tea, when: :in_the_rain }, :mai)
    .all(setting => setting.is_raining)
}
