// No change may rewrite a saved life's past. A life is replayed from its steps, so these tests pin
// what many saved lives come to. If one fails, mend the change and not the fingerprint.
import codec
import random
import sha256
import ./editions { Edition }
import ./eulogy { eulogy_for }
import ./playthrough { Playthrough, Step, random_vows }

// The steps of sixteen seasons, picked without looking at the story. Where the door or the way
// that's picked isn't there, that step does nothing, and the next takes the first.
fn blind_steps(seed: Int, doors: Size, usual_way: Size = 0) -> List<Step> {
  var rng = random.new(seed), steps = List<Step>()
  for _ in 0..16 {
    way = if rng.chance(0.7) { usual_way } else { rng.below(3) }
    steps += [:visit(rng.below(doors)), :visit(0), :choose(way), :choose(0), :go_on]
  }

  steps
}

// Each season's scene, setting and choice, and then the eulogy.
fn past_of(playthrough: Playthrough, edition: Edition) -> Text {
  seasons = playthrough.life.days.map(day => {
    setting = day.occasion.setting
    weather = "{setting.hour.name} {setting.is_raining} {setting.is_market_day}"
    present = setting.present.map(neighbor => Text(neighbor.name)).join(" ")
    "{day.occasion.scene.title}, {weather}, {present}: {day.choice?.label else "went home"}"
  })

  "{seasons.join("\n")}\n{eulogy_for("Thu", playthrough.life, edition).written_out()}"
}

fn fingerprint(lives: [Playthrough], edition: Edition = :first) -> Text {
  codec.hex(sha256.sha256(lives.map(it => past_of(it, edition)).join("\n")))
}

test "lives that were saved before there were big days keep their seasons and their eulogies" {
  set_time_limit(120s)
  lives = List.filled_by(300, seed => {
    Playthrough(random_vows(seed), seed, steps: blind_steps(seed, 3))
  })

  expect lives.all(it => it.stage == :mourned)
  expect fingerprint(lives) == "81febd1d088a063f7dad3f4948a7ca19c0681571ffa325afde664a56f8ee7607"
}

test "so do lives with big days, and those in which the asking started partway" {
  set_time_limit(120s)
  lives = List.filled_by(2000, seed => {
    var steps = blind_steps(seed, 5, usual_way: seed / 2 % 2)
    steps.insert(if seed % 2 == 0 { 0 } else { seed % 80 }, :start_asking)
    Playthrough(random_vows(seed), seed, steps: steps)
  })

  played = lives.flat_map(it => it.life.days.filter(day => day.occasion.stake is not none))
  expect Set.of(played.map(day => day.choice?.label)).size == 72
  expect fingerprint(lives) == "7fa94bfa0b5c089ad116ed6c9b5763098701e060a1713307cec8ce476c431fcb"
  expect fingerprint(lives, edition: :second)
    == "1c2cd8cd6d19921ac5481d7829df4088b9f7c5a2ebf843b0fd82c852a1be4585"
}

test "so do lives that went home" {
  set_time_limit(120s)
  lives = List.filled_by(500, seed => {
    var steps = blind_steps(seed, 5), rng = random.new(seed + 1)
    for season in reverse 0..16 {
      if rng.chance(0.3) { steps.insert(season * 5 + 2, :go_home) }
    }

    Playthrough(random_vows(seed), seed, steps: [Step.start_asking] + steps)
  })

  expect lives.all(it => it.stage == :mourned)
  expect lives.any(
    it => it.life.days.any(day => day.went_home() and day.occasion.stake is not none)
  )
  expect fingerprint(lives) == "f199738eca2443b86cef0d9be84c817e189159725d0dc00872bc45dd2a0d218a"
}

test "wherever an old life was left, it keeps those seasons however it goes on" (
  seed: u16,
  left_at: u8,
) {
  (vows, saved) = (random_vows(seed), blind_steps(seed, 3)[..left_at % 81])
  lived = Playthrough(vows, seed, steps: saved).life.days
  expect lived.all(day => day.passed_over.is_empty() and day.occasion.stake is none)

  // Going on in one sitting is the same as reloading at the end.
  var resumed = Playthrough(vows, seed, steps: saved)
  for step in blind_steps(Int(seed) + 1, 5) { resumed.advance(step) }
  expect resumed.life.days[..lived.size] == lived
  expect resumed
    == Playthrough(vows, seed, steps: saved + [:start_asking] + blind_steps(Int(seed) + 1, 5))
}

// Late in a life that has used up two vows' scenes, there can be just one usual door.
test "a lone door is still walked into in an old life, but is a choice once somebody asks" {
  seed = 363
  vows = random_vows(seed)
  var steps = List<Step>()
  for _ in 0..14 {
    if Playthrough(vows, seed, steps: steps).stage is :wandering(doors) {
      wanted = [vows[0], vows[2]].filter_map(vow => {
        doors.find_where(
          it => it.stake is none and it.scene.choices.any(way => way.deed == vow.deed)
        )
      })

      steps.push(:visit(wanted.first() else 0))
    }

    steps += [:choose(0), :go_on]
  }

  :deciding(lone, []) = Playthrough(vows, seed, steps: steps).stage else panic("it has doors")
  steps.insert(steps.size - 1, :start_asking)
  :wandering(doors) = Playthrough(vows, seed, steps: steps).stage else panic("it has no doors")
  expect doors[0] == lone and doors[1..].all(door => door.stake is not none)
}
