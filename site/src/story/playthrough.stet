// Where you are in the story, and the steps that move it on. Only the steps are saved, and the rest
// is worked out again from them, so a saved game can't hold a plan that the rules didn't make.
import json { Json }
import ../rules/asking { came_good }
import ../rules/life { Day, Life }
import ../rules/occasion { Occasion, Stake }
import ../rules/vows { Vow, Vows }
import ./calendar
import ./storyteller { is_big_day_of, may_be_offered }

// `asking` has the stakes that had doors, in the order of those doors.
pub type Stage =
  | wandering(List<Occasion>)
  | deciding(occasion: Occasion, asking: List<Stake>)
  | reflecting(Day)
  | mourned

// The steps before `start_asking` were saved before there were big days, and are replayed without
// them.
pub type Step = visit(Size) | choose(Size) | go_on | start_asking | go_home
pub Step is Json

pub type Playthrough {
  pub readonly life: Life,
  pub readonly stage: Stage,
  seed: Int,
  has_big_days: Bool = false,
}
  // You only ever did what a scene offered.
  claim every index, day in @life.days {
    match day.choice {
      some(choice) => day.occasion.scene.choices.has(choice)
      none => not calendar.is_flood_day(index)
    }
  }
  // Nobody gets through a conflict without breaking a vow, by going home or in any other way.
  claim every day in @life.days {
    if day.occasion.is_conflict(@life.vows) {
      any vow in @life.vows { day.breaks(vow) }
    }
  }
  // The news is of the latest day, and the eulogy comes only after the last.
  claim match @stage {
    :wandering(_) | :deciding(_, _) => @life.days.size < calendar.days_in_a_life
    :reflecting(day) => @life.days.last() == day and @life.days.size <= calendar.days_in_a_life
    :mourned => @life.days.size == calendar.days_in_a_life
  }
  // A big day is offered only for a stake that stands at that moment.
  claim match @stage {
    :wandering(doors) => every door in doors { may_be_offered(door, @life) }
    :deciding(occasion, _) => may_be_offered(occasion, @life)
    else => true
  }
  // The maker of a big day is among those who are asking, so going home from it passes them over.
  claim if @stage is :deciding(occasion, asking) and occasion.stake is some(stake) {
    asking.has(stake)
  }
  // A day only counts as a stake's big day if that's the scene that was played.
  claim every day in @life.days {
    if day.occasion.stake is some(stake) { is_big_day_of(day.occasion, stake) }
  }
  // A big day is played once in a life at most.
  claim every later in 0..@life.days.size {
    every earlier in 0..later {
      stake = @life.days[earlier].stake_played()
      stake is none or stake != @life.days[later].stake_played()
    }
  }

// If asking doesn't start among the steps, it starts after them.
pub fn Playthrough.new(take vows: Vows, seed: Int, steps: [Step] = []) -> Playthrough {
  claim result.life.vows == vows

  life = Life(vows)
  stage = next_stage(life, seed, has_big_days: false)
  var playthrough = Playthrough { life, stage, seed }
  for step in steps { playthrough.advance(step) }
  playthrough.advance(:start_asking)
  playthrough
}

// A step that makes no sense at this stage does nothing.
pub fn Playthrough.advance(edit self, step: Step) {
  claim @life.vows == old @life.vows

  // A door leads to the scene that it offered, and just the stakes that had doors are asking.
  claim if (old @stage, step) is (:wandering(doors), :visit(index)) and index < doors.size {
    @stage is :deciding(entered, asking)
      and entered == doors[index]
      and every stake: Stake { asking.has(stake) == doors.any(it => it.stake == stake) }
  }

  // The day that's lived is the scene that you were shown and the way that you took. A choice
  // passes over just the other stakes that were asking, and going home passes over them all. No
  // other step touches a plan.
  claim if (old @stage, step) is (:deciding(shown, asking), :choose(index))
      and index < shown.scene.choices.size {
    passed_over = asking.filter(stake => stake != shown.stake)
    lived = Day { occasion: shown, choice: shown.scene.choices[index], passed_over }
    @life.days == old @life.days + [lived] and @stage == :reflecting(lived)
  } else if (old @stage, step) is (:deciding(shown, asking), :go_home)
      and has_way_home(shown, old @life) {
    lived = Day { occasion: shown, choice: none, passed_over: asking }
    @life.days == old @life.days + [lived] and @stage == :reflecting(lived)
  } else {
    identical(@life, old @life)
  }

  // Going home never counts as keeping a vow, or as breaking one.
  claim if step == :go_home {
    every vow: Vow {
      @life.times_kept(vow) == (old @life).times_kept(vow)
        and @life.times_broken(vow) == (old @life).times_broken(vow)
    }
  }

  // Going home makes no plan, disturbs none, and makes none come good.
  claim if step == :go_home {
    @life.plans == old @life.plans
      and every plan in @life.plans { came_good(@life, plan) == came_good(old @life, plan) }
  }

  // Passing someone over disturbs no plan. Only doing the deed that it rested on does.
  claim every i, plan in old @life.plans {
    @life.plans[i] == plan or (@stage is :reflecting(day) and day.choice?.deed == plan.vow.deed)
  }

  // Nobody is stuck on a day's news, and the news of the sixteenth leads to the eulogy.
  claim if (old @stage, step) is (:reflecting(_), :go_on) {
    @stage is not :reflecting(_) and (@stage == :mourned) == (@life.days.size == 16)
  }

  // Nobody gets out of a scene without spending the season on it.
  claim if old @stage is :deciding(_, _) and @life.days.size == old @life.days.size {
    @stage == old @stage
  }

  match (copy @stage, step) {
    (:wandering(doors), :visit(index)) => {
      taken = doors.get(index) else return
      @stage = enter(taken, doors)
    }
    (:deciding(occasion, asking), :choose(_) | :go_home) => {
      day = day_of(step, occasion, asking, @life) else return
      @life.live_through(day)
      @stage = :reflecting(day)
    }
    (:reflecting(_), :go_on) => @stage = next_stage(@life, @seed, @has_big_days)
    (stage, :start_asking) if not @has_big_days => {
      @has_big_days = true
      if stage is :wandering(_) { @stage = next_stage(@life, @seed, has_big_days: true) }
    }
    else => return
  }
}

// The day that a step makes of a scene, or none if the scene has no such way. Everyone who was
// asking is passed over, unless it's their big day that's played.
fn day_of(step: Step, occasion: Occasion, asking: [Stake], life: Life) -> Day? {
  match step {
    :choose(index) => Day {
      occasion,
      choice: try occasion.scene.choices.get(index),
      passed_over: asking.filter(stake => stake != occasion.stake),
    }
    :go_home if has_way_home(occasion, life) => Day { occasion, choice: none, passed_over: asking }
    else => none
  }
}

// Whether you can go home from today's scene. In a conflict that would be a way that breaks no vow,
// so it would no longer be one.
pub fn has_way_home(occasion: Occasion, life: Life) -> Bool {
  // It's there in any of the first fifteen seasons, if some choice would break no vow.
  claim if life.days.size < 16 {
    result
      == (life.days.size < 15 and any choice in occasion.scene.choices {
        every vow in life.vows { not occasion.breaks(choice, vow) }
      })
  }

  not calendar.is_flood_day(life.days.size) and not occasion.is_conflict(life.vows)
}

fn next_stage(life: Life, seed: Int, has_big_days: Bool) -> Stage {
  if life.days.size >= calendar.days_in_a_life { return :mourned }

  doors = storyteller.todays_occasions(life, seed, has_big_days)
  if doors is [only] { enter(only, doors) } else { :wandering(doors) }
}

fn enter(taken: Occasion, doors: [Occasion]) -> Stage {
  :deciding(taken, doors.filter_map(door => door.stake))
}

// The position, among the life's days, of the day that's being told.
pub fn Playthrough.today(self) -> Size {
  if @stage is :reflecting(_) | :mourned { @life.days.size - 1 } else { @life.days.size }
}
