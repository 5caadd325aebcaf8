// The spec functions by which eulogy.stet's claims say what a eulogy has to tell. They're written
// apart from the code that tells it, so that one slip can't change both.
part of eulogy

// Every plan that ever rested on the vow is named: in the first paragraph if it stands at the end,
// and otherwise in the second.
spec fn names_every_plan(told: Passage, life: Life) -> Bool {
  every plan in life.plans {
    if plan.vow == told.vow {
      place = if relies(life.plans, plan.neighbor, plan.vow, plan.depth) { 0 } else { 1 }
      told.paragraphs.get(place) is some(paragraph) and paragraph.contains(hope_of(plan).name)
    }
  }
}

// Its lists have no other plans, and it only speaks of a loss if there was one.
spec fn lists_just(told: Passage, legacy: Legacy) -> Bool {
  ending = if not legacy.standing.is_empty() {
    "it was holding up {names(legacy.standing)}."
  } else if not legacy.lost.is_empty() {
    "nothing rested on it."
  } else {
    "just for you."
  }

  told.paragraphs.size == (if legacy.lost.is_empty() { 1 } else { 2 })
    and told.paragraphs[0].ends_with(ending)
    and (legacy.lost.is_empty()
      or told.paragraphs[1].starts_with("It had once held up {names(legacy.lost)}. "))
}

// A neighbor speaks just if their stake still stands, and then speaks of that stake.
spec fn has_due_tributes(told: Passage, life: Life, edition: Edition) -> Bool {
  are_all_due = every spoken in told.tributes {
    any plan in life.plans {
      is_standing_stake(plan, told.vow) and is_due_tribute(spoken, plan, life.days, edition)
    }
  }

  are_all_given = every plan in life.plans {
    if is_standing_stake(plan, told.vow) {
      any spoken in told.tributes { is_due_tribute(spoken, plan, life.days, edition) }
    }
  }

  are_all_due and are_all_given
}

spec fn is_standing_stake(plan: Plan, vow: Vow) -> Bool {
  plan.stands() and plan.vow == vow and plan.depth == :stake
}

// Each of the vow's big days has the sentence for what you did then, in order, and there's no
// other.
spec fn tells_big_days(told: [Text], days: [Day], vow: Vow) -> Bool {
  told.size == days.count(day => day.stake_played()?.vow == vow) and every index, day in days {
    if day.stake_played() is some(stake) and stake.vow == vow {
      place = days[..index].count(earlier => earlier.stake_played()?.vow == vow)
      told.get(place) == remembrance(stake, index, is_kept: day.keeps(vow))
    }
  }
}

// The seasons at home come just before the last line. If there were none, only prices can be there.
spec fn tells_seasons_at_home(closing: [Text], life: Life) -> Bool {
  if life.days.any(day => day.choice is none) {
    closing.size >= 2
      and closing[closing.size - 2]
        == "You stayed at home in {listed(seasons_at_home(life))}. We kept you a stool."
  } else {
    closing.size == 1 or (closing.size == 2 and closing[0].starts_with("We know what it cost you"))
  }
}

// Each day on which you went home has its date, in order, and there's no other.
spec fn dates_days_at_home(dates: [Text], days: [Day]) -> Bool {
  dates.size == days.count(day => day.choice is none) and every index, day in days {
    if day.choice is none {
      dates.get(days[..index].count(earlier => earlier.choice is none)) == calendar.date_of(index)
    }
  }
}
