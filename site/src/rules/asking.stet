// Who comes to ask you to their stake's big day, and what becomes of them. It's all read from the
// days that have been lived, so none of it can change a plan.
import ./life { Day, Life, Plan, relies }
import ./neighbors { Neighbor }
import ./occasion { Stake }
import ./vows { Vow }

const times_of_asking = 2

// The position among the days of a stake's big day, if it has been played.
fn played_on(days: [Day], stake: Stake) -> Size? {
  days.find_where(day => day.stake_played() == stake)
}

// A break wipes the count, so a stake that's made anew starts with no passes.
fn passes(days: [Day], stake: Stake) -> Size {
  since = days.find_last_where(day => day.breaks(stake.vow)).map(broken => broken + 1) else 0
  days[since..].count(day => day.passed_over.has(stake))
}

// Whether a door for this stake, after these days, would be its last.
pub fn is_last_time(days: [Day], stake: Stake) -> Bool {
  passes(days, stake) == times_of_asking - 1
}

fn is_due(life: Life, plan: Plan) -> Bool {
  stake = plan.stake() else return false
  plan.stands()
    and played_on(life.days, stake) is none
    and passes(life.days, stake) < times_of_asking
}

// The oldest comes first, then by house from the left, and then in the order of the vows.
fn place_in_line(life: Life, plan: Plan) -> (Size, Int, Size) {
  (plan.made, Int(plan.neighbor), life.vows.find(plan.vow) else panic("this vow wasn't sworn"))
}

// Whether a stake stands right now, and has never had its big day.
pub spec fn awaits_its_day(life: Life, stake: Stake) -> Bool {
  relies(life.plans, stake.neighbor, stake.vow, :stake)
    and every day in life.days { day.stake_played() != stake }
}

// The stakes that get doors, if the coming season has any.
pub fn who_asks(life: Life) -> List<Stake> {
  claim every stake in result { awaits_its_day(life, stake) and passes(life.days, stake) < 2 }
  claim result.size <= 2 and (result.size < 2 or result[0].neighbor != result[1].neighbor)

  // Nobody who is due goes without a door while there's one to spare.
  claim every stake: Stake {
    if awaits_its_day(life, stake) and passes(life.days, stake) < 2 {
      result.size == 2 or (result.size == 1 and result[0].neighbor == stake.neighbor)
    }
  }

  due = life.plans.filter(plan => is_due(life, plan))
  first = due.min_by(plan => place_in_line(life, plan)) else return []
  others = due.filter(plan => plan.neighbor != first.neighbor)
  second = others.min_by(plan => place_in_line(life, plan)) else return [stake_of(first)]
  [stake_of(first), stake_of(second)]
}

fn stake_of(plan: Plan) -> Stake { plan.stake() else panic("a habit is never due") }

// The day on which this try at a stake came good, if it did. It may have been disturbed since.
pub fn came_good(life: Life, plan: Plan) -> Size? {
  // Nothing comes good by someone else's big day, by one on which you broke the vow or went home,
  // or by one that was played for another try.
  claim if result is some(index) {
    day = life.days[index]
    plan.depth == :stake
      and day.occasion.stake == Stake { neighbor: plan.neighbor, vow: plan.vow }
      and day.choice is not none
      and day.keeps(plan.vow)
      and plan.made < index
      and (plan.disturbed is none or index <= (plan.disturbed else 0))
  }

  // If you did keep it then, that's never forgotten.
  claim if plan.stake() is some(stake) and played_on(life.days, stake) is some(index) {
    was_standing =
      plan.made < index and (plan.disturbed is none or index <= (plan.disturbed else 0))
    if was_standing and life.days[index].keeps(plan.vow) { result == index }
  }

  day = try played_on(life.days, try plan.stake())
  if plan.stood_on(day) and life.days[day].keeps(plan.vow) { day } else { none }
}

// The stakes that were passed over for the last time on this day.
pub fn stopped_asking_on(life: Life, day: Size) -> List<Stake> {
  life.days[day].passed_over.filter(stake => is_last_time(life.days[..day], stake))
}

// The stakes on a vow whose makers stopped asking, and whose big days were never played.
pub fn never_answered(life: Life, vow: Vow) -> List<Stake> {
  // You aren't reproached for a big day that you played, or for one that you never passed over.
  claim every stake in result {
    stake.vow == vow
      and (every day in life.days { day.stake_played() != stake })
      and any day in life.days { day.passed_over.has(stake) }
  }

  Neighbor.all.map(neighbor => Stake { neighbor, vow }).filter(stake => {
    played_on(life.days, stake) is none
      and any day in 0..life.days.size { stopped_asking_on(life, day).has(stake) }
  })
}
