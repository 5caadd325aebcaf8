// A life on the lane: what you did each day, and the plans that the neighbors built on it.
import ./neighbors { Neighbor }
import ./occasion { Choice, Occasion, Stake }
import ./vows { Vow, Vows }

// What you did on one occasion. The story has one such day in each season. `choice` is none if you
// went home. `passed_over` has the stakes that had doors, and whose big days you didn't play.
pub data Day { occasion: Occasion, choice: Choice?, passed_over: List<Stake> = [] }

pub fn Day.went_home(self) -> Bool { @choice is none }

pub fn Day.breaks(self, vow: Vow) -> Bool {
  @choice is some(choice) and @occasion.breaks(choice, vow)
}

pub fn Day.keeps(self, vow: Vow) -> Bool {
  @choice is some(choice) and @occasion.keeps(choice, vow)
}

// The stake whose big day was played on this day. One that you went home from wasn't.
pub fn Day.stake_played(self) -> Stake? {
  claim every stake: Stake {
    (result == stake) == (@occasion.stake == stake and @choice is not none)
  }

  if @went_home() { none } else { @occasion.stake }
}

// Whether this neighbor saw this vow kept.
pub fn Day.shows(self, neighbor: Neighbor, vow: Vow) -> Bool {
  // Nobody is won over by a day that they missed, or on which you went home or did the very thing,
  // or on which the vow didn't bind you or couldn't have been broken.
  claim result
    == (@occasion.setting.present.has(neighbor)
      and @choice is not none
      and @choice?.deed != vow.deed
      and vow.when.holds_in(@occasion.setting)
      and @occasion.scene.choices.any(other => other.deed == vow.deed))

  @occasion.setting.present.has(neighbor) and @keeps(vow)
}

// A neighbor who has seen a vow kept makes a habit of steering around it. One who sees it kept
// again stakes something on it.
pub type Depth = habit | stake

// `made` and `disturbed` are positions in the life's days.
pub data Plan { neighbor: Neighbor, vow: Vow, depth: Depth, made: Size, disturbed: Size? = none }

pub fn Plan.stands(self) -> Bool { @disturbed is none }

// The stake that this plan is a try at. It's none for a habit.
pub fn Plan.stake(self) -> Stake? {
  if @depth == :stake { Stake { neighbor: @neighbor, vow: @vow } } else { none }
}

// Whether the plan was standing when this day began.
pub fn Plan.stood_on(self, day: Size) -> Bool { @made < day <= (@disturbed else day) }

// A disturbed plan can be made again. This tells whether two plans are tries at the same thing.
pub fn Plan.is_like(self, other: Plan) -> Bool {
  @neighbor == other.neighbor and @vow == other.vow and @depth == other.depth
}

// In the order that their lanterns hang, from left to right.
pub fn by_house(plans: [Plan]) -> List<Plan> {
  claim is_permutation(result, plans)
  claim every i in 1..result.size { Int(result[i - 1].neighbor) <= Int(result[i].neighbor) }

  plans.sorted_by(plan => (Int(plan.neighbor), Int(plan.depth)))
}

pub type Life {
  pub readonly vows: Vows,
  pub readonly days: List<Day> = [],
  pub readonly plans: List<Plan> = [],
}
  // A neighbor relies on a vow only after seeing it kept.
  claim every plan in @plans {
    plan.made < @days.size and @days[plan.made].shows(plan.neighbor, plan.vow)
  }
  // Nobody's plan is disturbed except by a later day that broke the very vow it rested on.
  claim every plan in @plans {
    if plan.disturbed is some(day) { plan.made < day < @days.size and @days[day].breaks(plan.vow) }
  }
  // No plan outlasts the breaking of its vow.
  claim every plan in @plans {
    every day in plan.made..(plan.disturbed else @days.size) { not @days[day].breaks(plan.vow) }
  }
  // Nobody relies on a vow that you never swore.
  claim every plan in @plans { @vows.has(plan.vow) }
  // One sighting since the last break makes a habit, and a second makes a stake.
  claim every vow in @vows {
    every neighbor: Neighbor {
      has_earned_plans(@plans, neighbor, vow, sightings(@days, neighbor, vow))
    }
  }
  // Nobody is led to stake anything on a single day, or on what they saw before a break.
  claim every plan in @plans {
    if plan.depth == :stake { was_seen_before(@days, plan) }
  }
  // Nobody holds the same plan twice. It's only made again after it has been disturbed.
  claim are_never_doubled(@plans)

// How many times a neighbor has seen a vow kept since it was last broken.
spec fn sightings(days: [Day], neighbor: Neighbor, vow: Vow) -> Int {
  claim result >= 0

  last = days.last() else return 0
  if last.breaks(vow) { return 0 }
  sightings(days[..days.size - 1], neighbor, vow) + if last.shows(neighbor, vow) { 1 } else { 0 }
}

// Whether a plan's maker had already seen its vow kept, with no break since, when they made it.
spec fn was_seen_before(days: [Day], plan: Plan) -> Bool {
  any earlier in 0..plan.made {
    days[earlier].shows(plan.neighbor, plan.vow)
      and every day in earlier..plan.made { not days[day].breaks(plan.vow) }
  }
}

// Whether a neighbor has some try at this plan that still stands.
pub spec fn relies(plans: [Plan], neighbor: Neighbor, vow: Vow, depth: Depth) -> Bool {
  any plan in plans {
    plan.disturbed is none and plan.neighbor == neighbor and plan.vow == vow and plan.depth == depth
  }
}

spec fn has_earned_plans(plans: [Plan], neighbor: Neighbor, vow: Vow, seen: Int) -> Bool {
  relies(plans, neighbor, vow, :habit) == (seen >= 1)
    and relies(plans, neighbor, vow, :stake) == (seen >= 2)
}

spec fn are_never_doubled(plans: [Plan]) -> Bool {
  every later in 0..plans.size {
    every earlier in 0..later {
      (first, second) = (plans[earlier], plans[later])
      if (first.neighbor, first.vow, first.depth) == (second.neighbor, second.vow, second.depth) {
        first.disturbed is some(day) and day < second.made
      }
    }
  }
}

pub fn Life.new(take vows: Vows) -> Life {
  claim result.vows == vows and result.days.is_empty() and result.plans.is_empty()

  Life { vows }
}

// The plans that rest on a vow right now.
pub fn Life.resting_on(self, vow: Vow) -> List<Plan> {
  @plans.filter(plan => plan.stands() and plan.vow == vow)
}

// The plans that a choice would disturb, if you made it now.
pub fn Life.at_risk(self, occasion: Occasion, choice: Choice) -> List<Plan> {
  // A warning neither invents a plan nor counts one twice.
  claim every plan in result { @plans.has(plan) }
  claim result.size
    == @plans.count(plan => plan.disturbed is none and occasion.breaks(choice, plan.vow))

  @plans.filter(plan => plan.stands() and occasion.breaks(choice, plan.vow))
}

// Each plan that has ever rested on a vow, by its latest try.
pub fn Life.latest_plans(self, vow: Vow) -> List<Plan> {
  @plans.filter(plan => {
    plan.vow == vow and not @plans.any(other => other.is_like(plan) and other.made > plan.made)
  })
}

pub fn Life.times_kept(self, vow: Vow) -> Size { @days.count(day => day.keeps(vow)) }

pub fn Life.times_broken(self, vow: Vow) -> Size { @days.count(day => day.breaks(vow)) }

pub fn Life.made_on(self, day: Size) -> List<Plan> { @plans.filter(plan => plan.made == day) }

pub fn Life.disturbed_on(self, day: Size) -> List<Plan> {
  @plans.filter(plan => plan.disturbed == day)
}

pub fn Life.live_through(edit self, day: Day) {
  spec today = old @days.size
  claim @vows == old @vows and @days == old @days + [day]

  // Breaking a vow disturbs exactly the plans that rest on it at that moment.
  claim @plans.size >= old @plans.size
  claim every i, plan in old @plans {
    is_hit = plan.stands() and day.breaks(plan.vow)
    @plans[i] == if is_hit { Plan { ..plan, disturbed: today } } else { plan }
  }

  claim every i in old @plans.size..@plans.size { @plans[i].made == today and @plans[i].stands() }

  // Going home makes no plan, and disturbs none.
  claim if day.choice is none { @plans == old @plans }

  // The warning that you're given beforehand names just the plans that are then disturbed.
  claim every i, plan in old @plans {
    was_warned = day.choice is some(choice) and (old self).at_risk(day.occasion, choice).has(plan)
    was_warned == (@plans[i].disturbed == today)
  }

  index = @days.size
  var plans = @plans.map(plan => plan.after(day, index))
  for done, vow in @vows {
    invariant are_never_doubled(plans)
    invariant are_explained(plans, @days, day)
    invariant are_earned_so_far(plans, self, day, done, 0)

    for seen, neighbor in Neighbor.all {
      invariant are_never_doubled(plans)
      invariant are_explained(plans, @days, day)
      invariant are_earned_so_far(plans, self, day, done, seen)

      if not day.shows(neighbor, vow) { continue }
      depth = next_depth(plans, neighbor, vow) else continue

      // A stake follows a habit from an earlier day, whose sighting is the first of the two.
      prove if depth == :stake { relies(@plans, neighbor, vow, :habit) }
      prove if depth == :stake {
        was_seen_before(@days, Plan { neighbor, vow, depth, made: index })
      }

      plans.push(Plan { neighbor, vow, depth, made: index })
    }
  }

  @plans = plans
  @days.push(day)
}

// Each stake follows an earlier sighting, and each plan that fell today had its vow broken.
spec fn are_explained(plans: [Plan], days: [Day], today: Day) -> Bool {
  every plan in plans {
    (plan.depth == :habit or was_seen_before(days, plan))
      and (plan.disturbed != days.size or today.breaks(plan.vow))
  }
}

// Partway through a day, any break has been dealt with. So have the first `done` vows, and the
// first `seen` neighbors for the vow after those.
spec fn are_earned_so_far(plans: [Plan], before: Life, day: Day, done: Int, seen: Int) -> Bool {
  every i, vow in before.vows {
    every neighbor: Neighbor {
      is_counted = i < done or (i == done and Int(neighbor) < seen)
      earlier = if day.breaks(vow) { 0 } else { sightings(before.days, neighbor, vow) }
      today = if is_counted and day.shows(neighbor, vow) { 1 } else { 0 }
      has_earned_plans(plans, neighbor, vow, earlier + today)
    }
  }
}

fn Plan.after(self, day: Day, today: Size) -> Plan {
  if @stands() and day.breaks(@vow) { Plan { ..self, disturbed: today } } else { self }
}

// What a neighbor would build next on a vow. It's none if they already depend on it fully.
pub fn next_depth(plans: [Plan], neighbor: Neighbor, vow: Vow) -> Depth? {
  if not has_standing(plans, neighbor, vow, :habit) { return :habit }
  if not has_standing(plans, neighbor, vow, :stake) { return :stake }
  none
}

fn has_standing(plans: [Plan], neighbor: Neighbor, vow: Vow, depth: Depth) -> Bool {
  plans.any(plan => {
    plan.stands() and plan.neighbor == neighbor and plan.vow == vow and plan.depth == depth
  })
}
