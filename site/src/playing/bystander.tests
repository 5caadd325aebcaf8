// A plain model of the rules, kept by someone who only reads the page. It uses none of the game's
// own rules or marks, so that a slip in those can't be in both.
import ../rules/life { Depth }
import ../rules/neighbors { Neighbor }
import ../rules/vows { Deed, Vow }
import ../story/hopes { expected_name }

// A scene as the page words it, with the deed that each of its choices reads as. `day` counts the
// seasons before it.
pub data Sight {
  day: Int,
  title: Text,
  dateline: Text,
  witnesses: List<Neighbor>,
  ways: List<Deed?>,
}

// As in "your second winter".
pub fn Sight.date(self) -> Text { @dateline.cut_text(" · ").0.lower_ascii() }

pub type Lantern = (Neighbor, Depth)

pub data Attended { maker: Neighbor, sight: Sight, was_kept: Bool }

// What there is to remember of one vow. `kept_since_break` has the scenes in which it was kept
// since it was last broken, and `fallen` has every plan that a break has disturbed. `passed` names
// a neighbor for each time that their present stake was passed over.
pub data Tally {
  vow: Vow,
  kept_since_break: List<Sight> = [],
  fallen: List<Lantern> = [],
  times_kept: Int = 0,
  broken_in: List<Sight> = [],
  passed: List<Neighbor> = [],
  stopped_asking: List<Neighbor> = [],
  big_days: List<Attended> = [],
}

pub fn Tally.binds(self, sight: Sight) -> Bool {
  match @vow.when {
    :always => true
    :before_noon => sight.dateline.contains("morning")
    :after_dark => sight.dateline.contains("night")
    :in_the_rain => sight.dateline.contains("a wet ")
    :on_market_day => sight.dateline.contains("market day")
    :near_a_child => sight.witnesses.has(:bi)
  }
}

pub fn Tally.is_broken_by(self, way: Deed?, sight: Sight) -> Bool {
  @binds(sight) and way == @vow.deed
}

pub fn Tally.is_kept_by(self, way: Deed?, sight: Sight) -> Bool {
  @binds(sight) and way != @vow.deed and sight.ways.has(@vow.deed)
}

pub fn Tally.note(edit self, way: Deed?, sight: Sight) {
  if @is_broken_by(way, sight) {
    @fallen += @standing()
    @kept_since_break = []
    @passed = []
    @broken_in.push(sight)
  } else if @is_kept_by(way, sight) {
    @kept_since_break.push(sight)
    @times_kept += 1
  }
}

pub fn Tally.seen_by(self, neighbor: Neighbor) -> List<Sight> {
  @kept_since_break.filter(sight => sight.witnesses.has(neighbor))
}

// The plans that rest on the vow, from left to right.
pub fn Tally.standing(self) -> List<Lantern> {
  var plans = List<Lantern>()
  for neighbor in Neighbor.all {
    seen = @seen_by(neighbor).size
    if seen >= 1 { plans.push((neighbor, :habit)) }
    if seen >= 2 { plans.push((neighbor, :stake)) }
  }

  plans
}

// The plans that were disturbed and haven't been made again, from left to right.
pub fn Tally.lost(self) -> List<Lantern> {
  possible = Neighbor.all.flat_map(neighbor => Depth.all.map(depth => (neighbor, depth)))
  possible.filter(plan => @fallen.has(plan) and not @standing().has(plan))
}

pub fn Tally.names(self, plans: [Lantern]) -> List<Text> {
  plans.map(((neighbor, depth)) => expected_name(@vow.deed, neighbor, depth))
}

pub fn Tally.times_passed(self, maker: Neighbor) -> Int { @passed.count(it => it == maker) }

pub fn Tally.pass_over(edit self, maker: Neighbor) {
  @passed.push(maker)
  if @times_passed(maker) == 2 { @stopped_asking.push(maker) }
}

pub fn Tally.went_to(self, maker: Neighbor) -> Bool { @big_days.any(it => it.maker == maker) }

// The scene in which a standing plan came good.
pub fn Tally.good_in(self, plan: Lantern) -> Sight? {
  attended = try @big_days.first_where(it => (it.maker, Depth.stake) == plan)
  if @kept_since_break.has(attended.sight) { attended.sight } else { none }
}

// The names of the standing plans, with a mark after each that has come good.
pub fn Tally.marked_names(self, mark: Str) -> List<Text> {
  @standing().map(plan => @names([plan])[0] + if @good_in(plan) is none { "" } else { mark })
}

// A vow's position, and the neighbor who's asking about their stake on it.
pub type Asker = (Int, Neighbor)

pub fn askers(tallies: [Tally]) -> List<Asker> {
  var found = List<Asker>()
  for day in 0..16 {
    for maker in Neighbor.all {
      for position, tally in tallies {
        if tally.seen_by(maker).get(1)?.day != day { continue }
        if tally.went_to(maker) or tally.times_passed(maker) == 2 { continue }
        if found.size < 2 and found.all(it => it.1 != maker) { found.push((position, maker)) }
      }
    }
  }

  found
}

// As in "her first business".
pub fn Tally.subject(self, maker: Neighbor) -> Text {
  name = @names([(maker, :stake)])[0]
  "{if maker is :quang | :duc { "his" } else { "her" }}{name["{maker.called}'s".size..]}"
}
