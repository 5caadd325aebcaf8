// A plain model of the rules, kept by someone who only reads the page. It uses none of the game's
// own rules or marks, so that a slip in those can't be in both.
import ./rules/life { Depth }
import ./rules/neighbors { Neighbor }
import ./rules/vows { Deed, Vow }
import ./story/hopes { expected_name }

// A scene as the page words it, with the deed that each of its choices reads as.
pub data Sight { title: Text, dateline: Text, witnesses: List<Neighbor>, ways: List<Deed?> }

// As in "your second winter".
pub fn Sight.date(self) -> Text { @dateline.cut_text(" · ").0.lower_ascii() }

pub type Lantern = (Neighbor, Depth)

// What there is to remember of one vow. `kept_since_break` has the scenes in which it was kept
// since it was last broken, and `fallen` has every plan that a break has disturbed.
pub data Tally {
  vow: Vow,
  kept_since_break: List<Sight> = [],
  fallen: List<Lantern> = [],
  times_kept: Int = 0,
  broken_in: List<Sight> = [],
}

pub fn Tally.binds(self, sight: Sight) -> Bool {
  match @vow.when {
    :always => true
    :before_noon => sight.dateline.contains("morning")
    :after_dark => sight.dateline.contains("night")
    :in_the_rain => sight.dateline.contains("a wet ")
    :on_market_day => sight.dateline.contains("market day")
    :near_a_child => sight.witnesses.has(:bi)
  }
}

pub fn Tally.is_broken_by(self, way: Deed?, sight: Sight) -> Bool {
  @binds(sight) and way == @vow.deed
}

pub fn Tally.is_kept_by(self, way: Deed?, sight: Sight) -> Bool {
  @binds(sight) and way != @vow.deed and sight.ways.has(@vow.deed)
}

pub fn Tally.note(edit self, way: Deed?, sight: Sight) {
  if @is_broken_by(way, sight) {
    @fallen += @standing()
    @kept_since_break = []
    @broken_in.push(sight)
  } else if @is_kept_by(way, sight) {
    @kept_since_break.push(sight)
    @times_kept += 1
  }
}

pub fn Tally.seen_by(self, neighbor: Neighbor) -> List<Sight> {
  @kept_since_break.filter(sight => sight.witnesses.has(neighbor))
}

// The plans that rest on the vow, from left to right.
pub fn Tally.standing(self) -> List<Lantern> {
  var plans = List<Lantern>()
  for neighbor in Neighbor.all {
    seen = @seen_by(neighbor).size
    if seen >= 1 { plans.push((neighbor, :habit)) }
    if seen >= 2 { plans.push((neighbor, :stake)) }
  }

  plans
}

// The plans that were disturbed and haven't been made again, from left to right.
pub fn Tally.lost(self) -> List<Lantern> {
  possible = Neighbor.all.flat_map(neighbor => Depth.all.map(depth => (neighbor, depth)))
  possible.filter(plan => @fallen.has(plan) and not @standing().has(plan))
}

pub fn Tally.names(self, plans: [Lantern]) -> List<Text> {
  plans.map(((neighbor, depth)) => expected_name(@vow.deed, neighbor, depth))
}
