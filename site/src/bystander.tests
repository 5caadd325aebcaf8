// A plain model of the rules, kept by someone who only reads the page. It uses none of the game's
// own rules or marks, so that a slip in those can't be in both.
import ./rules/life { Depth }
import ./rules/neighbors { Neighbor }
import ./rules/vows { Deed, Vow }
import ./story/hopes { expected_name }

// A scene as the page words it, with the deed that each of its choices reads as.
pub data Sight { dateline: Text, witnesses: List<Neighbor>, ways: List<Deed?> }

pub type Lantern = (Neighbor, Depth)

// What there is to remember of one vow. `sightings` has a name for each time that its owner saw the
// vow kept since it was last broken, and `fallen` has every plan that a break has disturbed.
pub data Tally {
  vow: Vow,
  sightings: List<Neighbor> = [],
  fallen: List<Lantern> = [],
  times_kept: Int = 0,
  times_broken: Int = 0,
}

pub fn Tally.binds(self, sight: Sight) -> Bool {
  match @vow.when {
    :always => true
    :before_noon => sight.dateline.contains("morning")
    :after_dark => sight.dateline.contains("night")
    :in_the_rain => sight.dateline.contains("a wet ")
    :on_market_day => sight.dateline.contains("market day")
    :near_a_child => sight.witnesses.has(:bi)
  }
}

pub fn Tally.is_broken_by(self, way: Deed?, sight: Sight) -> Bool {
  @binds(sight) and way == @vow.deed
}

pub fn Tally.is_kept_by(self, way: Deed?, sight: Sight) -> Bool {
  @binds(sight) and way != @vow.deed and sight.ways.has(@vow.deed)
}

pub fn Tally.note(edit self, way: Deed?, sight: Sight) {
  if @is_broken_by(way, sight) {
    @fallen += @standing()
    @sightings = []
    @times_broken += 1
  } else if @is_kept_by(way, sight) {
    @sightings += sight.witnesses
    @times_kept += 1
  }
}

// The plans that rest on the vow, from left to right.
pub fn Tally.standing(self) -> List<Lantern> {
  var plans = List<Lantern>()
  for neighbor in Neighbor.all {
    seen = @sightings.count(it => it == neighbor)
    if seen >= 1 { plans.push((neighbor, :habit)) }
    if seen >= 2 { plans.push((neighbor, :stake)) }
  }

  plans
}

// The plans that were disturbed and haven't been made again, from left to right.
pub fn Tally.lost(self) -> List<Lantern> {
  possible = Neighbor.all.flat_map(neighbor => Depth.all.map(depth => (neighbor, depth)))
  possible.filter(plan => @fallen.has(plan) and not @standing().has(plan))
}

pub fn Tally.names(self, plans: [Lantern]) -> List<Text> {
  plans.map(((neighbor, depth)) => expected_name(@vow.deed, neighbor, depth))
}
