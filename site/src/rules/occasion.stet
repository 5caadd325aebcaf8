// What it means for an action to break a vow or keep it, and for a scene to be a conflict.
import ./neighbors { Neighbor }
import ./setting { Setting }
import ./vows { Deed, Vow, Vows }

// Something you can do in a scene. `price` names what it makes you give up, for the eulogy.
pub data Choice { label: Text, deed: Deed? = none, outcome: Text = "", price: Text? = none }

// A scene as it's written, with no hour or weather. It happens at the door of the first of its
// cast.
pub data Scene { title: Text, cast: List<Neighbor>, text: Text = "", choices: List<Choice> }
  where cast.size >= 1 and choices.size >= 2

// What a neighbor stakes on a vow. It's the same stake however often it's made anew.
pub data Stake { neighbor: Neighbor, vow: Vow }

// A scene as it happens. If it's a big day, `stake` says whose.
pub data Occasion { scene: Scene, setting: Setting, stake: Stake? = none }

pub fn Scene.host(self) -> Neighbor { @cast[0] }

pub fn Occasion.breaks(self, choice: Choice, vow: Vow) -> Bool {
  choice.deed == vow.deed and vow.when.holds_in(@setting)
}

// Whether there's a way to break this vow here.
pub fn Occasion.tests(self, vow: Vow) -> Bool { @scene.choices.any(choice => @breaks(choice, vow)) }

// A vow is only kept where it could have been broken. Nobody is impressed that you didn't hurry
// when there was nowhere to go.
pub fn Occasion.keeps(self, choice: Choice, vow: Vow) -> Bool {
  @tests(vow) and not @breaks(choice, vow)
}

// Outside its circumstance, a vow can be neither kept nor broken. Within it, a choice that could
// have broken the vow does one or the other.
pub proof fn binds_only_in_its_circumstance(occasion: Occasion, choice: Choice, vow: Vow) {
  (breaks, keeps) = (occasion.breaks(choice, vow), occasion.keeps(choice, vow))
  claim if not vow.when.holds_in(occasion.setting) { not breaks and not keeps }
  claim if vow.when.holds_in(occasion.setting) {
    is_possible = occasion.scene.choices.any(other => other.deed == vow.deed)
    breaks == (choice.deed == vow.deed) and keeps == (is_possible and not breaks)
  }
}

// A warning and a day's news each name one broken vow, so a second would go untold.
pub proof fn breaks_one_at_most(occasion: Occasion, choice: Choice, vows: Vows) {
  claim every vow in vows {
    if occasion.breaks(choice, vow) { occasion.vow_broken_by(choice, vows) == vow }
  }
}

pub fn Occasion.vow_broken_by(self, choice: Choice, vows: [Vow]) -> Vow? {
  claim match result {
    some(vow) => vows.has(vow) and @breaks(choice, vow)
    none => every vow in vows { not @breaks(choice, vow) }
  }

  vows.first_where(vow => @breaks(choice, vow))
}

pub fn Occasion.is_conflict(self, vows: [Vow]) -> Bool {
  claim result == every choice in @scene.choices {
    any vow in vows { @breaks(choice, vow) }
  }

  // Nobody is told that there's no way out when they could do something they never swore off, or
  // something they only swore off at other times.
  claim every choice in @scene.choices {
    if vows.all(vow => choice.deed != vow.deed or not vow.when.holds_in(@setting)) { not result }
  }

  @scene.choices.all(choice => @vow_broken_by(choice, vows) is not none)
}
