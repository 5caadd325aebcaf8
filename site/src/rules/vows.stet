// A vow is built from a deed and a circumstance, as in "I never hurry in the rain".
import json { Json }
import ./setting { Setting }

pub table Deed | words: Str           | doing: Str {
  hurry        | "hurry"              | "hurrying"
  refuse_tea   | "refuse tea"         | "refusing tea"
  lie          | "tell a lie"         | "telling a lie"
  shout        | "raise my voice"     | "raising your voice"
  tell_secret  | "give away a secret" | "giving away a secret"
  be_late      | "turn up late"       | "turning up late"
}

pub table Circumstance | words: Str {
  always               | "at all"
  before_noon          | "before noon"
  after_dark           | "after dark"
  in_the_rain          | "in the rain"
  on_market_day        | "on market day"
  near_a_child         | "in front of a child"
}

pub data Vow { deed: Deed, when: Circumstance = :always }
pub Vow is Json

// No two vows are about the same deed, so a deed is enough to say which vow is meant.
pub type Vows = List<Vow>
  where it.size == 3 and it.all(vow => it.count(other => other.deed == vow.deed) == 1)

pub fn Circumstance.holds_in(self, setting: Setting) -> Bool {
  match self {
    :always => true
    :before_noon => setting.hour == :morning
    :after_dark => setting.hour == :night
    :in_the_rain => setting.is_raining
    :on_market_day => setting.is_market_day
    :near_a_child => setting.present.has(:bi)
  }
}

// Changes a setting so that this circumstance holds in it.
pub fn Circumstance.bring_about(self, edit setting: Setting) {
  claim @holds_in(setting)
  claim every neighbor in old setting.present { setting.present.has(neighbor) }

  match self {
    :always => return
    :before_noon => setting.hour = :morning
    :after_dark => setting.hour = :night
    :in_the_rain => setting.is_raining = true
    :on_market_day => setting.is_market_day = true
    :near_a_child => setting.include(:bi)
  }
}

// Whether two circumstances can hold at once. If they can't, their vows will never collide.
pub table can_meet(first: Circumstance, second: Circumstance) -> Bool {
  :before_noon | :after_dark  => false
  :after_dark  | :before_noon => false
  _            | _            => true
}

pub proof fn some_never_meet(first: Circumstance, second: Circumstance, setting: Setting) {
  claim if first.holds_in(setting) and second.holds_in(setting) { can_meet(first, second) }
}

// The vow as it's sworn: "I never raise my voice after dark".
pub fn Vow.sworn(self) -> Text { "I never {@words()}" }

pub fn Vow.words(self) -> Text {
  if @when == :always { @deed.words } else { "{@deed.words} {@when.words}" }
}
