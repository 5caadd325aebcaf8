// Decides what can happen next in a life. The same life and seed always give the same answer.
import random { Rng }
import ../rules/asking { awaits_its_day, who_asks }
import ../rules/life { Life, next_depth }
import ../rules/neighbors { Neighbor }
import ../rules/occasion { Occasion, Scene, Stake }
import ../rules/seeking { hardest_conflict, stagings }
import ../rules/setting { Hour, Setting }
import ../rules/vows { Vow }
import ./big_days
import ./calendar
import ./flood
import ./library

// The dilemmas read better once you've met the neighbors, so the first days have none.
const days_to_settle_in = 3

// The occasions that you can choose among today. A conflict or the flood comes alone. Big days come
// after the usual doors and are drawn after them, so those are the same whoever is asking.
pub fn todays_occasions(life: Life, seed: Int, has_big_days: Bool) -> List<Occasion> {
  claim every occasion in result { may_be_offered(occasion, life) }

  today = life.days.size
  if calendar.is_flood_day(today) { return [worst_flood(life)] }

  var rng = random.stream(seed, today)
  var scenes = unplayed_scenes(life)
  rng.shuffle(edit scenes)
  if calendar.is_day_for_conflict(today) and seek_conflict(life, scenes, edit rng) is some(found) {
    return [found]
  }

  var doors = usual_doors(life, scenes, edit rng)
  if has_big_days {
    for stake in who_asks(life) { doors.push(big_day(stake, life, edit rng)) }
  }

  doors
}

// A big day is only for a stake that stands, and hasn't had one.
pub spec fn may_be_offered(occasion: Occasion, life: Life) -> Bool {
  if occasion.stake is some(stake) {
    awaits_its_day(life, stake) and is_big_day_of(occasion, stake)
  }
}

// It's the scene that was written for that stake, the maker is there, and the vow binds you.
pub spec fn is_big_day_of(occasion: Occasion, stake: Stake) -> Bool {
  occasion.scene == big_days.scene_for(stake)
    and occasion.setting.present.has(stake.neighbor)
    and stake.vow.when.holds_in(occasion.setting)
}

fn unplayed_scenes(life: Life) -> List<Scene> {
  scenes = if life.days.size < days_to_settle_in { library.temptations } else { library.scenes }
  scenes.filter(scene => life.days.all(day => day.occasion.scene.title != scene.title))
}

// The river rises when the most vows are in force, and on a wet night if that makes no difference.
fn worst_flood(life: Life) -> Occasion {
  claim result.stake is none

  candidates = stagings(flood.scene(life.vows), :quang)
  candidates.max_by(it => severity(it, life.vows)) else panic("the flood has no stagings")
}

fn severity(occasion: Occasion, vows: [Vow]) -> (Size, Bool, Int, Bool) {
  setting = occasion.setting
  in_force = vows.count(vow => occasion.tests(vow))
  (in_force, setting.is_raining, Int(setting.hour), not setting.is_market_day)
}

fn seek_conflict(life: Life, scenes: [Scene], edit rng: Rng) -> Occasion? {
  claim result?.stake is none

  onlooker = any_neighbor(edit rng)
  var candidates = scenes.flat_map(scene => stagings(scene, onlooker))
  rng.shuffle(edit candidates)
  hardest_conflict(life, candidates)
}

// A scene for each vow, each at a different door. The first is sure to test its vow. The others may
// fall outside their vows' circumstances, and leave you free.
fn usual_doors(life: Life, scenes: [Scene], edit rng: Rng) -> List<Occasion> {
  claim every door in result { door.stake is none }

  var vows: List<Vow> = copy life.vows
  rng.shuffle(edit vows)

  var found = List<Occasion>()
  for vow in vows {
    scene = scenes.first_where(scene => {
      is_only_about(scene, vow, life.vows) and found.all(it => it.scene.host() != scene.host())
    }) else continue

    setting = setting_for(scene, vow, life, edit rng, must_bind: found.is_empty())
    found.push(Occasion { scene, setting })
  }

  found.sorted_by(it => Int(it.scene.host()))
}

fn big_day(stake: Stake, life: Life, edit rng: Rng) -> Occasion {
  claim result.stake == stake and is_big_day_of(result, stake)

  scene = big_days.scene_for(stake)
  Occasion { scene, setting: setting_for(scene, stake.vow, life, edit rng, must_bind: true), stake }
}

fn setting_for(scene: Scene, vow: Vow, life: Life, edit rng: Rng, must_bind: Bool) -> Setting {
  var setting = any_setting(scene, edit rng)
  setting.include(onlooker_for(vow, life, scene, edit rng))
  if must_bind or rng.chance(0.7) { vow.when.bring_about(edit setting) }
  if setting.is_market_day { setting.include(any_neighbor(edit rng)) }
  setting
}

// A scene that involves two of your vows is saved for a conflict.
fn is_only_about(scene: Scene, vow: Vow, vows: [Vow]) -> Bool {
  vows.all(other => scene.choices.any(choice => choice.deed == other.deed) == (other == vow))
}

fn any_setting(scene: Scene, edit rng: Rng) -> Setting {
  hour = Hour.all[rng.below(Hour.all.size)]
  is_raining = rng.chance(0.2)
  is_market_day = rng.chance(0.2)
  Setting { hour, is_raining, is_market_day, present: scene.cast }
}

// Someone who has seen a vow kept once is the likeliest to come out and watch.
fn onlooker_for(vow: Vow, life: Life, scene: Scene, edit rng: Rng) -> Neighbor {
  others = Neighbor.all.filter(neighbor => not scene.cast.has(neighbor))
  curious = others.filter(neighbor => next_depth(life.plans, neighbor, vow) == :stake)
  likely = if not curious.is_empty() and rng.chance(0.7) { curious } else { others }
  likely[rng.below(likely.size)]
}

fn any_neighbor(edit rng: Rng) -> Neighbor { Neighbor.all[rng.below(Neighbor.all.size)] }
