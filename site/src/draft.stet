// The vows that are being chosen, before a life begins.
import random
import ./rules/setting { Setting }
import ./rules/vows { Circumstance, Deed, Vow, Vows }

pub var vows: Vows = [Vow { deed: :hurry }, Vow { deed: :refuse_tea }, Vow { deed: :lie }]

// The lane shows the weather and the hour that the vows are about.
pub live preview = setting_for(@vows)

fn setting_for(chosen: Vows) -> Setting {
  var setting = Setting { hour: :afternoon }
  for vow in chosen { vow.when.bring_about(edit setting) }
  setting
}

// If another vow already has this deed, the two trade deeds.
pub fn set_deed(position: Size, deed: Deed) {
  var changed: List<Vow> = copy @vows
  if changed.find_where(vow => vow.deed == deed) is some(other) {
    changed[other].deed = changed[position].deed
  }

  changed[position].deed = deed
  @vows = changed
}

pub fn set_circumstance(position: Size, when: Circumstance) { @vows[position].when = when }

pub fn shuffle() {
  var rng = random.new(Random.below(1_000_000_000))
  @vows = rng.sample(Deed.all, 3).map(deed => {
    when = Circumstance.all[rng.below(Circumstance.all.size)]
    Vow { deed, when }
  })
}
