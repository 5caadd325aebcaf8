// The story's search for an occasion on which the vows pull against each other.
import ./life { Life }
import ./neighbors { Neighbor }
import ./occasion { Occasion, Scene }
import ./setting { Hour, Setting }

// Finds the hardest conflict among the candidates, which is the one whose gentlest way out would
// disturb the most plans.
pub fn hardest_conflict(life: Life, candidates: [Occasion]) -> Occasion? {
  claim match result {
    some(found) => candidates.has(found) and found.is_conflict(life.vows)
    none => every candidate in candidates { not candidate.is_conflict(life.vows) }
  }

  claim if result is some(found) {
    every other in candidates {
      if other.is_conflict(life.vows) { least_harm(life, other) <= least_harm(life, found) }
    }
  }

  candidates.filter(it => it.is_conflict(life.vows)).max_by(it => least_harm(life, it))
}

fn least_harm(life: Life, occasion: Occasion) -> Size {
  spec choices = occasion.scene.choices
  claim every choice in choices { result <= life.at_risk(occasion, choice).size }
  claim any choice in choices { result == life.at_risk(occasion, choice).size }

  harms = occasion.scene.choices.map(choice => life.at_risk(occasion, choice).size)
  harms.min() else panic("a scene has no choices")
}

// A scene in every setting that a vow could tell apart. The cast and the onlooker are in all of
// them.
pub fn stagings(scene: Scene, onlooker: Neighbor) -> List<Occasion> {
  claim every occasion in result { occasion.stake is none }

  var found = List<Occasion>()
  for hour in Hour.all {
    for is_raining in [false, true] {
      for is_market_day in [false, true] {
        var setting = Setting { hour, is_raining, is_market_day, present: scene.cast }
        setting.include(onlooker)
        found.push(Occasion { scene, setting })
        setting.include(:bi)
        found.push(Occasion { scene, setting })
      }
    }
  }

  found
}
