// The life that's being lived. It's saved in the browser, and is the same in every tab.
import json { Json }
import storage
import ./rules/vows { Vows }
import ./story/playthrough { Playthrough, Step }

data Game { name: Text, vows: Vows, seed: Int, steps: List<Step> = [] }
data Saved { game: Game? = none }
Saved is Json

live store = storage.slot("life", Saved {})

pub live current =
  @store.value.game.map(game => Playthrough(game.vows, game.seed, steps: game.steps))

pub live steps_taken = @store.value.game?.steps.size
pub live name = @store.value.game?.name else ""

pub fn begin(chosen_name: Str, vows: Vows) {
  seed = Random.below(1_000_000_000)
  @store.set(Saved { game: Game { name: chosen_name, vows, seed } })
}

pub fn advance(step: Step) {
  drawn = copy @store.value

  // If another tab has just moved on, this step was meant for a scene that's over.
  @store.change(saved => {
    if saved == drawn and edit saved.game is some(game) { game.steps.push(step) }
  })
}

pub fn start_over() { @store.set(Saved {}) }
