// The life that's being lived. It's saved in the browser, and is the same in every tab.
import json { Json }
import storage
import widgets/dialog
import ./rules/vows { Vows }
import ./story/eulogy { Edition }
import ./story/playthrough { Playthrough, Step }

// Each step brings `edition` up to date, so it stays at the one in which the eulogy was given.
data Game { name: Text, vows: Vows, seed: Int, steps: List<Step> = [], edition: Edition = :first }
data Saved { game: Game? = none }
Saved is Json

live store = storage.slot("life", Saved {})

pub live current =
  @store.value.game.map(game => Playthrough(game.vows, game.seed, steps: game.steps))

pub live steps_taken = @store.value.game?.steps.size
pub live name = @store.value.game?.name else ""
pub live edition = @store.value.game?.edition else Edition.second

pub fn begin(chosen_name: Str, vows: Vows) {
  seed = Random.below(1_000_000_000)
  save(Saved { game: Game { name: chosen_name, vows, seed } }, @store.value)
}

pub fn advance(step: Step) {
  if @current?.stage == :mourned { return }

  var next = copy @store.value
  if edit next.game is some(game) {
    if not game.steps.has(:start_asking) { game.steps.push(:start_asking) }
    game.steps.push(step)
    game.edition = :second
  }

  save(next, @store.value)
}

pub action ask_to_start_over() {
  skip if running

  asked_about = copy @store.value
  is_sure = await dialog.confirm(
    "Leave the lane?",
    detail: "This life will be forgotten, and you'll choose three new vows.",
    accept: "Leave",
    decline: "Stay",
    is_destructive: true,
  )

  if is_sure { start_over(asked_about) }
}

fn start_over(shown: Saved) { save(Saved {}, shown) }

// `shown` is what the player was looking at. If another tab has moved on since, this change was
// meant for a screen that's over.
fn save(next: Saved, shown: Saved) {
  @store.change(saved => if saved == shown { saved = next })
}
