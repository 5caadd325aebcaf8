// The life that's being lived. It's saved in the browser, and is the same in every tab.
import json { Json }
import storage
import widgets/dialog
import ./rules/vows { Vows }
import ./story/eulogy { Edition }
import ./story/playthrough { Playthrough, Step }

// Each step brings `edition` up to date, so it stays at the one in which the eulogy was given.
data Game { name: Text, vows: Vows, seed: Int, steps: List<Step> = [], edition: Edition = :first }

// `unreadable` is the saved text itself, if it can't be read. That's never the same as no life.
data Saved { game: Game? = none, unreadable: Text? = none }
Saved is Json { skip unreadable }

live store = storage.slot("life", Saved {}, from_text: read_saved, to_text: write_saved)

// Text with no game has to be empty to mean no life, since a newer version might use another name.
fn read_saved(text: Str) -> Saved? {
  if text is `{}` | `{"game":null}` { return Saved {} }

  game = json.try_decode<Saved>(text)?.game else return Saved { unreadable: text }
  Saved { game }
}

fn write_saved(saved: Saved) -> Text { saved.unreadable else json.encode(saved) }

pub live current =
  @store.value.game.map(game => Playthrough(game.vows, game.seed, steps: game.steps))

pub live steps_taken = @store.value.game?.steps.size
pub live name = @store.value.game?.name else ""
pub live edition = @store.value.game?.edition else Edition.second
pub live is_unreadable = @store.value.unreadable is not none

pub action begin(chosen_name: Text, vows: Vows) {
  skip if running

  @store.read_again()
  replaced = Saved { unreadable: @store.value.unreadable }
  if replaced.unreadable is some(text) {
    is_sure = await dialog.confirm(
      "Replace your saved life?",
      detail: "It couldn't be read. If you move in now, it will be forgotten.",
      accept: "Replace it",
      decline: "Keep it",
      is_destructive: true,
    )

    if not is_sure { return }

    // A slot would keep this copy itself, but `read_saved` never tells it that anything is wrong.
    _ = Storage.set(:local, "life.unread", text)
  }

  seed = Random.below(1_000_000_000)
  save(Saved { game: Game { name: chosen_name, vows, seed } }, replaced)
}

pub fn advance(step: Step) {
  if @current?.stage == :mourned { return }

  shown = Saved { game: @store.value.game }
  var next = copy shown
  if edit next.game is some(game) {
    if not game.steps.has(:start_asking) { game.steps.push(:start_asking) }
    game.steps.push(step)
    game.edition = :second
  }

  save(next, shown)
}

pub action ask_to_start_over() {
  skip if running

  asked_about = copy @store.value
  is_sure = await dialog.confirm(
    "Leave the lane?",
    detail: "This life will be forgotten, and you'll choose three new vows.",
    accept: "Leave",
    decline: "Stay",
    is_destructive: true,
  )

  if is_sure { start_over(asked_about) }
}

fn start_over(shown: Saved) { save(Saved {}, shown) }

// `shown` is what the player was looking at. If another tab has moved on since, this change was
// meant for a screen that's over.
fn save(next: Saved, shown: Saved) {
  @store.change(saved => if saved == shown { saved = next })
}
