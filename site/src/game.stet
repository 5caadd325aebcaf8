// The life that's being lived. It's saved in the browser, and is the same in every tab.
import storage
import widgets/dialog
import ./rules/vows { Vows }
import ./saved { Game, Saved }
import ./story/editions { newest_edition }
import ./story/playthrough { Playthrough, Step }

live store = storage.slot("life", Saved.no_life, from_text: saved.read, to_text: saved.write)

pub live current =
  @store.value.game().map(game => Playthrough(game.vows, game.seed, steps: game.steps))

pub live steps_taken = @store.value.game()?.steps.size
pub live name = @store.value.game()?.name else ""
pub live edition = @store.value.game()?.edition else newest_edition
pub live is_unreadable = @store.value is :unreadable(_)

pub action begin(chosen_name: Text, vows: Vows) {
  skip if running

  // Another tab may have left a life that can't be read, without this one hearing of it.
  @store.read_again()
  :unreadable(text) = copy @store.value else return move_in(chosen_name, vows, :no_life)

  if await is_sure_to_replace() {
    keep_unread_copy(text)
    move_in(chosen_name, vows, :unreadable(text))
  }
}

fn is_sure_to_replace() -> Bool {
  await dialog.confirm(
    "Replace your saved life?",
    detail: "It couldn't be read. If you move in now, it will be forgotten.",
    accept: "Replace it",
    decline: "Keep it",
    is_destructive: true,
  )
}

// A slot would keep this copy itself, but `saved.read` never tells it that anything is wrong.
fn keep_unread_copy(text: Str) { _ = Storage.set(:local, "life.unread", text) }

fn move_in(chosen_name: Text, vows: Vows, replaced: Saved) {
  seed = Random.below(1_000_000_000)
  save(:life(Game { name: chosen_name, vows, seed }), replaced)
}

// The second half of a double click would land on whatever the next screen has in the same place.
pub fn step_once(step: Step, click: PointerEvent) {
  if click.click_count <= 1 { advance(step) }
}

fn advance(step: Step) {
  // One more step would give a finished life the newest edition, and so reword its eulogy.
  if @current?.stage == :mourned { return }

  if copy @store.value is :life(game) { save(:life(game.after(step)), :life(game)) }
}

pub action ask_to_start_over() {
  skip if running

  asked_about = copy @store.value
  is_sure = await dialog.confirm(
    "Leave the lane?",
    detail: "This life will be forgotten, and you'll choose three new vows.",
    accept: "Leave",
    decline: "Stay",
    is_destructive: true,
  )

  if is_sure { start_over(asked_about) }
}

fn start_over(shown: Saved) { save(:no_life, shown) }

// `shown` is what the player was looking at. If another tab has moved on since, this change was
// meant for a screen that's over.
fn save(next: Saved, shown: Saved) {
  @store.change(latest => if latest == shown { latest = next })
}
