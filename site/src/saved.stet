// What the browser keeps of a life, and the text that it's kept as.
import json { Json }
import ./rules/vows { Vows }
import ./story/editions { Edition, newest_edition }
import ./story/playthrough { Step }

// All the rest of a life is worked out by replaying its steps. One that was saved before there were
// editions has the first.
pub data Game {
  name: Text,
  vows: Vows,
  seed: Int,
  steps: List<Step> = [],
  edition: Edition = :first,
}

// Text that can't be read is kept as it was found, so that nothing takes it for no life.
pub type Saved = no_life | life(Game) | unreadable(Text)

// A slot's type has to have this line, though only `read` and `write` ever handle its text.
pub Saved is Json

pub fn Saved.game(self) -> read Game? {
  if self is :life(game) { game } else { none }
}

// The shape of the text, in every version so far.
data Stored { game: Game? = none }
Stored is Json { is_saved = true }

// This is never none, since a slot would then show its default, which is no life.
pub fn read(text: Str) -> Saved? {
  if json.try_decode<Stored>(text)?.game is some(game) { return :life(game) }
  if is_empty(text) { :no_life } else { :unreadable(text) }
}

// JSON can leave a missing game out or give it as null. Any other text with no game might be the
// life of a newer version, which keeps it under another name.
fn is_empty(text: Str) -> Bool { text is `{}` | `{"game":null}` }

pub fn write(saved: Saved) -> Text {
  match saved {
    :no_life => json.encode(Stored {})
    :life(game) => json.encode(Stored { game })
    :unreadable(text) => text
  }
}

// A life gets what's new in the game as it takes its next step, so that its past stays as it was.
pub fn Game.after(take self, step: Step) -> Game {
  var game = self

  // Big days change the doors, so the replay has to be told where they began.
  if not game.steps.has(:start_asking) { game.steps.push(:start_asking) }

  // An edition changes only the eulogy, which hasn't been given yet, so it needs no such mark.
  game.edition = newest_edition

  game.steps.push(step)
  game
}
