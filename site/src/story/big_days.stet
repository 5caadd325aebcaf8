// The words for each stake's big day, when that plan is put to the test. The storyteller picks the
// hour, the weather and the onlookers, so none of these mentions them.
import ../rules/neighbors { Neighbor }
import ../rules/occasion { Choice, Scene }
import ../rules/vows { Deed }

// `remembered` is the eulogy's sentence, and follows a date such as "In your second autumn,".
pub data Way { label: Text, outcome: Text, remembered: Text }

// `price` is what it costs you to keep the vow.
pub data BigDay { title: Text, text: Text, price: Text, keeping: Way, breaking: Way }

pub fn BigDay.scene(self, maker: Neighbor, deed: Deed) -> Scene {
  Scene {
    title: @title,
    cast: [maker],
    text: @text,
    choices: [
      Choice { label: @keeping.label, outcome: @keeping.outcome, price: @price },
      Choice { label: @breaking.label, outcome: @breaking.outcome, deed },
    ],
  }
}
