// Scenes in which it would pay to tell a lie.
import ../../rules/occasion { Choice, Scene }

pub const scenes: List<Scene> = [
  Scene {
    title: "The new soup",
    cast: [:mai],
    text: """
      Mai has invented a soup. It has pineapple in it, and coffee. She has been up for three nights,
      everyone else has said it's wonderful, and whoever likes it eats free for a year. She is
      watching your spoon.
      """,
    choices: [
      Choice {
        label: "Tell her it's dreadful",
        price: "a year of free noodles",
        outcome: """
          There is a silence. Then she tastes it herself, properly, and pours it down the drain.
          “They were all going to let me sell that,” she says, and charges you for the bowl.
          """,
      },
      Choice {
        label: "Say it's wonderful",
        deed: :lie,
        outcome: """
          She puts it on the menu. You get a bowl of it every day, free, and she stands there while
          you eat it.
          """,
      },
    ],
  },
  Scene {
    title: "Your father's watch",
    cast: [:quang],
    text: """
      A collector in Mr. Quang's shop has seen your father's watch, and has gone pale. He thinks it
      belonged to a general. It belonged to a man who sold umbrellas. He names a sum that would mend
      your roof, and asks only that you confirm it.
      """,
    choices: [
      Choice {
        label: "Reminisce about the general",
        deed: :lie,
        outcome: """
          You are surprised at how much you remember. The roof is excellent. Mr. Quang winds a clock
          that doesn't need it.
          """,
      },
      Choice {
        label: "Tell him about the umbrellas",
        price: "a roof that didn't leak",
        outcome: """
          The collector leaves without his hat. Mr. Quang, who knew perfectly well what the watch
          was, cleans it for nothing.
          """,
      },
    ],
  },
  Scene {
    title: "The form",
    cast: [:hanh],
    text: """
      Dr. Hanh is filling in your insurance. “It's half price if you've never smoked,” she says,
      with her pen over the box. It was one summer, forty years ago, to impress somebody. There is
      no one alive who could know.
      """,
    choices: [
      Choice {
        label: "Mention the summer",
        price: "double the insurance",
        outcome: """
          She puts down the pen. In twenty years, she says, no one has ever smoked, drunk, or eaten
          anything fried. She asks if the somebody was impressed.
          """,
      },
      Choice {
        label: "“Never”",
        deed: :lie,
        outcome: """
          She ticks the box, as she does for everyone. Then she looks at the little burn on your
          thumb, and blots the form.
          """,
      },
    ],
  },
  Scene {
    title: "The broken pot",
    cast: [:lan],
    text: """
      Auntie Lan's oldest teapot is on the ground in five pieces. Your sleeve did it. But the cat is
      sitting right there, with a record of this sort of thing, and she has already picked up the
      broom. “Did you see what happened?”
      """,
    choices: [
      Choice {
        label: "Say it was the cat",
        deed: :lie,
        outcome: """
          The cat is sent away in disgrace. Later Auntie Lan picks a chip of blue glaze off your
          cuff, and hands it to you without a word.
          """,
      },
      Choice {
        label: "Clear the cat's name",
        price: "the price of an antique teapot",
        outcome: """
          She tells you what the pot was worth, and you have to sit down. You pay it off by the
          month. The cat never acknowledges any of this.
          """,
      },
    ],
  },
]
