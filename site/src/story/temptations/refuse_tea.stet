// Scenes in which it would pay to refuse tea.
import ../../rules/occasion { Choice, Scene }

pub const scenes: List<Scene> = [
  Scene {
    title: "The bitter leaf",
    cast: [:lan],
    text: """
      Auntie Lan's cousin has sent a leaf from the mountains that is said to be good for you. It is
      the color of a pond. Two porters and a policeman have already remembered appointments. She
      turns to you with the pot, and not much hope.
      """,
    choices: [
      Choice {
        label: "Hold out your cup",
        price: "a week's sense of taste",
        outcome: """
          It tastes like being told the truth by a tree. You drink all of it. Auntie Lan watches the
          last drop go, and moves your stool a little nearer to hers.
          """,
      },
      Choice {
        label: "Say “No, thank you”",
        deed: :refuse_tea,
        outcome: """
          “At least you haven't got an appointment,” says Auntie Lan. She waters a geranium with it.
          Your next meal is lovely, and you can taste it all.
          """,
      },
    ],
  },
  Scene {
    title: "The ninth cup",
    cast: [:quang],
    text: """
      You have a ticket for the opera, the last show of a singer you have loved for fifty years. You
      only stopped to collect your watch. But Mr. Quang has begun talking about his wife, and he is
      reaching for the pot again.
      """,
    choices: [
      Choice {
        label: "Get up to go",
        deed: :refuse_tea,
        outcome: """
          She sings the one you hoped she would. Mr. Quang says it's quite all right, and that it
          wasn't much of a story.
          """,
      },
      Choice {
        label: "Take the ninth cup",
        price: "a singer's last performance",
        outcome: """
          And the tenth. You hear how they met, which he hasn't told anyone since she died. Far off,
          there is applause.
          """,
      },
    ],
  },
  Scene {
    title: "The doll's tea party",
    cast: [:bi],
    text: """
      Bi is giving a reception on the school steps for a one-eyed bear. There is a place laid for
      you. The tea is in a bottle cap, and you watched her get it out of the fish tank.
      """,
    choices: [
      Choice {
        label: "Drink it, little finger out",
        price: "three days in bed",
        outcome: """
          You say that it has a lot of body. Bi has offered this cup to eleven adults, and all the
          others only pretended. She looks at the empty cap for a long time.
          """,
      },
      Choice {
        label: "Decline with regret",
        deed: :refuse_tea,
        outcome: """
          The bear has yours. You remain in excellent health, and are not asked to the next one.
          """,
      },
    ],
  },
  Scene {
    title: "The white suit",
    cast: [:duc],
    text: """
      You are wearing the white linen suit, for the first time in years. Duc has just rebuilt an
      engine, and wants to celebrate. He is holding out tea in the lid of a flask, filled to the
      brim, with a hand like a chimney sweep's.
      """,
    choices: [
      Choice {
        label: "Keep your distance",
        deed: :refuse_tea,
        outcome: """
          The suit is admired all over town. Duc looks at his hands, wipes them on his overalls, and
          drinks it himself.
          """,
      },
      Choice {
        label: "Take it from him",
        price: "a white linen suit",
        outcome: """
          He claps you on the shoulder too. Most people take things from Duc with two fingers, and
          he notices that you didn't. The handprint never comes out.
          """,
      },
    ],
  },
]
