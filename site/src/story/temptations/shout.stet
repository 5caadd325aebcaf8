// Scenes in which it would pay to raise your voice.
import ../../rules/occasion { Choice, Scene }

pub const scenes: List<Scene> = [
  Scene {
    title: "The foot",
    cast: [:duc],
    text: """
      Duc has parked a scooter on your foot. He hasn't noticed. He is telling you a long story about
      a carburetor, with the engine running, and he has just sat back down on it to be comfortable.
      """,
    choices: [
      Choice {
        label: "Wait for a pause, and mention it",
        price: "a toenail",
        outcome: """
          The pause takes four minutes to come. Duc, who was brought up on shouting, stands with his
          eyes shut, waiting for it. After a while he opens one.
          """,
      },
      Choice {
        label: "Let him know at once",
        deed: :shout,
        outcome: """
          He is off the foot before you reach the second word. The foot is fine. Duc goes about for
          some days with his shoulders up round his ears.
          """,
      },
    ],
  },
  Scene {
    title: "The photograph",
    cast: [:bi],
    text: """
      You have one photograph of your mother. Bi has found it, and a box of felt pens, and is
      improving it. She has done the dress. She is on the far side of the road, and is just taking
      the cap off the green.
      """,
    choices: [
      Choice {
        label: "Stop her from here",
        deed: :shout,
        outcome: """
          The pen drops. Your mother's face is saved. Bi brings the picture over the road in both
          hands, and runs home.
          """,
      },
      Choice {
        label: "Cross over, and ask to see",
        price: "your mother's photograph",
        outcome: """
          By the time you get there your mother has a parrot. You tell Bi who the lady was. She goes
          very quiet, and waits for the shouting, and it doesn't come.
          """,
      },
    ],
  },
  Scene {
    title: "The chess match",
    cast: [:quang],
    text: """
      It is the final of the lane's chess cup, and Mr. Quang has just moved his bishop like a
      knight. He honestly hasn't noticed. An objection only counts if your opponent hears it, and
      his hearing aid is in his other jacket.
      """,
    choices: [
      Choice {
        label: "Object, in an ordinary voice",
        price: "the chess cup",
        outcome: """
          “Thank you,” says Mr. Quang, and mates you in three. Someone writes it down for him
          afterwards. He has been bellowed at by everyone for ten years, and he reads it twice.
          """,
      },
      Choice {
        label: "Object so that he hears",
        deed: :shout,
        outcome: """
          He hears. The cup looks well on your shelf. He puts the bishop back with the face of a man
          who is shouted at in shops.
          """,
      },
    ],
  },
  Scene {
    title: "The last crab",
    cast: [:mai],
    text: """
      Once a year Mai makes crab noodles, and you have queued for two hours. There is one bowl left.
      A man with a telephone steps in front of you as if you were a coat stand. Over the noise of
      the shop, only a real shout would reach her.
      """,
    choices: [
      Choice {
        label: "Make a scene",
        deed: :shout,
        outcome: """
          It is a magnificent scene, and it is a magnificent bowl. The shop eats in silence, with
          its elbows in.
          """,
      },
      Choice {
        label: "Say “Excuse me” to his back",
        price: "the last bowl of crab noodles",
        outcome: """
          He leaves half of it. Mai, who turned round in time to see you standing there, asks why
          you didn't scream. She would have. She thinks about that while she scrubs the pot.
          """,
      },
    ],
  },
]
