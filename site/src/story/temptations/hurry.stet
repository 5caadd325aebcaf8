// Scenes in which it would pay to hurry.
import ../../rules/occasion { Choice, Scene }

pub const scenes: List<Scene> = [
  Scene {
    title: "The crossing",
    cast: [:duc],
    text: """
      There is no gap in the traffic and there never will be. You are halfway over when a scooter
      comes round the corner under a wardrobe, with Duc somewhere beneath it. Your new hat lifts off
      your head and starts for the far curb.
      """,
    choices: [
      Choice {
        label: "Walk on at the same pace",
        price: "a good hat",
        outcome: """
          Duc sees where you are going to be, and goes where you were. So do forty others, like
          water round a post. None of them makes the same allowance for the hat.
          """,
      },
      Choice {
        label: "Lunge after the hat",
        deed: :hurry,
        outcome: """
          You get the hat. Duc, who had been aiming at the place where you weren't, puts the
          wardrobe through a display of melons.
          """,
      },
    ],
  },
  Scene {
    title: "The bus to the sea",
    cast: [:hanh],
    text: """
      You have never seen the sea, and you have a ticket. The bus is at the end of the lane with its
      door open and its engine running. “Go on,” calls Dr. Hanh from her step. “Your heart will
      stand it. I've listened.”
      """,
    choices: [
      Choice {
        label: "Run for the bus",
        deed: :hurry,
        outcome: """
          The sea is large and gray, and you are very glad to have met it. Everyone who saw you go
          by has told everyone who didn't.
          """,
      },
      Choice {
        label: "Stroll to the stop",
        price: "a day at the sea",
        outcome: """
          You arrive in time to stand in its exhaust. Dr. Hanh, who has been counting your steps
          against her watch, says, “Remarkable. Not one extra.”
          """,
      },
    ],
  },
  Scene {
    title: "The lottery ticket",
    cast: [:mai],
    text: """
      Mai reads out the numbers from the radio, and four of them are yours. You hold up the ticket
      to show her. The fan turns its head, and the ticket sets off down the sidewalk towards the
      drain, at slightly more than a walk.
      """,
    choices: [
      Choice {
        label: "Follow it at a walk",
        price: "four winning numbers",
        outcome: """
          It waits for you twice, and then goes down the drain. Mai has watched the whole thing with
          her ladle in the air. “Not even for that,” she says.
          """,
      },
      Choice {
        label: "Chase it",
        deed: :hurry,
        outcome: """
          You stamp on it an inch from the grating. It buys noodles for the whole lane, who eat them
          while doing impressions of you.
          """,
      },
    ],
  },
  Scene {
    title: "The race",
    cast: [:bi],
    text: """
      Bi has chalked a line across the sidewalk. She has beaten everyone in her class and the
      postman, and she has saved you for last. The stake is your tin of ginger sweets. You notice
      that her sandal is undone, and that you could actually win.
      """,
    choices: [
      Choice {
        label: "Give it everything",
        deed: :hurry,
        outcome: """
          You win by a nose and have to be fanned. Bi is thrilled and appalled, like someone who has
          seen a statue sneeze.
          """,
      },
      Choice {
        label: "Race her, at your usual pace",
        price: "a tin of ginger sweets",
        outcome: """
          She finishes, goes back, and finishes again. Then she walks the last of it beside you,
          eating your sweets and trying to get her legs to do what yours do.
          """,
      },
    ],
  },
]
