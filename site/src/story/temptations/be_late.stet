// Scenes in which it would pay to turn up late.
import ../../rules/occasion { Choice, Scene }

pub const scenes: List<Scene> = [
  Scene {
    title: "The old flame",
    cast: [:quang],
    text: """
      You told Mr. Quang that you'd hold the ladder at ten past. On the way, a taxi stops at the
      lights, and in it is someone you nearly married. The window comes down. “I have half an hour
      before my train. Get in.”
      """,
    choices: [
      Choice {
        label: "Say that you're expected",
        price: "half an hour with an old love",
        outcome: """
          The lights change. You take hold of the ladder as every clock in the shop says ten past.
          Mr. Quang looks at them, and at you, like a man who has met a colleague.
          """,
      },
      Choice {
        label: "Get in the taxi",
        deed: :be_late,
        outcome: """
          It is a very good half hour, and it lasts for two. Mr. Quang spends them at the top of the
          ladder.
          """,
      },
    ],
  },
  Scene {
    title: "The fever",
    cast: [:lan],
    text: """
      You said you would mind the stall while Auntie Lan goes to her sister's grave. You have woken
      with a fever, and the bed has never been so kind. Another hour would set you right. She would
      probably wait.
      """,
    choices: [
      Choice {
        label: "Have the extra hour",
        deed: :be_late,
        outcome: """
          You wake up cured. Auntie Lan is sitting by the stall with the flowers in her lap, and
          says that the dead are in no rush.
          """,
      },
      Choice {
        label: "Get up and go",
        price: "a month's cough",
        outcome: """
          You are there as she ties her scarf, swaying slightly. She has been let down by three
          husbands and a bus company, and had already taken off one shoe.
          """,
      },
    ],
  },
  Scene {
    title: "Half a haircut",
    cast: [:duc],
    text: """
      The barber has done the left side when he is called to the telephone. You promised to be at
      the garage on the hour, to be in the photograph for Duc's new sign. You can hear the barber
      settling in and asking after someone's family.
      """,
    choices: [
      Choice {
        label: "Go as you are",
        price: "the right half of a haircut",
        outcome: """
          The sign is two meters wide and will be up for years. Duc, who has been waiting for his
          father since he was nine, says it's the best picture he ever saw.
          """,
      },
      Choice {
        label: "Wait for the other side",
        deed: :be_late,
        outcome: """
          It's a beautiful haircut. The photographer couldn't stay, so the sign shows Duc with his
          arm round nobody.
          """,
      },
    ],
  },
  Scene {
    title: "The carp",
    cast: [:hanh],
    text: """
      After years of trying, you have hooked the great carp of the lake. It will take an hour to
      land. In twenty minutes you are due at the clinic, to have your blood pressure taken, which is
      always the same.
      """,
    choices: [
      Choice {
        label: "Land the carp",
        deed: :be_late,
        outcome: """
          It is as long as a child. You are photographed with it and put it back. Dr. Hanh has held
          your place, and the rest of her list falls over like dominoes.
          """,
      },
      Choice {
        label: "Cut the line",
        price: "the great carp of the lake",
        outcome: """
          Your blood pressure is the same. Dr. Hanh sees the wet trousers and the empty reel, and
          works it out. Nobody else has come on time all week.
          """,
      },
    ],
  },
]
