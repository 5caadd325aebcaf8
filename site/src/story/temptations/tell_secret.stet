// Scenes in which it would pay to give away a secret.
import ../../rules/occasion { Choice, Scene }

pub const scenes: List<Scene> = [
  Scene {
    title: "The mangoes",
    cast: [:lan],
    text: """
      Auntie Lan saw the postman talking to you for an hour, and crying. She has set out a plate of
      her very best mangoes, and has mentioned that the stool in the shade could be yours for life.
      “I only ask because I worry,” she says.
      """,
    choices: [
      Choice {
        label: "Talk about mangoes",
        price: "the stool in the shade",
        outcome: """
          She tries for two hours, using methods that have broken policemen. At last she sits back
          and looks at you with a professional's respect. She eats the mangoes herself.
          """,
      },
      Choice {
        label: "Tell her about the postman",
        deed: :tell_secret,
        outcome: """
          The mangoes are perfect. Within the hour the postman is getting sympathetic looks from
          people in other districts.
          """,
      },
    ],
  },
  Scene {
    title: "The dancing class",
    cast: [:hanh],
    text: """
      You open the wrong door at the community hall, and find Dr. Hanh learning the tango with a
      mop. She asks you never to speak of it. Now the newspaper is offering a refrigerator for the
      best true story about a local figure, and the reporter has stopped you under her window.
      """,
    choices: [
      Choice {
        label: "Describe the mop",
        deed: :tell_secret,
        outcome: """
          It makes the front page, and you have ice whenever you like. Patients hum at her now.
          """,
      },
      Choice {
        label: "Send the reporter away",
        price: "a refrigerator",
        outcome: """
          The refrigerator goes to a story about a goose. Dr. Hanh reads the whole paper standing
          up, twice, and then does a small backward step on her way indoors.
          """,
      },
    ],
  },
  Scene {
    title: "The recipe",
    cast: [:mai],
    text: """
      When Mai had flu you made the broth for her, so you know what goes in it. A man from a chain
      of restaurants has found this out. He lays an envelope on the table, and then, when you say
      nothing, a second one.
      """,
    choices: [
      Choice {
        label: "Say that it's mostly water",
        price: "two fat envelopes",
        outcome: """
          He takes back both envelopes. Mai, who has been behind the curtain the whole time with a
          cleaver, comes out and chops some onions that didn't need it.
          """,
      },
      Choice {
        label: "Tell him about the burnt ginger",
        deed: :tell_secret,
        outcome: """
          It is soon on sale at the airport. They don't get it quite right, but Mai goes all the way
          out there to taste it, and knows.
          """,
      },
    ],
  },
  Scene {
    title: "The kitten",
    cast: [:bi],
    text: """
      Bi is keeping a kitten in the school's drum, and you are the only one she has told. The
      caretaker has found fish heads in the yard, and has seen you carrying fish. Unless you can
      explain, he says, you are barred from the only bench with a back. Bi is listening from behind
      it.
      """,
    choices: [
      Choice {
        label: "Show him the drum",
        deed: :tell_secret,
        outcome: """
          The kitten goes to a good home in another town. You have the bench to yourself. Bi used to
          sit on the other end.
          """,
      },
      Choice {
        label: "Decline to explain the fish",
        price: "the only bench with a back",
        outcome: """
          You get a name as a person who leaves fish about. At assembly the drum mews, and Bi looks
          out through the railings at you with her whole heart.
          """,
      },
    ],
  },
]
