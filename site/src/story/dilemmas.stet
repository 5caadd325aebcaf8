// A scene for each pair of deeds, in which you have to do one or the other. The storyteller picks
// the hour and the weather, so no scene mentions them. Nor does any mention a vow, since either
// deed may be one that you never swore off.
import ../rules/occasion { Choice, Scene }

pub const all: List<Scene> = [
  Scene {
    title: "The block of ice",
    cast: [:lan, :hanh],
    text: """
      The clinic's fridge has died, and you are carrying the ice that will save a month of vaccines.
      It is running down your wrists, and Dr. Hanh is watching it from her step. Auntie Lan, who
      hasn't noticed, holds out a cup too hot to swallow. There is time for the tea, or time to
      walk.
      """,
    choices: [
      Choice {
        label: "Drink it, then run",
        deed: :hurry,
        outcome: """
          You blow on it, drink it, thank her, and bolt. Dr. Hanh takes a piece of ice the size of a
          soap. It is enough. Behind you two scooters are being untangled.
          """,
      },
      Choice {
        label: "Walk past the cup",
        deed: :refuse_tea,
        outcome: """
          The ice arrives in good order. When you look back, Auntie Lan is still holding the cup out,
          as if you might have meant something else.
          """,
      },
    ],
  },
  Scene {
    title: "The cake",
    cast: [:quang, :mai],
    text: """
      The whole lane has spent a month hiding Mr. Quang's eightieth birthday from him, and you are
      carrying the cake. His door opens. He is putting on his glasses, and he always asks what's in
      the box. Ten steps away, Mai is holding her kitchen door open.
      """,
    choices: [
      Choice {
        label: "Dash for the kitchen",
        deed: :hurry,
        outcome: """
          You cover ten steps in four. The cake is a little to the left of where it was. “Who was
          that?” says Mr. Quang. “It looked like somebody I know, but faster.”
          """,
      },
      Choice {
        label: "Tell him it's a hat",
        deed: :lie,
        outcome: """
          He believes you completely. At the party he is delighted, and then he sees the box, and
          gives you one long, thoughtful look.
          """,
      },
    ],
  },
  Scene {
    title: "The kite",
    cast: [:bi, :mai],
    text: """
      Bi is walking backwards into the road with her eyes on a kite. A brick truck is reversing to
      meet her. Mai, beside you, is looking at the kite too, and nobody else has seen the truck. You
      are six paces away, and there is time for three.
      """,
    choices: [
      Choice {
        label: "Run for her",
        deed: :hurry,
        outcome: """
          You didn't know your knees still had it in them. The truck gets the kite. Bi, under your
          arm, says in a small voice, “You ran.”
          """,
      },
      Choice {
        label: "Roar her name",
        deed: :shout,
        outcome: """
          Pigeons leave every roof on the lane. Bi stops dead, and so does the truck. She is
          perfectly safe, and she is looking at you as though you were someone else.
          """,
      },
    ],
  },
  Scene {
    title: "The pills in the clock",
    cast: [:quang, :duc],
    text: """
      Mr. Quang sits down suddenly on the curb, the color of paper. Only you know about his heart,
      and about the pills in the cuckoo clock upstairs. He would rather die than be fussed over. Duc
      is young and quick, and is asking what's wrong.
      """,
    choices: [
      Choice {
        label: "Take the stairs two at a time",
        deed: :hurry,
        outcome: """
          You are back before the cuckoo has finished complaining. “A peppermint,” Mr. Quang tells
          the crowd, pink again. They aren't listening. They are all staring at you.
          """,
      },
      Choice {
        label: "Tell Duc about the heart",
        deed: :tell_secret,
        outcome: """
          Duc is up and down in twenty seconds. By the weekend nobody will let Mr. Quang carry so
          much as a cabbage, and he knows whom to thank.
          """,
      },
    ],
  },
  Scene {
    title: "The stopped clock",
    cast: [:duc, :quang],
    text: """
      You are to speak for Duc at his license hearing, and by the clock in the window you have half
      an hour. Mr. Quang comes out, stricken. That clock has stopped. You have six minutes, and it
      is a twelve-minute walk up the hill to the ward office. Duc is on its steps, and they can both
      see every yard of the way.
      """,
    choices: [
      Choice {
        label: "Do it in six",
        deed: :hurry,
        outcome: """
          You testify to Duc's steadiness while holding on to a filing cabinet and wheezing. He
          keeps his license. Half the lane saw you go by with your elbows out.
          """,
      },
      Choice {
        label: "Do it in twelve",
        deed: :be_late,
        outcome: """
          Duc keeps telling the clerk that you are just outside. The clerk waits, with his watch on
          the desk. You come in to a silence you could park in.
          """,
      },
    ],
  },
  Scene {
    title: "Drink if it's true",
    cast: [:lan, :duc],
    text: """
      The landlord wants Duc out, and says he has been sleeping in the garage. He has. By old custom
      Auntie Lan pours for each witness, who either says “It isn't so” and drinks, or leaves the cup
      and says nothing. Duc is standing by with his cap in his hands. Five cups are empty. Yours is
      the sixth.
      """,
    choices: [
      Choice {
        label: "Say it isn't so, and drink",
        deed: :lie,
        outcome: """
          The landlord shuts his book with a sigh. Six out of six. Duc keeps his garage. Everyone
          at the table knows about the hammock, and now they know this too.
          """,
      },
      Choice {
        label: "Leave the cup",
        deed: :refuse_tea,
        outcome: """
          Five out of six is enough for a warning and a fine. Your cup goes cold on the table, and
          nobody likes to be the one to clear it.
          """,
      },
    ],
  },
  Scene {
    title: "The wrong kettle",
    cast: [:quang],
    text: """
      Mr. Quang has made the tea in the kettle where he soaks his clock springs. His hearing aid is
      on the bench in pieces, and so are his glasses. He is lifting his cup. Only two things would
      stop him: a very loud noise, or a guest who turned theirs upside down.
      """,
    choices: [
      Choice {
        label: "Turn your cup over",
        deed: :refuse_tea,
        outcome: """
          He lowers his own, untasted, and pours the pot away in silence. It takes the paint off the
          sink. He understands later, but the story has gone round by then.
          """,
      },
      Choice {
        label: "Bellow “WRONG KETTLE”",
        deed: :shout,
        outcome: """
          Eleven clocks strike in sympathy. He makes a fresh pot, and you drink it, while outside
          people are asking each other whose voice that was.
          """,
      },
    ],
  },
  Scene {
    title: "The blue pot",
    cast: [:lan, :duc],
    text: """
      Auntie Lan brings out the blue pot. Everyone knows its rule: whoever drinks from it answers
      one question. She wants to know who has been paying the rent on her stall. Across the lane,
      Duc, who swore you to silence, has gone very still under a scooter.
      """,
    choices: [
      Choice {
        label: "Drink, and name him",
        deed: :tell_secret,
        outcome: """
          She crosses the lane, hits Duc with a dishcloth, and weeps on his overalls. He looks at you
          over her shoulder. It was the one fine thing he had that nobody knew about.
          """,
      },
      Choice {
        label: "Put your hand over the cup",
        deed: :refuse_tea,
        outcome: """
          A drop lands on your knuckles. “I see,” says Auntie Lan, and puts the blue pot back on the
          highest shelf. Under the scooter, someone breathes out.
          """,
      },
    ],
  },
  Scene {
    title: "Two cups at the clinic",
    cast: [:hanh],
    text: """
      Dr. Hanh lost a patient an hour ago, and has told nobody. She has never asked you for anything.
      She pours two cups, and slides one across the desk without looking up. In five minutes you are
      due at the ferry, to meet a friend who knows no one else in the city.
      """,
    choices: [
      Choice {
        label: "Sit down with her",
        deed: :be_late,
        outcome: """
          It takes three pots. When you reach the ferry your friend is sitting on a suitcase, and
          has asked everyone who passed whether they know you.
          """,
      },
      Choice {
        label: "Say you can't stay",
        deed: :refuse_tea,
        outcome: """
          “Of course,” she says, in her clinic voice. You meet the ferry on the minute. Passing her
          window on the way home, you see both cups, still full.
          """,
      },
    ],
  },
  Scene {
    title: "The inspector",
    cast: [:mai],
    text: """
      The sidewalk inspector stops you at the corner, and asks if anyone round it has tables out.
      Mai has nine, and one more fine will close her. She is just behind him with her shopping, not
      daring to move. Her customers could have the tables indoors in forty seconds if they knew, and
      he is going to look unless he has a reason not to.
      """,
    choices: [
      Choice {
        label: "“Not a single one”",
        deed: :lie,
        outcome: """
          His feet hurt, so he ticks his form and goes home. Mai brings you a bowl with extra
          everything, and doesn't quite meet your eye.
          """,
      },
      Choice {
        label: "“WELCOME, INSPECTOR!”",
        deed: :shout,
        outcome: """
          It is heard on the far side of the river. When he turns the corner there is a bare
          sidewalk, and twenty people standing about holding soup.
          """,
      },
    ],
  },
  Scene {
    title: "The jasmine",
    cast: [:mai, :duc],
    text: """
      For a year somebody has been leaving jasmine on Mai's shutter. It is Duc, who told you in
      confidence and then had to lie down. He is at the corner table, behind a menu. Now Mai puts
      down her ladle. “It's Duc, isn't it? If you say nothing, I'll know that it is.”
      """,
    choices: [
      Choice {
        label: "Say it's the postman",
        deed: :lie,
        outcome: """
          “Oh,” says Mai, and you hear that she had hoped otherwise. The postman, when asked, turns
          out to be allergic to jasmine.
          """,
      },
      Choice {
        label: "Let her know",
        deed: :tell_secret,
        outcome: """
          She goes pink and oversalts the broth. Duc had a speech nearly ready, and would have given
          it within a few years. He had wanted to be the one to say it.
          """,
      },
    ],
  },
  Scene {
    title: "The closed bridge",
    cast: [:hanh, :quang],
    text: """
      You promised to be at the pagoda when Mr. Quang lights the incense for his wife. He is looking
      out for you from its gate, just over the footbridge. But the bridge is closed to all but
      medical staff, and the long way round takes an hour. The guard sees you beside Dr. Hanh. “Are
      you a doctor too?”
      """,
    choices: [
      Choice {
        label: "“A surgeon”",
        deed: :lie,
        outcome: """
          You are there as the match is struck. For months afterwards the guard salutes you in the
          street, and tries to show you his knee.
          """,
      },
      Choice {
        label: "Take the long way",
        deed: :be_late,
        outcome: """
          Mr. Quang has kept the monks waiting as long as he could. When you come in, the incense has
          burned down to the stick, and your cushion is the only empty one.
          """,
      },
    ],
  },
  Scene {
    title: "The temple box",
    cast: [:bi, :duc],
    text: """
      The temple's money box is gone, and a loud crowd has decided that Bi took it, because she won't
      say where she was. You know. She was behind the garage, teaching Duc to read. He has frozen.
      You could drown them out, or say one quiet sentence to the abbot.
      """,
    choices: [
      Choice {
        label: "Shout them down",
        deed: :shout,
        outcome: """
          You say “SHAME” once, and a shutter falls off. They go home. The box turns up under the
          abbot's own laundry, but it is your voice that people talk about.
          """,
      },
      Choice {
        label: "Say where she was",
        deed: :tell_secret,
        outcome: """
          Everyone is very kind to Duc about it, which is the worst thing that has ever happened to
          him. Bi is cleared, and is furious with you. She had been holding out so well.
          """,
      },
    ],
  },
  Scene {
    title: "The ferry",
    cast: [:hanh],
    text: """
      Dr. Hanh is taking you across the river, where you are to give the toast at her brother's
      wedding. The ferry has cast off early. It is ten yards out and the pilot is facing the other
      way. She has lost her voice to a cold. The next boat is in an hour.
      """,
    choices: [
      Choice {
        label: "Hail it",
        deed: :shout,
        outcome: """
          The ferry comes back, and so does a dredger. The toast goes well. Dr. Hanh keeps glancing
          at you, like someone who has found a second door in her own house.
          """,
      },
      Choice {
        label: "Wait for the next",
        deed: :be_late,
        outcome: """
          Two hundred guests hold up their glasses for as long as they can. In the end an uncle does
          it, and he is still going when you get there.
          """,
      },
    ],
  },
  Scene {
    title: "The long way home",
    cast: [:lan, :duc],
    text: """
      You find Auntie Lan two streets from her stall, unable to say which way it is. It has happened
      before, and she made you promise to tell no one. You are due to cut a ribbon in five minutes.
      Duc pulls up, and would gladly take her, if he knew why she needed taking.
      """,
    choices: [
      Choice {
        label: "Walk her home yourself",
        deed: :be_late,
        outcome: """
          You give her your arm, and let her think she is leading. By the time you reach the ribbon,
          the band has played everything it knows, twice.
          """,
      },
      Choice {
        label: "Explain it to Duc",
        deed: :tell_secret,
        outcome: """
          He drives her home as if she were eggs. The ribbon is cut on time. From then on somebody
          always happens to be going her way, and she knows exactly why.
          """,
      },
    ],
  },
]
