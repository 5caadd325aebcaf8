// The big day of each stake on a vow that you never refuse tea.
import ../../rules/neighbors { Neighbor }
import ../big_days { BigDay, Way }

pub fn big_day_of(neighbor: Neighbor) -> BigDay {
  match neighbor {
    :lan => BigDay {
      title: "The buyer",
      text: """
        The buyer from the Grand Hotel will put money into Auntie Lan's blend if he sees one person
        finish a cup. Otherwise her savings are forty jars of something black. This batch has smoked
        plum in it, and has taken the pattern off the spoon. Auntie Lan holds it out. You have just
        had your teeth done, as white as a film star's, and have been smiling at shop windows all
        the way here.
        """,
      price: "a film star's teeth",
      keeping: Way {
        label: "Drink it to the leaves",
        outcome: """
          You smile, and the buyer takes a step back. He says that it's the worst tea he ever
          smelled, and that anyone with such customers is bound to get there. He pays for first call
          on the one that does. Auntie Lan is already thinking about aniseed.
          """,
        remembered: """
          you drank Auntie Lan's blackest batch with brand-new teeth, and the Grand Hotel put money
          on her getting it right.
          """,
      },
      breaking: Way {
        label: "Keep your teeth out of it",
        outcome: """
          You are dazzling. Strangers ask if they have seen you in something. The buyer caps his
          pen, and Auntie Lan drinks the cup herself, to show him, and can't.
          """,
        remembered: """
          you turned down Auntie Lan's blend to spare your new teeth, and the man from the Grand
          Hotel capped his pen.
          """,
      },
    }
    :quang => BigDay {
      title: "The son's van",
      text: """
        Mr. Quang's son has come with a van and a form, to see this company that his father is
        supposed to have. If there isn't any, it's the home. So Mr. Quang offers you the long
        ceremony, with seven infusions, and the lid rattles in his hand. At the curb is your oldest
        friend, passing through on the way to the mountains, with a sidecar and a spare pair of
        goggles.
        """,
      price: "a week in the mountains by sidecar",
      keeping: Way {
        label: "Sit down to all seven",
        outcome: """
          The engine dies away during the second. By the fifth, Mr. Quang is telling a story that
          his son has never heard, and the son has sat down on a packing case. The form ends up
          under the pot, where it is very useful.
          """,
        remembered: """
          you let a sidecar leave for the mountains and sat through seven infusions, and Mr. Quang's
          son drove home with an empty van.
          """,
      },
      breaking: Way {
        label: "Say not this time, and take the goggles",
        outcome: """
          There are waterfalls, and you sing the whole way. Mr. Quang explains that you usually
          stay. His son says, “Of course, Father,” very gently, and measures the bed.
          """,
        remembered: """
          you left Mr. Quang's tea for a week in the mountains, and his son looked at the empty
          chair and measured the bed.
          """,
      },
    }
    :mai => BigDay {
      title: "Mai's mother",
      text: """
        Mai's mother has got round to the subject of Mai's marriage. Each has one sentence ready,
        and if it's said there will be no more visits. Neither can say it in front of a guest. Mai
        lifts the pot to you, with the eyes of someone going down for the third time. Next door has
        a television, and the national team, which has never won anything in your life, is going to
        penalties.
        """,
      price: "the penalties in the final",
      keeping: Way {
        label: "Say that you'd love another",
        outcome: """
          You drink it, and two more, and ask about the mother's knees. Through the wall comes a
          roar that you will hear described for the rest of your days. At the door, the old lady
          says that the broth was not bad. Mai has to sit on the stairs.
          """,
        remembered: """
          you missed the only final we ever won to drink three cups between Mai and her mother, and
          her mother said that the broth was not bad.
          """,
      },
      breaking: Way {
        label: "Wave away the pot",
        outcome: """
          It goes in off the post, and you are kissed by a plumber. When the cheering stops, the
          whole lane can hear Mai's mother finishing her sentence, and Mai starting hers.
          """,
        remembered: """
          you waved away the pot and saw the winning penalty, and Mai and her mother each said her
          sentence.
          """,
      },
    }
    :duc => BigDay {
      title: "The bottle",
      text: """
        Duc's father has written at last, to ask for money. Duc is on the garage floor with the
        letter and a bottle of rice wine, and he has got the foil off. One glass, and he is back
        where he started. He looks up, and pushes the flask of tea an inch towards you. You have
        waited two years for a new knee. They will do it six hours from now, so long as nothing has
        passed your lips.
        """,
      price: "a new knee",
      keeping: Way {
        label: "Drink with him",
        outcome: """
          You ring the hospital, who give your knee to a dentist. It takes some time to get down on
          the floor, and you stay there for three flasks. Then Duc uses the wine to clean a chain,
          and lifts you up.
          """,
        remembered: """
          you gave up a new knee to drink tea on the garage floor, and Duc cleaned a chain with the
          rice wine.
          """,
      },
      breaking: Way {
        label: "Tell him that you mustn't",
        outcome: """
          It's a marvelous knee, and you take stairs for fun. Duc says that of course he
          understands, and that a knee is a knee. He says it again later, to a lamppost.
          """,
        remembered: """
          you said no to Duc's flask and got your new knee, and he answered his father's letter with
          a bottle.
          """,
      },
    }
    :hanh => BigDay {
      title: "The auditor",
      text: """
        An auditor wants to know why the clinic uses half the pills that it did. He suspects
        neglect, and he can close it down. Dr. Hanh opens the waiting room door to show him the
        treatment, and nineteen lonely people unscrew nineteen flasks. The cinema is showing, just
        once, the film in which you were an extra at twenty. You have never seen it.
        """,
      price: "four seconds of yourself at twenty",
      keeping: Way {
        label: "Start on the first flask",
        outcome: """
          You drink all nineteen, and hear about eleven grandchildren and a parrot. The auditor
          takes everyone's blood pressure, before and after, and shakes the machine. When the rest
          have gone he hangs about, and mentions that he has a flask in the car.
          """,
        remembered: """
          you drank nineteen flasks instead of seeing yourself in a film, and the auditor who came
          to close Dr. Hanh's clinic went to fetch his own.
          """,
      },
      breaking: Way {
        label: "Decline all nineteen",
        outcome: """
          There you are, behind the general, eating a peach. You had forgotten that you had a neck
          like that. At the clinic nineteen lids are screwed back on, and the auditor asks Dr. Hanh
          to spell her name.
          """,
        remembered: """
          you declined nineteen flasks to watch yourself eat a peach at twenty, and the auditor put
          Dr. Hanh in his report.
          """,
      },
    }
    :bi => BigDay {
      title: "The creditors",
      text: """
        Bi has borrowed from her whole class to expand, and they have come to the stand in a body.
        Unless they are paid now, a boy called Tuan gets the table. She has worked out that it can
        be done with one cup. Bi pours, and names the price. It is just what you have saved for the
        brass telescope in the pawnshop, and you were on your way there.
        """,
      price: "a brass telescope",
      keeping: Way {
        label: "Pay, and drink",
        outcome: """
          It is lukewarm, and has an ant in it. Bi pays off thirty-one creditors in order of height,
          and Tuan last. Then she stamps your card. Nine more at that price, and you get one free.
          """,
        remembered: """
          you paid the price of a telescope for one cup with an ant in it, and Bi settled with
          thirty-one creditors.
          """,
      },
      breaking: Way {
        label: "Say that it's too dear",
        outcome: """
          You can read the name on a barge two miles off. You can also see, very clearly, a table
          going down the lane on a boy's head, and Bi writing something in red.
          """,
        remembered: """
          you found Bi's tea too dear and bought a telescope, and a boy called Tuan carried off her
          table.
          """,
      },
    }
  }
}
