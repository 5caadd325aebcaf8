// The big day of each stake on a vow that you never turn up late.
import ../../rules/neighbors { Neighbor }
import ../big_days { BigDay, Way }

pub fn big_day_of(neighbor: Neighbor) -> BigDay {
  match neighbor {
    :lan => BigDay {
      title: "The excursion",
      text: """
        The excursion bus leaves for the zoo on the hour, and you have promised to be behind the
        stall by then. Auntie Lan has her face against its back window. If it pulls out on an empty
        stall, she will never dare to leave it again. You are passing the bonesetter's, in good
        time, when he puts his head out. He has a list two years long, and someone has just died. He
        could do your back now.
        """,
      price: "a cure for your back",
      keeping: Way {
        label: "Carry on to the stall",
        outcome: """
          You are tying on the apron, in the shape of a question mark, as the driver starts up.
          Auntie Lan turns round in her seat and faces the front. She comes home with a balloon, and
          asks what you're doing next month.
          """,
        remembered: """
          you walked past a cure for your back to open the stall on the hour, and Auntie Lan went to
          the zoo and came home with a balloon.
          """,
      },
      breaking: Way {
        label: "Get on his table",
        outcome: """
          There is a noise like a cart going over a bridge, and you are two inches taller. Auntie
          Lan watches the empty stall until the bus turns the corner. She sees it all the way round
          the zoo, in every cage.
          """,
        remembered: """
          you stopped to have your back cured, and Auntie Lan went all round the zoo seeing nothing
          but an empty stall.
          """,
      },
    }
    :quang => BigDay {
      title: "The bandages",
      text: """
        The bandages come off on the hour, and the first drops must go in at once, or the surgeon
        won't answer for the eye. Mr. Quang is in his doorway, listening for your step. You are at
        the card table opposite, with the hand that you have waited for all your life, against a man
        who has been beating you for years and explaining how. He has started to think. If you get
        up, it's void.
        """,
      price: "the best hand you were ever dealt",
      keeping: Way {
        label: "Lay it face down, and go",
        outcome: """
          Your opponent shuffles it in without looking. Across the lane you unwind the gauze, and
          count three drops. The first thing that Mr. Quang sees is you, and the second is ninety
          clocks, striking. “That one's fast,” he says, and weeps out the drops, and you do them
          again.
          """,
        remembered: """
          you threw in the best hand of your life to do the drops on the hour, and Mr. Quang looked
          up and saw his clocks.
          """,
      },
      breaking: Way {
        label: "Wait, and play the hand",
        outcome: """
          He thinks for forty minutes, and then you lay them down one at a time. They will talk of
          it for years. Mr. Quang has heard ninety clocks strike, and has tried to do it himself,
          and most of it is in his ear.
          """,
        remembered: """
          you stayed to play the best hand of your life, and Mr. Quang tried to do his own drops and
          nearly lost the eye.
          """,
      },
    }
    :mai => BigDay {
      title: "The first paper",
      text: """
        They lock the hall when the first paper starts, and there's no refund on the course. Mai is
        in the doorway with her coat on and the ladle in her hand, and can't put it down until you
        take it. Your bus is drawing up outside, on time. The old man beside you has just found out
        your name. He served with your father, and was with him at the end. He is going on to the
        terminus. “It was like this,” he says.
        """,
      price: "the rest of a story about your father",
      keeping: Way {
        label: "Get off at your stop",
        outcome: """
          He is still talking as the doors close. You take the ladle, warm from her hand, and she
          goes off muttering about depreciation. She comes top in the first paper, and goes through
          the second one's syllabus like a cleaver.
          """,
        remembered: """
          you got off a bus in the middle of the only story about your father, and Mai handed you
          the ladle and came top in her first paper.
          """,
      },
      breaking: Way {
        label: "Stay on to the terminus",
        outcome: """
          He was brave, it turns out, and rather funny, and he had your picture in his hat. Mai sees
          you go by in the window, nodding. She stands there until the broth needs skimming, and
          then she skims it.
          """,
        remembered: """
          you rode to the terminus to hear how your father died, and Mai watched the bus go by with
          the ladle in her hand.
          """,
      },
    }
    :duc => BigDay {
      title: "The chairman's plane",
      text: """
        The airline's chairman is on the next plane, and will keep the contract or tear it up by
        who's there to meet him. Duc is outside the garage in a peaked cap, with eleven customers'
        scooters and a shutter that won't lock. You are due in ten minutes, and it's a ten-minute
        walk. You have queued since yesterday for a passport, to see your sister. You are number 88,
        and they have just called 85.
        """,
      price: "a visit to your sister overseas",
      keeping: Way {
        label: "Give your ticket to number 89",
        outcome: """
          The list will open again in five years. Duc is pulling out as you come round the corner,
          since he had never thought of looking to see. The chairman has been met late in forty
          countries, and gives him the freight as well.
          """,
        remembered: """
          you gave away your place in the passport queue to mind the garage, and Duc met the
          chairman's plane and kept his contract.
          """,
      },
      breaking: Way {
        label: "Wait for your number",
        outcome: """
          Number 86 has a complicated name. But you get it, and your sister has gone gray and is
          just the same. Duc stands at the curb with the engine running, and watches a plane come
          down behind the roofs.
          """,
        remembered: """
          you waited for your passport and saw your sister, and Duc stood in his cap and watched the
          chairman's plane come down.
          """,
      },
    }
    :hanh => BigDay {
      title: "The twins",
      text: """
        Dr. Hanh is at the clinic window with her gloves on, between one twin and the next. For once
        she can't cover for you. The cool box is on the step, you are due to collect it now, and
        five people upstairs have already eaten. In the square a band has started a slow one.
        Someone whom you have been failing to ask for a year has crossed the whole floor, on the eve
        of moving away, and asked you.
        """,
      price: "a dance you had waited a year for",
      keeping: Way {
        label: "Bow, and go for the cool box",
        outcome: """
          You can hear the tune from all five staircases, a little fainter on each. Everyone gets
          their needle on the dot. Dr. Hanh has seen the box go from the step, and gives her whole
          mind to the second twin, who needs it. They name him after you.
          """,
        remembered: """
          you bowed out of a dance to do five staircases on time, and Dr. Hanh stayed with the
          second twin, who has your name.
          """,
      },
      breaking: Way {
        label: "Have the dance",
        outcome: """
          It is everything you thought, and the band plays it twice. Dr. Hanh looks at the box on
          the step, and at the mother, and has to choose. Everyone lives. She tells you so later, in
          just those words.
          """,
        remembered: """
          you had your dance while the cool box sat on the step, and Dr. Hanh had to choose between
          five patients and a twin.
          """,
      },
    }
    :bi => BigDay {
      title: "The concert",
      text: """
        The solo comes first, on the hour, in the school yard. Bi has one eye at the gap in the
        curtain, and her sandal on a chair in the front row. She can do it if she sings it to you.
        Without you she will dry up in front of three hundred people, and never try again. You are
        next door at the flower show, where your kumquat has won, after nine years of coming second.
        Winners must be present. The mayor is still speaking.
        """,
      price: "first prize for kumquats",
      keeping: Way {
        label: "Leave the mayor to it",
        outcome: """
          The cup goes to the usual man. You are moving the sandal as the curtain opens. Bi starts
          in a voice like a gnat's, finds you, and lets out a note that lifts the pigeons off the
          roof. She has put her name down for the next one before they stop clapping.
          """,
        remembered: """
          you walked out on first prize for kumquats to be in the front row, and Bi sang her solo to
          you, right to the end.
          """,
      },
      breaking: Way {
        label: "Stay for the cup",
        outcome: """
          It has two handles, and the usual man has to clap. Over the wall a piano plays the same
          four bars three times. When you get there they are doing the dance of the vegetables, and
          Bi has come out for her sandal.
          """,
        remembered: """
          you stayed to be given a cup for kumquats, and Bi's solo got no further than the empty
          chair.
          """,
      },
    }
  }
}
