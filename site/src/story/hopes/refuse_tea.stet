// What each neighbor builds on a vow that you never refuse tea.
import ../../rules/neighbors { Neighbor }
import ../hopes { Hope, Hopes }

pub fn hopes_of(neighbor: Neighbor) -> Hopes {
  match neighbor {
    :lan => Hopes {
      habit: Hope {
        name: "Auntie Lan's first cup",
        making: "Auntie Lan saves you her first cup, since a first customer's no is bad luck.",
        upset: "Auntie Lan had no luck for a week, and said so.",
      },
      stake: Hope {
        name: "Auntie Lan's own blend",
        making: "Auntie Lan puts her savings into a blend of her own, with you to taste each try.",
        upset: "Auntie Lan shut forty jars of her blend in a cupboard.",
      },
    }
    :quang => Hopes {
      habit: Hope {
        name: "Mr. Quang's second cup",
        making: "Mr. Quang gets down the second cup, which has been in its box since the funeral.",
        upset: "Mr. Quang put the second cup back in its box.",
      },
      stake: Hope {
        name: "Mr. Quang's open door",
        making: "Mr. Quang tells his son that he won't be moving to the home. He has company.",
        upset: "Mr. Quang sent for the home's brochure.",
      },
    }
    :mai => Hopes {
      habit: Hope {
        name: "Mai's window seat",
        making: "Mai sits you in the window with a pot whenever the shop looks empty.",
        upset: "Mai's window stood empty, and so did her shop.",
      },
      stake: Hope {
        name: "Mai's peace with her mother",
        making: "Mai starts inviting her mother again. You can be kept at the table between them.",
        upset: "Mai and her mother were left alone together, and said everything.",
      },
    }
    :duc => Hopes {
      habit: Hope {
        name: "Duc's tea break",
        making: """
          Duc finds that he can keep a customer waiting for as long as he keeps you talking.
          """,
        upset: "Duc had to admit that the part hadn't come.",
      },
      stake: Hope {
        name: "Duc's dry year",
        making: "Duc gives up rice wine. When he wants one, he makes tea and comes to find you.",
        upset: "Duc stood outside with the flask a while, and then went to the bar.",
      },
    }
    :hanh => Hopes {
      habit: Hope {
        name: "Dr. Hanh's quiet check-ups",
        making: "Dr. Hanh gets your pills into you by way of the teapot, with your permission.",
        upset: "Dr. Hanh's chart had a gap in it.",
      },
      stake: Hope {
        name: "Dr. Hanh's waiting room",
        making: "Dr. Hanh sends the lonely ones to offer you tea, and halves her prescriptions.",
        upset: "Dr. Hanh's waiting room filled up with people who had nothing wrong.",
      },
    }
    :bi => Hopes {
      habit: Hope {
        name: "Bi's tea trap",
        making: "Bi discovers that she can stop you anywhere, for any length of time, with a cup.",
        upset: "Bi was left holding a cup, in front of a friend she had told.",
      },
      stake: Hope {
        name: "Bi's first business",
        making: "Bi opens a tea stand, on the strength of one certain customer.",
        upset: "Bi's tea stand went into liquidation.",
      },
    }
  }
}
