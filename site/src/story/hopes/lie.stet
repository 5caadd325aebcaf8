// What each neighbor builds on a vow that you never tell a lie.
import ../../rules/neighbors { Neighbor }
import ../hopes { Hope, Hopes }

pub fn hopes_of(neighbor: Neighbor) -> Hopes {
  match neighbor {
    :lan => Hopes {
      habit: Hope {
        name: "Auntie Lan's news",
        making: "Auntie Lan runs her gossip past you, and sells what survives as certified.",
        upset: "Auntie Lan had to issue a correction.",
      },
      stake: Hope {
        name: "Auntie Lan's savings circle",
        making: "Auntie Lan starts a savings circle with no receipts. You say who has paid.",
        upset: "Eleven women took their money out of Auntie Lan's circle.",
      },
    }
    :quang => Hopes {
      habit: Hope {
        name: "Mr. Quang's guarantee",
        making: "Mr. Quang sends doubtful customers across the lane to ask you.",
        upset: "Mr. Quang's customers started asking for it in writing.",
      },
      stake: Hope {
        name: "Mr. Quang's last years at the bench",
        making: "Mr. Quang will keep working until you tell him that his hands have gone.",
        upset: "Mr. Quang looked at his hands, and had nobody to ask.",
      },
    }
    :mai => Hopes {
      habit: Hope {
        name: "Mai's salt",
        making: "Mai has you taste the broth, since everyone else just says it's lovely.",
        upset: "Mai no longer knew how much salt was too much.",
      },
      stake: Hope {
        name: "Mai's bank loan",
        making: "Mai gets a loan for a bigger kitchen, with your word as the security.",
        upset: "The bank wrote to Mai, asking for something more solid.",
      },
    }
    :duc => Hopes {
      habit: Hope {
        name: "Duc's estimates",
        making: "Duc has you stand nearby when he says that it really does need a new clutch.",
        upset: "Nobody believed Duc about the clutch.",
      },
      stake: Hope {
        name: "Duc's clean slate",
        making: "Duc applies to have his old record cleared, and names you as his character.",
        upset: "Duc's application came back, with a question mark by your name.",
      },
    }
    :hanh => Hopes {
      habit: Hope {
        name: "Dr. Hanh's needles",
        making: "Dr. Hanh has you tell the children exactly how much it will hurt.",
        upset: "It took three adults to get a child into Dr. Hanh's chair.",
      },
      stake: Hope {
        name: "Dr. Hanh's vaccination drive",
        making: "Dr. Hanh puts your face on her posters, over the words IT IS SAFE.",
        upset: "Someone drew a long nose on Dr. Hanh's posters.",
      },
    }
    :bi => Hopes {
      habit: Hope {
        name: "Bi's fact checks",
        making: "Bi brings you everything that adults have told her, to be checked.",
        upset: "Bi had to reopen the question of swallowed pips.",
      },
      stake: Hope {
        name: "Bi's big question",
        making: "Bi decides that you're the one she'll ask about her father, a little at a time.",
        upset: "Bi stopped asking about her father.",
      },
    }
  }
}
