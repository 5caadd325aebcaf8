// What each neighbor builds on a vow that you never raise your voice.
import ../../rules/neighbors { Neighbor }
import ../hopes { Hope, Hopes }

pub fn hopes_of(neighbor: Neighbor) -> Hopes {
  match neighbor {
    :lan => Hopes {
      habit: Hope {
        name: "Auntie Lan's songbird",
        making: "Auntie Lan hangs her nervous bulbul over your stool, and it begins to sing.",
        upset: "Auntie Lan's bulbul lost its tail feathers, and its tune.",
      },
      stake: Hope {
        name: "Auntie Lan's peace table",
        making: "Auntie Lan has feuds settled at your table, where people must hush to hear you.",
        upset: "Two brothers left Auntie Lan's table, and went to law.",
      },
    }
    :quang => Hopes {
      habit: Hope {
        name: "Mr. Quang's hearing aid",
        making: "Mr. Quang turns his hearing aid all the way up when he sees you coming.",
        upset: "Mr. Quang's ears rang for three days.",
      },
      stake: Hope {
        name: "Mr. Quang's lip-reading",
        making: "Mr. Quang learns to lip-read from you, the one face that doesn't strain at him.",
        upset: "Mr. Quang gave up his lessons, and went back to nodding.",
      },
    }
    :mai => Hopes {
      habit: Hope {
        name: "Mai's nap",
        making: "Mai takes her ten minutes' sleep at whichever table you're at.",
        upset: "Mai woke with a ladle in her hand, and didn't nap again.",
      },
      stake: Hope {
        name: "Mai's quiet kitchen",
        making: "Mai bets her daughter that she can run a kitchen the way you talk.",
        upset: "Mai threw a colander, and said that even you did it.",
      },
    }
    :duc => Hopes {
      habit: Hope {
        name: "Duc's confessions",
        making: "Duc brings you his mistakes first, to practice owning up.",
        upset: "Duc hid a cracked mirror, as he used to.",
      },
      stake: Hope {
        name: "Duc's school books",
        making: "Duc goes back to his school books, with you to tell him when he's wrong.",
        upset: "Duc put his school books under the short leg of the bench.",
      },
    }
    :hanh => Hopes {
      habit: Hope {
        name: "Dr. Hanh's sleeping babies",
        making: "Dr. Hanh parks the babies beside you after their injections.",
        upset: "Six babies woke at once in Dr. Hanh's doorway.",
      },
      stake: Hope {
        name: "Dr. Hanh's vigils",
        making: "Dr. Hanh puts you on the list of those who sit with the dying.",
        upset: "Dr. Hanh took you off the list, and did the nights herself.",
      },
    }
    :bi => Hopes {
      habit: Hope {
        name: "Bi's report card",
        making: "Bi shows you her report card first, as a rehearsal.",
        upset: "Bi buried her report card in the school yard.",
      },
      stake: Hope {
        name: "Bi's safe place",
        making: "Bi decides that yours is the door she'll run to if anything is ever really wrong.",
        upset: "Bi ran past your door, and hid in the drum.",
      },
    }
  }
}
