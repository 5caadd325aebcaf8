// What each neighbor builds on a vow that you never give away a secret.
import ../../rules/neighbors { Neighbor }
import ../hopes { Hope, Hopes }

pub fn hopes_of(neighbor: Neighbor) -> Hopes {
  match neighbor {
    :lan => Hopes {
      habit: Hope {
        name: "Auntie Lan's overflow",
        making: "Auntie Lan tells you the things that she would otherwise burst with.",
        upset: "Auntie Lan burst, and two engagements were called off.",
      },
      stake: Hope {
        name: "Auntie Lan's unsent letters",
        making: "Auntie Lan gives you forty years of unsent letters, to keep under your bed.",
        upset: "Auntie Lan came for her letters, and lit the stove with some.",
      },
    }
    :quang => Hopes {
      habit: Hope {
        name: "Mr. Quang's battery watch",
        making: "Mr. Quang lets you see that his own watch runs on a battery.",
        upset: "Mr. Quang took to wearing long sleeves.",
      },
      stake: Hope {
        name: "Mr. Quang's will",
        making: "Mr. Quang tells you, and no one else, which clock the gold is in.",
        upset: "Mr. Quang sat up all night, moving the gold from clock to clock.",
      },
    }
    :mai => Hopes {
      habit: Hope {
        name: "Mai's stock cube",
        making: "Mai stops hiding the one stock cube when you come into the kitchen.",
        upset: "Mai started cooking with the shutters down.",
      },
      stake: Hope {
        name: "Mai's rainy-day tin",
        making: "Mai keeps Bi's college money with you, where her relations can't hear of it.",
        upset: "Mai took the tin home, and a cousin found it in a week.",
      },
    }
    :duc => Hopes {
      habit: Hope {
        name: "Duc's poems",
        making: "Duc starts reading you his poems, with an engine running.",
        upset: "Duc used his poems to wipe a dipstick.",
      },
      stake: Hope {
        name: "Duc's proposal",
        making: "Duc buys a ring, and rehearses on you every week.",
        upset: "Duc took the ring back to the shop.",
      },
    }
    :hanh => Hopes {
      habit: Hope {
        name: "Dr. Hanh's cigarette",
        making: "Dr. Hanh has her one cigarette a week on your back step.",
        upset: "Dr. Hanh was seen eating mints, angrily.",
      },
      stake: Hope {
        name: "Dr. Hanh's back door",
        making: "Dr. Hanh sees patients in your kitchen, if they can't be seen at a clinic.",
        upset: "A girl who needed Dr. Hanh got as far as your gate, and turned back.",
      },
    }
    :bi => Hopes {
      habit: Hope {
        name: "Bi's hiding place",
        making: "Bi hides behind you in hide-and-seek, and is never found.",
        upset: "Bi was found first, twice running.",
      },
      stake: Hope {
        name: "Bi's secret society",
        making: "Bi founds a secret society, and makes you its archive.",
        upset: "Bi's society was dissolved, and the password eaten.",
      },
    }
  }
}
