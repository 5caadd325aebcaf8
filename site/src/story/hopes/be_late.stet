// What each neighbor builds on a vow that you never turn up late.
import ../../rules/neighbors { Neighbor }
import ../hopes { Hope, Hopes }

pub fn hopes_of(neighbor: Neighbor) -> Hopes {
  match neighbor {
    :lan => Hopes {
      habit: Hope {
        name: "Auntie Lan's alarm clock",
        making: "Auntie Lan sells her alarm clock, and gets up when you knock.",
        upset: "Auntie Lan slept through her best trade.",
      },
      stake: Hope {
        name: "Auntie Lan's day off",
        making: "Auntie Lan takes her first days off in thirty years, with you to open the stall.",
        upset: "Auntie Lan came back to a queue and a cold stove.",
      },
    }
    :quang => Hopes {
      habit: Hope {
        name: "Mr. Quang's chessboard",
        making: "Mr. Quang makes his first move a minute before you're due, and starts your clock.",
        upset: "Mr. Quang won on time, and hated it.",
      },
      stake: Hope {
        name: "Mr. Quang's eye drops",
        making: "Mr. Quang agrees to the eye operation, since you'll come to do the drops.",
        upset: "Mr. Quang missed his drops, and spent a month in dark glasses.",
      },
    }
    :mai => Hopes {
      habit: Hope {
        name: "Mai's ready bowl",
        making: "Mai has your bowl on the table before you come through the door.",
        upset: "Mai watched a bowl of her best go cold.",
      },
      stake: Hope {
        name: "Mai's bookkeeping course",
        making: "Mai signs up for a course, since you'll be there to take over the ladle.",
        upset: "Mai missed her examination, with her coat on.",
      },
    }
    :duc => Hopes {
      habit: Hope {
        name: "Duc's ladder",
        making: "Duc goes up on the roof and lets the ladder be borrowed. You'll be along.",
        upset: "Duc spent a long time on the roof.",
      },
      stake: Hope {
        name: "Duc's airport run",
        making: "Duc takes a contract to meet the planes, with you to mind the garage.",
        upset: "Duc couldn't leave, and a plane was met by nobody.",
      },
    }
    :hanh => Hopes {
      habit: Hope {
        name: "Dr. Hanh's first appointment",
        making: "Dr. Hanh books you first, so that at least one thing starts on time.",
        upset: "Dr. Hanh ran behind until midnight.",
      },
      stake: Hope {
        name: "Dr. Hanh's insulin round",
        making: "Dr. Hanh trusts you with the insulin round, on all five staircases.",
        upset: "Dr. Hanh did five staircases at a run, and took back the cool box.",
      },
    }
    :bi => Hopes {
      habit: Hope {
        name: "Bi's countdown",
        making: "Bi wins sweets by betting on the second that you'll come round the corner.",
        upset: "Bi lost a month's sweets to a boy called Tuan.",
      },
      stake: Hope {
        name: "Bi's seat at the concert",
        making: "Bi takes the solo in the school concert, because she can sing it to you.",
        upset: "Bi sang half a verse to an empty chair, and stopped.",
      },
    }
  }
}
