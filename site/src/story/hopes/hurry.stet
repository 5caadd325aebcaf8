// What each neighbor builds on a vow that you never hurry.
import ../../rules/neighbors { Neighbor }
import ../hopes { Hope, Hopes }

pub fn hopes_of(neighbor: Neighbor) -> Hopes {
  match neighbor {
    :lan => Hopes {
      habit: Hope {
        name: "Auntie Lan's kettle",
        making: "Auntie Lan puts the kettle on when you turn the corner, and it boils as you sit.",
        upset: "Auntie Lan's kettle boiled dry.",
      },
      stake: Hope {
        name: "Auntie Lan's walks to the pagoda",
        making: """
          Auntie Lan, who has been afraid of the road for years, starts crossing on your arm.
          """,
        upset: "Auntie Lan stood an hour at the curb, and went home.",
      },
    }
    :quang => Hopes {
      habit: Hope {
        name: "Mr. Quang's time check",
        making: "Mr. Quang checks his clocks against your walk from the pump to the pole.",
        upset: "Every clock in Mr. Quang's shop was set nine minutes fast.",
      },
      stake: Hope {
        name: "Mr. Quang's great pendulum",
        making: "Mr. Quang begins his masterpiece, a clock whose pendulum is cut to your step.",
        upset: "Mr. Quang put a sheet over his masterpiece.",
      },
    }
    :mai => Hopes {
      habit: Hope {
        name: "Mai's soft eggs",
        making: "Mai drops the eggs in as you pass the tea stall, and lifts them as you pass her.",
        upset: "Mai served forty eggs raw.",
      },
      stake: Hope {
        name: "Mai's deliveries",
        making: "Mai starts a delivery service, since you can carry six full bowls and not spill.",
        upset: "Mai refunded a whole street's orders.",
      },
    }
    :duc => Hopes {
      habit: Hope {
        name: "Duc's line through the crossing",
        making: "Duc stops braking for you. He just aims at where you won't be.",
        upset: "Duc aimed at where you wouldn't be, and there you were.",
      },
      stake: Hope {
        name: "Duc's riding school",
        making: "Duc opens a riding school, and uses you as the traffic cone.",
        upset: "Duc's pupils scattered into the melons, and asked for their money back.",
      },
    }
    :hanh => Hopes {
      habit: Hope {
        name: "Dr. Hanh's walking cure",
        making: "Dr. Hanh tells her heart patients to walk behind you and not overtake.",
        upset: "Three of Dr. Hanh's heart patients tried to keep up.",
      },
      stake: Hope {
        name: "Dr. Hanh's hour off",
        making: "Dr. Hanh starts taking an hour off, and spends it walking beside you.",
        upset: "Dr. Hanh went back to eating over the sink.",
      },
    }
    :bi => Hopes {
      habit: Hope {
        name: "Bi's moving shade",
        making: "Bi walks in your shadow, reading, without ever looking up.",
        upset: "Bi walked into a pole, halfway through a chapter.",
      },
      stake: Hope {
        name: "Bi's walk to school",
        making: "Bi is allowed to go to school without her mother, if she stays level with you.",
        upset: "Bi had to be walked to school again, by the hand, in front of everyone.",
      },
    }
  }
}
