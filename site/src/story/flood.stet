// The last scene of every life. It offers a way out for each of your vows, and no others.
import ../rules/neighbors { Neighbor }
import ../rules/occasion { Choice, Scene }
import ../rules/vows { Deed, Vows }

const opening = """
  The river has come over the wall. Everyone is in the boat but Mr. Quang, who has bolted himself in
  with his clocks, and will talk only to you. Nobody is leaving without him.
  """

pub fn scene(vows: Vows) -> Scene {
  rescues = vows.map(vow => rescue_by(vow.deed))
  Scene {
    title: "The flood",
    cast: [Neighbor.quang, :lan, :mai, :duc, :hanh, :bi],
    text: "{opening} {rescues.map(rescue => rescue.hint).join(" ")}",
    choices: rescues.map(rescue => rescue.choice),
  }
}

// A way to get Mr. Quang out, and the sentence of the scene that hints at it.
data Rescue { hint: Text, choice: Choice }

fn rescue_by(deed: Deed) -> Rescue {
  match deed {
    :hurry => Rescue {
      hint: """
        The crowbar is at the far end of the lane, and you could just get there and back.
        """,
      choice: Choice {
        label: "Run for the crowbar",
        deed,
        outcome: """
          You go down the lane like a thrown stone, and come back the same way. The door gives. He
          is carried out protesting, with a clock under each arm.
          """,
      },
    }
    :refuse_tea => Rescue {
      hint: """
        If you knocked at the hatch he would pass you a cup, and he could never stay in a house
        where his tea had been refused.
        """,
      choice: Choice {
        label: "Refuse his tea",
        deed,
        outcome: """
          You set it down on the water, and it floats away. The bolt slams back. He wades out to ask
          what you mean by it, and Duc gets him round the waist.
          """,
      },
    }
    :lie => Rescue {
      hint: """
        He would come out at once if you said that Bi was missing.
        """,
      choice: Choice {
        label: "Tell him Bi is missing",
        deed,
        outcome: """
          He is through the door before you finish, eighty years old and calling her name. She waves
          to him from the boat. He sits down in it, and doesn't look at you.
          """,
      },
    }
    :shout => Rescue {
      hint: """
        He was a soldier once, and his legs would still obey a sergeant's roar.
        """,
      choice: Choice {
        label: "Order him out",
        deed,
        outcome: """
          It comes up from the soles of your feet. The bolt is drawn and he is standing at attention
          in the flood before he knows who spoke.
          """,
      },
    }
    :tell_secret => Rescue {
      hint: """
        He says nobody would miss him, and you know what Auntie Lan has hidden for forty years.
        """,
      choice: Choice {
        label: "Tell him that she loves him",
        deed,
        outcome: """
          There is a long quiet. “Since when?” says the door. You tell it. He comes out with his
          hair combed, and in the boat Auntie Lan covers her face.
          """,
      },
    }
    :be_late => Rescue {
      hint: """
        He'd come by himself if you sat with him an hour, but you swore to be at the dike by then
        with the pump-house key.
        """,
      choice: Choice {
        label: "Sit with him until he's ready",
        deed,
        outcome: """
          You sit on the step with the river in your lap, and listen to the clocks stop one by one.
          Then he takes your arm. At the dike they have had to break the lock.
          """,
      },
    }
  }
}
