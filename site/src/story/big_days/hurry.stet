// The big day of each stake on a vow that you never hurry.
import ../../rules/neighbors { Neighbor }
import ../big_days { BigDay, Way }

pub fn big_day_of(neighbor: Neighbor) -> BigDay {
  match neighbor {
    :lan => BigDay {
      title: "The new bell",
      text: """
        The pagoda has a new bell, with the name of Auntie Lan's sister on it, and every scooter in
        the city has come to hear. She is halfway over the road on your arm, with her eyes shut. One
        fright now and she will never leave the curb again. On the far side, a junk cart is pulling
        away with the sewing machine that you did your homework under.
        """,
      price: "the family sewing machine",
      keeping: Way {
        label: "Walk her over, step by step",
        outcome: """
          The cart turns the corner. Some time later Auntie Lan asks when you are going to start,
          and you tell her that she is on the pagoda steps. They let her ring the bell, and then
          they have to ask her to stop.
          """,
        remembered: """
          you let the family sewing machine go by on a junk cart, and walked Auntie Lan through
          every scooter in the city to ring her sister's bell.
          """,
      },
      breaking: Way {
        label: "Tow her after the cart",
        outcome: """
          It still has your tooth marks on the treadle. Auntie Lan does three lanes with her feet
          hardly touching, and opens her eyes in front of a bus. She comes back over the road by
          taxi.
          """,
        remembered: """
          you towed Auntie Lan across three lanes after a sewing machine, and she came back over the
          road by taxi.
          """,
      },
    }
    :quang => BigDay {
      title: "The Clockmakers' Guild",
      text: """
        Three men from the Guild have come to time the great pendulum against your walk, from the
        pump to the pole. A clock gets one trial, and Mr. Quang will never make another. He stands
        behind them, not breathing. You are ten steps in when your telephone starts, upstairs. It
        can only be your brother, who calls once in ten years and lets it ring eight times.
        """,
      price: "a call from your brother",
      keeping: Way {
        label: "Walk on to the pole",
        outcome: """
          It rings eight times, and you take one step to each. The three men compare watches, and
          the eldest removes his hat. Mr. Quang says that it isn't finished, of course, and has to
          go and look at a wall.
          """,
        remembered: """
          you let your brother ring and walked on to the pole, and the Clockmakers' Guild took off
          its hat to Mr. Quang.
          """,
      },
      breaking: Way {
        label: "Bolt for the telephone",
        outcome: """
          You get it on the eighth. He sounds exactly the same, and you talk for an hour. Down in
          the lane, the Guild writes that the clock is slow by about half, and gives Mr. Quang the
          carbon.
          """,
        remembered: """
          you bolted for the telephone and had an hour of your brother, and the Guild wrote down
          that Mr. Quang's masterpiece was slow.
          """,
      },
    }
    :mai => BigDay {
      title: "The wedding order",
      text: """
        It is Mai's first wedding: sixty bowls, with the rent spent on beef, and a whole street
        waiting to see whether it should order too. You have the first six on a tray, and Mai is at
        your heels with the herbs. At the corner a truck of durians has tipped over, and the driver
        is telling people to help themselves. You love durian more than you have loved most people.
        """,
      price: "all the durian you could carry",
      keeping: Way {
        label: "Carry the bowls as usual",
        outcome: """
          You go past ten times, and the heap is smaller each time. By the last there is only the
          smell. The bride's mother runs a finger round sixty rims, looks at it, and asks Mai if she
          does funerals.
          """,
        remembered: """
          you carried sixty bowls past a heap of free durians without spilling a drop, and Mai got
          the orders of a whole street.
          """,
      },
      breaking: Way {
        label: "Trot, and get back for the durians",
        outcome: """
          You get four, and they are like custard made by angels. The bowls reach the top table with
          noodles in them, and nothing else. Mai can see where the broth went, all the way back to
          her door.
          """,
        remembered: """
          you trotted through a wedding for the sake of four durians, and Mai's broth went down the
          street instead of the guests.
          """,
      },
    }
    :duc => BigDay {
      title: "The examiner",
      text: """
        An examiner has come to license the riding school, and Duc has pawned his tools to pay the
        fee. Twelve pupils are to go round you while you cross the yard. Duc drops the flag. Over
        the road, a woman is pinning up a card for the ground-floor room with the lemon tree, which
        you have wanted since you came. A young couple have seen it too.
        """,
      price: "a room with a lemon tree",
      keeping: Way {
        label: "Go on being the cone",
        outcome: """
          Twelve pupils pour round you like soup round a spoon. The examiner tries it himself,
          twice, for pleasure, and signs. Duc has never had a certificate before, and holds it by
          the edges. The young couple cut down the tree.
          """,
        remembered: """
          you stayed a traffic cone while the room with the lemon tree was let to strangers, and
          Duc's riding school got its license.
          """,
      },
      breaking: Way {
        label: "Beat them to the card",
        outcome: """
          You win by an elbow, and the room smells just as you thought it would. Behind you, twelve
          beginners have been taught to aim at where you won't be. The examiner is helped out of a
          barrel.
          """,
        remembered: """
          you sprinted for the room with the lemon tree and got it, and Duc's pupils ran the
          examiner into a barrel.
          """,
      },
    }
    :hanh => BigDay {
      title: "The tape",
      text: """
        Dr. Hanh has been to a doctor. He has wired her to a tape, and unless he finds one quiet
        hour on it, she is to give up the clinic. She has fallen into step with you, and there are
        ten minutes to go. Some boys run by with the news that there is a dolphin under the bridge,
        heading out. You saw one there when you were six, and have never been believed.
        """,
      price: "the last dolphin in the river",
      keeping: Way {
        label: "Finish the hour",
        outcome: """
          You reach the bridge in time to be told how big it was. The specialist goes through the
          tape, finds sixty minutes like a calm sea, and asks if it came unplugged. Dr. Hanh has
          that part framed.
          """,
        remembered: """
          you strolled on while the last dolphin left the river, and Dr. Hanh had the one quiet hour
          that let her keep her clinic.
          """,
      },
      breaking: Way {
        label: "Run for the bridge",
        outcome: """
          It rolls over and looks at you, and it is just as you always said. Dr. Hanh has kept up
          without thinking. The tape looks like a saw, and she is put on pills that she wouldn't
          give to a horse.
          """,
        remembered: """
          you ran to the bridge and saw your dolphin, and Dr. Hanh ran with you and was put on
          pills.
          """,
      },
    }
    :bi => BigDay {
      title: "The headmistress",
      text: """
        The headmistress doesn't hold with children coming in by themselves, and has come to the
        gate to see how it's done. One wrong step, and Bi will be led by the hand until she is
        twelve. Bi is level with your pocket, in the middle of the road. So, for a moment, is a
        stout man. He makes off with your wallet, at what he believes to be a run.
        """,
      price: "a full wallet",
      keeping: Way {
        label: "Stay level with Bi",
        outcome: """
          He has to rest twice, and still gets away. Bi arrives at the gate like a ship coming in.
          The headmistress looks for something to write in her book, and in the end puts the date.
          """,
        remembered: """
          you watched a very slow thief get away with your wallet, and Bi walked in at the school
          gate with nobody holding her hand.
          """,
      },
      breaking: Way {
        label: "Run him down",
        outcome: """
          It takes nine strides, and he apologizes. Bi does as she has always been told, and stays
          level with you, straight across the front of a brick truck. It stops. The headmistress has
          already opened her book.
          """,
        remembered: """
          you ran down a pickpocket with Bi keeping level, and the headmistress had a word with her
          mother.
          """,
      },
    }
  }
}
