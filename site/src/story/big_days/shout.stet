// The big day of each stake on a vow that you never raise your voice.
import ../../rules/neighbors { Neighbor }
import ../big_days { BigDay, Way }

pub fn big_day_of(neighbor: Neighbor) -> BigDay {
  match neighbor {
    :lan => BigDay {
      title: "The two brothers",
      text: """
        After nineteen years, two brothers are about to shake hands at your table. The police have
        said that one more brawl will close the stall, and Auntie Lan is holding down the
        tablecloth. Then you hear the terms. They will share their mother's plot by building on it,
        four floors high, between your window and the river. They are so pleased that only a bellow
        would get a word in.
        """,
      price: "a view of the river",
      keeping: Way {
        label: "Murmur that it's your view",
        outcome: """
          They lean in, say “Pardon?”, find their heads touching, and burst into tears. It is a
          well-made wall, and you get to know it. Auntie Lan has a sign painted, and takes bookings
          from other districts.
          """,
        remembered: """
          you murmured while two brothers built over your view, and Auntie Lan's table ended a feud
          of nineteen years.
          """,
      },
      breaking: Way {
        label: "“NOT THERE!”",
        outcome: """
          The elder says that he never wanted it there. The younger asks whose idea it was, then.
          You can still see the river, and for a moment you can see one of Auntie Lan's stools, on
          its way into it.
          """,
        remembered: """
          you bellowed at two brothers and saved your view, and they finished their talk with Auntie
          Lan's stools.
          """,
      },
    }
    :quang => BigDay {
      title: "The crucible",
      text: """
        Mr. Quang has taken out his hearing aid. If he can't read one whole sentence now, he says,
        he is too old, and will stop pretending. He is melting scrap while he waits, and he is
        watching your mouth. That is why he hasn't noticed that the next thing in his tongs is your
        swimming medal, left for a polish. It's the only thing you ever won. A real yell would still
        get through.
        """,
      price: "the only medal you ever won",
      keeping: Way {
        label: "Shape the words clearly",
        outcome: """
          It takes three goes. “That… is… my… medal,” says Mr. Quang, and his whole face lights up.
          “That is my medal! I got all of it!” He shakes your hand. Then he thinks about it, and
          looks into the crucible.
          """,
        remembered: """
          you let your medal melt sooner than yell, and Mr. Quang read his first whole sentence,
          which was about the medal.
          """,
      },
      breaking: Way {
        label: "Yell",
        outcome: """
          The medal is only a little warm. Mr. Quang has seen your face go the same shape as
          everyone else's, and couldn't read a thing on it. He puts his hearing aid back in, and
          nods.
          """,
        remembered: """
          you yelled and saved your swimming medal, and Mr. Quang decided that he was too old to
          learn.
          """,
      },
    }
    :mai => BigDay {
      title: "The forty pilgrims",
      text: """
        It is the last hour of Mai's bet with her daughter, and forty pilgrims have come in at once.
        If she shouts now, she says, then she has turned into her own mother, and there's no help
        for it. She is getting through it by watching your face. Someone snaps his fingers at you
        for a spoon. It is the manager who sacked you after thirty years, and he doesn't know you.
        You have had the speech ready ever since, and it isn't a quiet one.
        """,
      price: "the last word with your old manager",
      keeping: Way {
        label: "Pass him a spoon",
        outcome: """
          He says that it's wet. Mai knows who he is, and she sees you dry it. When the new boy
          drops eleven bowls, she breathes in, and says, “Oh dear.” The bet is won, and she goes
          double or nothing.
          """,
        remembered: """
          you passed a spoon to the man who sacked you, and Mai fed forty pilgrims without raising
          her voice and won her bet.
          """,
      },
      breaking: Way {
        label: "Give him the speech",
        outcome: """
          It has four parts, and you don't drop a word. He leaves backwards. You have never felt so
          well. It goes through the kitchen like a lit match, and Mai, with six minutes left, turns
          on the new boy.
          """,
        remembered: """
          you gave your old manager the whole speech, and Mai caught it from you and lost her bet
          with six minutes to go.
          """,
      },
    }
    :duc => BigDay {
      title: "Fractions",
      text: """
        Duc has one try left at the school certificate, and it all hangs on fractions. He is across
        the bench from you with a gasket cut in eight, and for the first time in his life something
        is about to go in. One loud noise and it will be gone. Over the road they are auctioning the
        ferryman's things, and his blue rowing boat is going for the price of a hat. You have the
        money. They'd hear a shout.
        """,
      price: "a blue rowing boat",
      keeping: Way {
        label: "Say softly, “Try it again”",
        outcome: """
          The hammer falls, and the boat goes to be a flower bed. “It's the same gasket,” says Duc
          slowly. “It's just more bits.” He does the whole page, passes by four marks, and asks you
          what algebra is.
          """,
        remembered: """
          you let a blue boat go for the price of a hat, and in the quiet Duc understood fractions
          and passed his certificate.
          """,
      },
      breaking: Way {
        label: "Shout a bid",
        outcome: """
          She is yours, and she rows like a dream. When you turn round, Duc has his arm over his
          head, and is nine years old. He looks at the eight pieces, and they are just a broken
          gasket.
          """,
        remembered: """
          you shouted a bid over Duc's head and got your boat, and he lost hold of fractions just as
          he had them.
          """,
      },
    }
    :hanh => BigDay {
      title: "The old porter",
      text: """
        The old porter is dying in the clinic's front room, and he is afraid of it. Dr. Hanh has his
        other wrist. She gave him her word that it would be gentle, and she has nothing left to do
        it with but your voice. You have got him as far as the village where he was born. Through
        the window you see your old yellow dog, lost these two years, trotting by the end of the
        lane. He always came to a shout.
        """,
      price: "an old yellow dog",
      keeping: Way {
        label: "Go on about the village",
        outcome: """
          The dog looks fat, and has somebody's collar on. He turns the corner. You take the porter
          down to the water, past the buffaloes, and somewhere along there he stops. Dr. Hanh
          doesn't look at her watch for quite some time.
          """,
        remembered: """
          you let your lost dog go by the window and talked the old porter home, as gently as Dr.
          Hanh had promised him.
          """,
      },
      breaking: Way {
        label: "Call the dog",
        outcome: """
          He comes through the window like a thrown rug, and he hasn't forgotten a thing. The porter
          wakes, and asks who's shouting, and what he has done. Dr. Hanh is still telling him that
          it's nothing when he goes.
          """,
        remembered: """
          you called out and got your dog back, and the old porter died frightened, after Dr. Hanh
          had promised him that he wouldn't.
          """,
      },
    }
    :bi => BigDay {
      title: "The ruler",
      text: """
        It has happened: something is really wrong. Bi is wedged behind your door, across from the
        school gate, with one hand in her armpit. She has got as far as “The new teacher has a
        ruler,” in a whisper. At one loud sound she will bolt, and never tell anyone. Outside, men
        from the council have mistaken the number, and are starting a saw under the frangipani that
        you grew from a stick.
        """,
      price: "the frangipani outside your window",
      keeping: Way {
        label: "Whisper, “Go on”",
        outcome: """
          It takes as long to tell as the tree does to come down. Then she shows you the hand, and
          then, with you beside her, she shows the headmistress. The new teacher takes up insurance.
          Bi brings you a stick, in a jar.
          """,
        remembered: """
          you let your frangipani be felled while Bi whispered about a ruler, and that teacher never
          taught again.
          """,
      },
      breaking: Way {
        label: "Stop the saw",
        outcome: """
          They hear you over the motor, and are very sorry. It flowers better than ever. When you
          look behind the door there is one sandal there, and Bi does her writing left-handed for
          the rest of the term.
          """,
        remembered: """
          you roared at a saw and saved your frangipani, and Bi bolted without telling what had
          happened to her hand.
          """,
      },
    }
  }
}
