// The big day of each stake on a vow that you never give away a secret.
import ../../rules/neighbors { Neighbor }
import ../big_days { BigDay, Way }

pub fn big_day_of(neighbor: Neighbor) -> BigDay {
  match neighbor {
    :lan => BigDay {
      title: "The publisher",
      text: """
        A publisher has heard that you have something under your bed, and has tracked you to the
        stall. She doesn't need names. One page, from memory, and she will also bring out your
        memoirs, which nine firms have returned. She has a sample of the cloth. Auntie Lan is an
        arm's length away, drying one glass. The lane would know her way of putting things at once,
        and she could never face it again.
        """,
      price: "your memoirs in green cloth",
      keeping: Way {
        label: "Say that your bed is your own affair",
        outcome: """
          The publisher leaves you the sample, which makes a good bookmark. Auntie Lan has dried the
          glass until it squeaks. Later she brings round one more envelope for the box, and this one
          has your name on it. You aren't to read it.
          """,
        remembered: """
          you sent away the only publisher who ever wanted your memoirs, and what Auntie Lan had
          given you stayed under the bed.
          """,
      },
      breaking: Way {
        label: "Recite the one about the bicycle",
        outcome: """
          The publisher cries, and your book comes out in green, and is bought by forty people. You
          had hardly reached the second line when every head at the stall turned the same way.
          Auntie Lan puts the glass down very carefully.
          """,
        remembered: """
          you recited one of Auntie Lan's letters to get your memoirs printed, and the whole stall
          knew by the second line whose it was.
          """,
      },
    }
    :quang => BigDay {
      title: "The nephew",
      text: """
        A nephew has turned up, full of affection, and has been told that he may have any clock in
        the shop. There are ninety. He takes you aside, and shows you three years' rent in a rubber
        band. You needn't say a word, he says, only look. What's in that clock is all that the old
        man has to be old on. Mr. Quang can see you both in the glass of a barometer, and has just
        realized what he's done.
        """,
      price: "three years' rent",
      keeping: Way {
        label: "Look at your shoes",
        outcome: """
          You look at them for fifty minutes, and notice a good deal. The nephew hefts one clock
          after another, and staggers off with the heaviest, which is full of lead. Mr. Quang sets
          the barometer to Fair.
          """,
        remembered: """
          you looked at your shoes for fifty minutes sooner than take three years' rent, and Mr.
          Quang's nephew carried off a clock full of lead.
          """,
      },
      breaking: Way {
        label: "Glance at the right clock",
        outcome: """
          It is a very small glance, and the money is in your pocket before it's over. Mr. Quang
          gets there first, and has to go back on his word, with both arms round the thing. Now
          everybody knows why.
          """,
        remembered: """
          you sold one glance for three years' rent, and Mr. Quang had to hold on to a clock with
          both arms in front of his nephew.
          """,
      },
    }
    :mai => BigDay {
      title: "The ostriches",
      text: """
        Mai's brother has a scheme involving ostriches, and a feeling that she has something put by.
        She has never been able to refuse him to his face, and it would be the end of her daughter's
        college. He buys you a bowl. He works at the cemetery office, and he happens to know that
        the plot beside your mother's has come free. You have been asking for twenty years. Mai has
        stopped chopping.
        """,
      price: "the plot beside your mother's",
      keeping: Way {
        label: "Ask to hear more about ostriches",
        outcome: """
          He asks in six different ways, and you learn a lot about the eggs. The plot goes to a tax
          inspector. The ostriches are bought with somebody else's money, and run away. Mai puts so
          much beef in your next bowl that it won't stir.
          """,
        remembered: """
          you gave up the plot beside your mother's and talked about ostriches, and Mai's brother
          went home with none of the college money.
          """,
      },
      breaking: Way {
        label: "Tell him about the tin",
        outcome: """
          It's on the slope, with a bit of shade, and you go and lie on it to try the view. He is
          holding both of Mai's hands before you have left the shop, and calling her little sister.
          """,
        remembered: """
          you told Mai's brother about the tin for the plot beside your mother's, and a good part of
          a college education went on ostriches.
          """,
      },
    }
    :duc => BigDay {
      title: "The aunt from the country",
      text: """
        Duc's aunt has found a receipt in his overalls, and has come up from the country to learn
        who it's for. She means to go straight round and haggle, and that would be the end of it.
        Duc is under a scooter, with one eye showing. She opens a jar under your nose. It is your
        grandmother's pickled eggplant, to the life, and you had thought that the recipe died with
        her. She will trade.
        """,
      price: "your grandmother's pickle recipe",
      keeping: Way {
        label: "Put the lid back on the jar",
        outcome: """
          She has got names out of bridegrooms in three provinces, but she goes home on the bus with
          the jar on her knees. Duc comes out. At the next rehearsal he gets right to the end, for
          the first time, and thinks that he may be nearly ready.
          """,
        remembered: """
          you put the lid back on your grandmother's pickles, and Duc's aunt went home without a
          name and left him to ask in his own time.
          """,
      },
      breaking: Way {
        label: "Whisper the name",
        outcome: """
          It was galangal, all along. You eat them standing up, and are seven years old. The aunt
          sets off down the lane with a tape measure and a list of questions, and Duc stays under
          the scooter until the next day.
          """,
        remembered: """
          you traded a name for a pickle recipe, and Duc's aunt went round with a tape measure
          before he had said a word.
          """,
      },
    }
    :hanh => BigDay {
      title: "The long black car",
      text: """
        A long black car draws up beside you. The man in it is the Director of Pensions, and he has
        your appeal on his knee, with eleven years owing. It only needs initials. He would like to
        know, as a father, whether a certain young lady has been to your kitchen. Dr. Hanh has
        stopped on the clinic step with her bag. If one name gets out, none of them will ever come
        again.
        """,
      price: "eleven years' back pension",
      keeping: Way {
        label: "Say that you never discuss your kitchen",
        outcome: """
          He puts your appeal at the bottom of the pile, and the window goes up. He learns nothing,
          there or anywhere. Dr. Hanh lets go of the rail, which has left a mark. That week there
          are three new knocks at your back door.
          """,
        remembered: """
          you told the Director of Pensions nothing and lost eleven years' pay, and people went on
          finding Dr. Hanh at your back door.
          """,
      },
      breaking: Way {
        label: "Tell him which day she came",
        outcome: """
          He initials it on the spot, and it's paid with interest. The young lady is sent to an
          aunt, a long way off, halfway through her treatment. Dr. Hanh comes for her spare
          stethoscope, and doesn't take off her coat.
          """,
        remembered: """
          you gave the Director of Pensions his answer and got your arrears, and Dr. Hanh's patient
          was sent away half cured.
          """,
      },
    }
    :bi => BigDay {
      title: "The archive",
      text: """
        The society's great operation is set for one hour from now, and the headmistress has
        captured the archive. Bi is third in a row of suspects along the railings, looking at the
        sky. If it's found out they will be split among three classes, for ever. The headmistress
        has seen you at the window of the music room. She lays its key on the wall. You haven't
        touched a piano in forty years.
        """,
      price: "the key to a piano",
      keeping: Way {
        label: "Regret that the archive is closed",
        outcome: """
          The key goes back in her pocket. An hour later something happens to the statue of the
          founder that is still spoken of. You can't say what. Bi walks past without knowing you,
          and presses a medal into your hand, made of a bottle top.
          """,
        remembered: """
          you turned down the key to a piano, and Bi's society did something to the founder's statue
          that we still can't explain.
          """,
      },
      breaking: Way {
        label: "Give her the time and the place",
        outcome: """
          Your hands remember all of it, even the hard part. While you play, five children are led
          past the window, with a bucket of paint and a goose. Bi goes last, and doesn't turn her
          head.
          """,
        remembered: """
          you opened the archive for the key to a piano, and Bi's society was caught with the paint
          and the goose.
          """,
      },
    }
  }
}
