// The big day of each stake on a vow that you never tell a lie.
import ../../rules/neighbors { Neighbor }
import ../big_days { BigDay, Way }

pub fn big_day_of(neighbor: Neighbor) -> BigDay {
  match neighbor {
    :lan => BigDay {
      title: "The share-out",
      text: """
        Eleven women have counted the tin, and it is one payment short. There are no receipts, and
        they have begun to look at Auntie Lan's new scarf. If this can't be cleared up, the circle
        is finished and so is her name. She turns to you, and asks who hasn't paid. It was you. You
        clean forgot, and whoever misses loses their turn. This turn is yours, and you have picked
        out the bed.
        """,
      price: "a proper bed",
      keeping: Way {
        label: "Name yourself",
        outcome: """
          There is a hush, as in a temple. The tin goes to the widow Thoa, for her roof. Three women
          who had been keeping their own notes get them out, and Auntie Lan lights the stove with
          them.
          """,
        remembered: """
          you named yourself as the one who hadn't paid and lost your turn at the tin, and nobody
          looked at Auntie Lan's scarf again.
          """,
      },
      breaking: Way {
        label: "Say that everyone has paid",
        outcome: """
          It is like sleeping on a cloud. The women turn out Auntie Lan's apron, in front of her
          customers, before one of them remembers your week and counts on her fingers.
          """,
        remembered: """
          you said that everyone had paid and bought a bed, and Auntie Lan had her apron turned out
          in the street.
          """,
      },
    }
    :quang => BigDay {
      title: "The dropped screw",
      text: """
        Mr. Quang has dropped a screw, for the first time in sixty years. He finds it, and finishes
        the finest repair you ever saw. Then he lays his hands on the bench, and asks you if they
        have gone. If they have, he will shut the shop for good. He has always said that on that day
        you are to have the tall clock with the ship on it, which you come in to look at while
        pretending not to.
        """,
      price: "the tall clock with the ship on it",
      keeping: Way {
        label: "“Not yet”",
        outcome: """
          He says that you'd have had the clock. You say you know. He looks at the ship, and at how
          you're not looking at it, and something goes out of his shoulders. Then he takes in a
          watch that will need two years.
          """,
        remembered: """
          you said “Not yet” when one word would have got you the tall clock, and Mr. Quang took in
          two years' work.
          """,
      },
      breaking: Way {
        label: "Tell him that they've gone",
        outcome: """
          It just fits under your ceiling, and the ship rocks you to sleep. Mr. Quang puts up the
          shutters. But he keeps that last watch by his bed, and it doesn't lose a second, and he
          knows what that means.
          """,
        remembered: """
          you told Mr. Quang that his hands had gone and took home the tall clock, and his last
          repair never lost a second.
          """,
      },
    }
    :mai => BigDay {
      title: "The man from the bank",
      text: """
        The bank has called on Mai to inspect its security, which is you. If it isn't satisfied, two
        men will come in for the new stove. Mai stands with her back against it. The man copies down
        your name, and stops. There is an account in that name, untouched for fifty years, and he
        shows you the figure. It belongs to someone born in the north. “That would be you?” You were
        born in the south.
        """,
      price: "a namesake's fortune",
      keeping: Way {
        label: "Say that it's someone else",
        outcome: """
          He shows you the figure again, in case you had missed the end of it. Then he asks whether
          Mai is good enough to pay back a loan, and you say that she is. He has been writing in
          pencil, and he goes over it in ink.
          """,
        remembered: """
          you told the bank that a fortune in your name was someone else's, and on the strength of
          that it let Mai keep her stove.
          """,
      },
      breaking: Way {
        label: "Speak fondly of the north",
        outcome: """
          You sign in three places, and are rich. On his way out he asks Mai if it was hard to get
          used to your northern ways. She has been making your soup sweet since you came, and her
          face answers before she can.
          """,
        remembered: """
          you were born in the north for long enough to claim a fortune, and the bank took another
          look at Mai's security.
          """,
      },
    }
    :duc => BigDay {
      title: "The hearing",
      text: """
        The magistrate has come to see the garage for herself. A record is reviewed once, and if
        this fails Duc is a thief on paper for life. He stands by in a borrowed tie. She asks, for
        form's sake, if his witness has ever been in trouble. You once did a week in jail for
        setting free a general's ducks. You are about to be made a ward elder, for a spotless life,
        and have tried on the sash.
        """,
      price: "a ward elder's sash",
      keeping: Way {
        label: "Tell her about the ducks",
        outcome: """
          She asks how many, and has to look at the ceiling for a while. Then she asks if Duc is
          honest. “He is now,” you say. She sends the papers up with two stamps on them, and the
          sash goes to a man who sells gravel.
          """,
        remembered: """
          you owned up to the general's ducks and lost the elder's sash, and so the magistrate
          believed what you said about Duc.
          """,
      },
      breaking: Way {
        label: "“Not once in my life”",
        outcome: """
          The sash is red, and you get a chair at festivals. The ward never hears of the ducks. But
          the magistrate's clerk is the general's grandson, and he leans over and whispers, and Duc
          slowly takes off the tie.
          """,
        remembered: """
          you forgot about the general's ducks and got your sash, and Duc's good character turned
          out to rest on yours.
          """,
      },
    }
    :hanh => BigDay {
      title: "The tonic",
      text: """
        Two hundred mothers have come as far as the clinic, and none will go first. Dr. Hanh is on
        the step with her tray, and what isn't used within the hour must be thrown away. Everyone
        looks from the poster to you. So does a man from Golden Gecko Tonic, who has a microphone.
        He will send you round the world by ship, if you'll say that you owe your health to it. You
        have never been on a ship.
        """,
      price: "a voyage round the world",
      keeping: Way {
        label: "Say that it does nothing at all",
        outcome: """
          He mentions the cabin. You add that it tastes of boots. “If that one won't say it for a
          ship,” says a grandmother, and pushes a small boy up the steps. Dr. Hanh runs out of
          cotton wool.
          """,
        remembered: """
          you wouldn't praise a tonic for a voyage round the world, and two hundred mothers rolled
          up their children's sleeves for Dr. Hanh.
          """,
      },
      breaking: Way {
        label: "Say that you owe it everything",
        outcome: """
          You see Valparaíso. The mothers have all watched you pour that tonic on an ants' nest, and
          they look at the poster again, and pick up their children. Dr. Hanh empties the tray into
          a bucket.
          """,
        remembered: """
          you praised Golden Gecko Tonic and saw the world, and Dr. Hanh emptied two hundred doses
          into a bucket.
          """,
      },
    }
    :bi => BigDay {
      title: "The packed bag",
      text: """
        Bi is at the gate with a packed bag. She has worked up to it, and she looks straight up at
        you, and asks if her father is coming to get her. The whole lane knows that he isn't. If you
        fob her off as the others do, she has nobody left to ask. But she has made you a card that
        says BEST PERSON, and you have never been anyone's before. You would only have to say “One
        day.”
        """,
      price: "being Bi's best person",
      keeping: Way {
        label: "Tell her that he isn't",
        outcome: """
          She takes back the card, and hits you with the bag. After a long time, with her back to
          you, she asks if it was because of her. You say no. She will have more questions, she
          says, when she's speaking to you.
          """,
        remembered: """
          you told Bi that her father wasn't coming and had your card taken back, and so she
          believed you that it wasn't because of her.
          """,
      },
      breaking: Way {
        label: "“One day”",
        outcome: """
          She throws both arms round you, and you keep the card where you can see it from bed. She
          sits on the bag at the gate for nine days. On the tenth she unpacks, and says good day to
          you very politely.
          """,
        remembered: """
          you told Bi that her father would come one day, and she sat on her bag for nine days
          before she understood.
          """,
      },
    }
  }
}
