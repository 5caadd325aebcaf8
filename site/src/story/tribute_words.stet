// The words for each tribute. tributes.stet says which are due.
import ../rules/neighbors { Neighbor }
import ../rules/occasion { Stake }

pub fn usual_words(stake: Stake) -> Text {
  match (stake.vow.deed, stake.neighbor) {
    (:hurry, :lan) => "I hadn't been over that road in six years. It turns out it's only a road."
    (:hurry, :quang) => "It loses four seconds a day. So did you. I shall not be correcting it."
    (:hurry, :mai) => "Three thousand bowls, and I never once had to wipe a rim."
    (:hurry, :duc) => "Sixty people learned to ride by going round you. They still leave the gap."
    (:hurry, :hanh) => """
      I had a resting pulse of ninety when we met. I thought that was just what I was like.
      """
    (:hurry, :bi) => """
      I saw a lot of things, going that slowly. There's a lizard that lives in the letterbox.
      """
    (:refuse_tea, :lan) => """
      Two hundred and six were undrinkable, and you drank them. The next one has my name on the
      tin.
      """
    (:refuse_tea, :quang) =>
      "It is a great thing, at my age, to ask a question and know that the answer is yes."
    (:refuse_tea, :mai) => """
      Nobody can say anything unforgivable in front of a guest. In the end we forgot what it was.
      """
    (:refuse_tea, :duc) => """
      Four in the morning, some of those were. You never asked why. You just held out the cup.
      """
    (:refuse_tea, :hanh) => "I wrote your name on eighty prescriptions. It had no side effects."
    (:refuse_tea, :bi) => "You were ninety percent of my revenue. I have bought a bicycle."
    (:lie, :lan) => """
      We bought two roofs and a wedding, and there isn't a scrap of paper to show for it.
      """
    (:lie, :quang) => """
      Every month I asked, and every month you said not yet. I would not have believed it from a
      friend.
      """
    (:lie, :mai) => """
      You said I was good enough. Anyone could have said it, but you couldn't have if I wasn't.
      """
    (:lie, :duc) => """
      They asked if I was honest, and you said, “He is now.” That's the nicest thing I ever heard.
      """
    (:lie, :hanh) => """
      There was no measles on this lane last year. It's hard to make a speech about something not
      happening.
      """
    (:lie, :bi) => "You said it wasn't because of me. So it wasn't."
    (:shout, :lan) => "It is very hard to stay angry while leaning forward and saying “Pardon?”"
    (:shout, :quang) => """
      I can follow the whole lane now, from my window. You would be amazed at what they say.
      """
    (:shout, :mai) => "I grew up in a loud house. My daughter isn't going to."
    (:shout, :duc) => """
      I always thought I was stupid. It turns out I just can't think when someone's shouting.
      """
    (:shout, :hanh) => """
      Nine people went out to the sound of that voice. I hope someone did it properly for you. I
      tried.
      """
    (:shout, :bi) => "I only had to come twice. But I knew where it was all the other days."
    (:tell_secret, :lan) => """
      Somebody knew. That was all I wanted, really. It made it something that had happened.
      """
    (:tell_secret, :quang) => """
      I have forgotten which clock it was. You have taken it with you, and I can't say I wasn't
      warned.
      """
    (:tell_secret, :mai) => """
      My brother asked you eleven times. She's going to university on what you didn't say.
      """
    (:tell_secret, :duc) =>
      "You said yes to me fifty-one times. I think I'm about ready to try it on her."
    (:tell_secret, :hanh) => """
      There are people here today who can't say why they've come. I'm saying it for them.
      """
    (:tell_secret, :bi) =>
      "I can't tell you what we did. But it was very good, and there's a vacancy."
    (:be_late, :lan) => "I went to the zoo. I had always wondered. It's mostly asleep."
    (:be_late, :quang) => """
      Every four hours, to the minute. I can see the hairspring again. I can see all of you, too.
      """
    (:be_late, :mai) => "I have a certificate. It has my name on it, but it's your Tuesdays."
    (:be_late, :duc) =>
      "I used to get everywhere early, to have time to be let down. Now I just turn up."
    (:be_late, :hanh) => """
      Five people, twice a day. They're all here. That is the entire point: they're all here.
      """
    (:be_late, :bi) =>
      "I never had to look for you. I could just look, and you were where I was looking."
  }
}

// For a stake whose big day was never played. These differ only where the usual words quote it.
pub fn words_without_big_day(stake: Stake) -> Text {
  match (stake.vow.deed, stake.neighbor) {
    (:lie, :duc) => """
      There's a box on the form for someone who'll speak for you. I'd always had to leave it
      blank.
      """
    (:lie, :bi) => """
      I never got as far as the big one. But I asked a lot of little ones, and I still have all
      the answers.
      """
    else => usual_words(stake)
  }
}

// For a stake that stands again, after you broke its vow on its big day. It has to suit any vow.
pub fn forgiving_words(neighbor: Neighbor) -> Text {
  match neighbor {
    :lan => """
      You let me down on the day, and I told the whole lane. Then I went and trusted you again, and
      had to go round and tell them that too.
      """
    :quang => """
      You let me down on the day that it mattered. But one does not throw out a clock for stopping.
      I listened to you tick for a while, and I trusted you again.
      """
    :mai => """
      You let me down that day, and I could have hit you with the ladle. But you don't shut the shop
      over a burnt pot. I scrubbed it out, and I trusted you again.
      """
    :duc => """
      You let me down that day, and I won't say you didn't. But people gave me another go. So I
      trusted you again, and the weld held.
      """
    :hanh => """
      You let me down on the day, and it's in your notes. So is the recovery. I trusted you again,
      against my own advice.
      """
    :bi => """
      You let me down on my big day, and I put it in my book. But then I trusted you again, so it's
      lucky that I used pencil.
      """
  }
}
