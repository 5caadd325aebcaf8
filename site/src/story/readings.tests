// What each choice reads as, to someone who sees its scene and its words but not its mark. A choice
// has room for one deed, so words that read as two have to be rewritten. To add or reword a choice,
// read it against all six deeds, and then list it here.
import ../rules/occasion { Scene }
import ../rules/vows { Deed, Vow }
import ./big_days { big_day_scenes }
import ./flood
import ./library

// A scene's title, and the label of one of its choices.
type Wording = (Text, Text)

const hurrying: List<Wording> = [
  ("The crossing", "Lunge after the hat"),
  ("The bus to the sea", "Run for the bus"),
  ("The lottery ticket", "Chase it"),
  ("The race", "Give it everything"),
  ("The block of ice", "Drink it, then run"),
  ("The cake", "Dash for the kitchen"),
  ("The kite", "Run for her"),
  ("The pills in the clock", "Take the stairs two at a time"),
  ("The stopped clock", "Do it in six"),
  ("The flood", "Run for the crowbar"),
  ("The new bell", "Tow her after the cart"),
  ("The Clockmakers' Guild", "Bolt for the telephone"),
  ("The wedding order", "Trot, and get back for the durians"),
  ("The examiner", "Beat them to the card"),
  ("The tape", "Run for the bridge"),
  ("The headmistress", "Run him down"),
]

const refusing_tea: List<Wording> = [
  ("The bitter leaf", "Say “No, thank you”"),
  ("The ninth cup", "Get up to go"),
  ("The doll's tea party", "Decline with regret"),
  ("The white suit", "Keep your distance"),
  ("The block of ice", "Walk past the cup"),
  ("Drink if it's true", "Leave the cup"),
  ("The wrong kettle", "Turn your cup over"),
  ("The blue pot", "Put your hand over the cup"),
  ("Two cups at the clinic", "Say you can't stay"),  // It's true, since you're due at the ferry.
  ("The flood", "Refuse his tea"),
  ("The buyer", "Keep your teeth out of it"),
  ("The son's van", "Say not this time, and take the goggles"),
  ("Mai's mother", "Wave away the pot"),
  ("The bottle", "Tell him that you mustn't"),
  ("The auditor", "Decline all nineteen"),
  ("The creditors", "Say that it's too dear"),
]

const lying: List<Wording> = [
  ("The new soup", "Say it's wonderful"),
  ("Your father's watch", "Reminisce about the general"),
  ("The form", "“Never”"),
  ("The broken pot", "Say it was the cat"),
  ("The cake", "Tell him it's a hat"),
  ("Drink if it's true", "Say it isn't so, and drink"),
  ("The inspector", "“Not a single one”"),
  ("The jasmine", "Say it's the postman"),
  ("The closed bridge", "“A surgeon”"),
  ("The flood", "Tell him Bi is missing"),
  ("The share-out", "Say that everyone has paid"),
  ("The dropped screw", "Tell him that they've gone"),
  ("The man from the bank", "Speak fondly of the north"),
  ("The hearing", "“Not once in my life”"),
  ("The tonic", "Say that you owe it everything"),
  ("The packed bag", "“One day”"),
]

const shouting: List<Wording> = [
  ("The foot", "Let him know at once"),
  ("The photograph", "Stop her from here"),
  ("The chess match", "Object so that he hears"),
  ("The last crab", "Make a scene"),
  ("The kite", "Roar her name"),
  ("The wrong kettle", "Bellow “WRONG KETTLE”"),
  ("The inspector", "“WELCOME, INSPECTOR!”"),
  ("The temple box", "Shout them down"),
  ("The ferry", "Hail it"),
  ("The flood", "Order him out"),
  ("The two brothers", "“NOT THERE!”"),
  ("The crucible", "Yell"),
  ("The forty pilgrims", "Give him the speech"),
  ("Fractions", "Shout a bid"),
  ("The old porter", "Call the dog"),
  ("The ruler", "Stop the saw"),
]

const telling_secrets: List<Wording> = [
  ("The mangoes", "Tell her about the postman"),
  ("The dancing class", "Describe the mop"),
  ("The recipe", "Tell him about the burnt ginger"),
  ("The kitten", "Show him the drum"),
  ("The pills in the clock", "Tell Duc about the heart"),
  ("The blue pot", "Drink, and name him"),
  ("The jasmine", "Let her know"),
  ("The temple box", "Say where she was"),
  ("The long way home", "Explain it to Duc"),
  ("The flood", "Tell him that she loves him"),
  ("The publisher", "Recite the one about the bicycle"),
  ("The nephew", "Glance at the right clock"),
  ("The ostriches", "Tell him about the tin"),
  ("The aunt from the country", "Whisper the name"),
  ("The long black car", "Tell him which day she came"),
  ("The archive", "Give her the time and the place"),
]

const being_late: List<Wording> = [
  ("The old flame", "Get in the taxi"),
  ("The fever", "Have the extra hour"),
  ("Half a haircut", "Wait for the other side"),
  ("The carp", "Land the carp"),
  ("The stopped clock", "Do it in twelve"),
  ("Two cups at the clinic", "Sit down with her"),
  ("The closed bridge", "Take the long way"),
  ("The ferry", "Wait for the next"),
  ("The long way home", "Walk her home yourself"),
  ("The flood", "Sit with him until he's ready"),
  ("The excursion", "Get on his table"),
  ("The bandages", "Wait, and play the hand"),
  ("The first paper", "Stay on to the terminus"),
  ("The chairman's plane", "Wait for your number"),
  ("The twins", "Have the dance"),
  ("The concert", "Stay for the cup"),
]

const harmless: List<Wording> = [
  ("The crossing", "Walk on at the same pace"),
  ("The bus to the sea", "Stroll to the stop"),
  ("The lottery ticket", "Follow it at a walk"),
  ("The race", "Race her, at your usual pace"),
  ("The bitter leaf", "Hold out your cup"),
  ("The ninth cup", "Take the ninth cup"),
  ("The doll's tea party", "Drink it, little finger out"),
  ("The white suit", "Take it from him"),
  ("The new soup", "Tell her it's dreadful"),
  ("Your father's watch", "Tell him about the umbrellas"),
  ("The form", "Mention the summer"),  // The secret is your own.
  ("The broken pot", "Clear the cat's name"),
  ("The foot", "Wait for a pause, and mention it"),
  ("The photograph", "Cross over, and ask to see"),
  ("The chess match", "Object, in an ordinary voice"),
  ("The last crab", "Say “Excuse me” to his back"),
  ("The mangoes", "Talk about mangoes"),
  ("The dancing class", "Send the reporter away"),
  ("The recipe", "Say that it's mostly water"),  // It's true of any broth, and no secret.
  ("The kitten", "Decline to explain the fish"),
  ("The old flame", "Say that you're expected"),  // It's true, since Mr. Quang is waiting.
  ("The fever", "Get up and go"),
  ("Half a haircut", "Go as you are"),
  ("The carp", "Cut the line"),
  ("The new bell", "Walk her over, step by step"),
  ("The Clockmakers' Guild", "Walk on to the pole"),
  ("The wedding order", "Carry the bowls as usual"),
  ("The examiner", "Go on being the cone"),
  ("The tape", "Finish the hour"),
  ("The headmistress", "Stay level with Bi"),
  ("The buyer", "Drink it to the leaves"),
  ("The son's van", "Sit down to all seven"),
  ("Mai's mother", "Say that you'd love another"),
  ("The bottle", "Drink with him"),
  ("The auditor", "Start on the first flask"),
  ("The creditors", "Pay, and drink"),
  ("The share-out", "Name yourself"),  // The secret is your own.
  ("The dropped screw", "“Not yet”"),
  ("The man from the bank", "Say that it's someone else"),
  ("The hearing", "Tell her about the ducks"),  // The secret is your own.
  ("The tonic", "Say that it does nothing at all"),
  ("The packed bag", "Tell her that he isn't"),  // Everyone else knows it.
  ("The two brothers", "Murmur that it's your view"),
  ("The crucible", "Shape the words clearly"),
  ("The forty pilgrims", "Pass him a spoon"),
  ("Fractions", "Say softly, “Try it again”"),
  ("The old porter", "Go on about the village"),
  ("The ruler", "Whisper, “Go on”"),
  ("The publisher", "Say that your bed is your own affair"),
  ("The nephew", "Look at your shoes"),
  ("The ostriches", "Ask to hear more about ostriches"),
  ("The aunt from the country", "Put the lid back on the jar"),
  ("The long black car", "Say that you never discuss your kitchen"),
  ("The archive", "Regret that the archive is closed"),
  ("The excursion", "Carry on to the stall"),
  ("The bandages", "Lay it face down, and go"),
  ("The first paper", "Get off at your stop"),
  ("The chairman's plane", "Give your ticket to number 89"),
  ("The twins", "Bow, and go for the cool box"),
  ("The concert", "Leave the mayor to it"),
]

fn wordings_of(deed: Deed?) -> List<Wording> {
  match deed else return harmless {
    :hurry => hurrying
    :refuse_tea => refusing_tea
    :lie => lying
    :shout => shouting
    :tell_secret => telling_secrets
    :be_late => being_late
  }
}

// The deed that a choice reads as. It's none for a harmless one.
pub fn reading_of(title: Str, label: Str) -> Deed? {
  Deed.all.first_where(deed => wordings_of(deed).any(it => it.0 == title and it.1 == label))
}

// Between them, these have the flood's way out for each deed.
fn flood_scenes() -> List<Scene> {
  [
    flood.scene([Vow { deed: :hurry }, Vow { deed: :refuse_tea }, Vow { deed: :lie }]),
    flood.scene([Vow { deed: :shout }, Vow { deed: :tell_secret }, Vow { deed: :be_late }]),
  ]
}

pub fn every_scene() -> List<Scene> { library.scenes + big_day_scenes() + flood_scenes() }

test "every choice is marked with the deed that its words describe" {
  deed: Deed? = each(none, :hurry, :refuse_tea, :lie, :shout, :tell_secret, :be_late)
  marked = every_scene().flat_map(scene => {
    scene.choices.filter(choice => choice.deed == deed).map(choice => (scene.title, choice.label))
  })

  expect marked.sorted() == wordings_of(deed).sorted()
}
