// The story's words have to fit however they're staged.
import ../rules/life { Depth, Plan }
import ../rules/neighbors { Neighbor }
import ../rules/occasion { Scene }
import ../rules/vows { Deed, Vow }
import ./big_days { big_day_scenes }
import ./hopes { hope_of }
import ./library
import ./readings { every_scene }

// All that a player may read of a scene, on one line.
fn words_of(scene: Scene) -> Text {
  parts = [scene.text] + scene.choices.flat_map(it => [it.label, it.outcome, it.price else ""])
  parts.join(" ").replace("\n", " ")
}

// Each of a scene's cast comes to rely on what you do in it. These are the words that put them
// where they can see it, or where you're due to turn up. Being talked about isn't enough.
const sightlines: List<(Text, Neighbor, Text)> = [
  ("The crossing", :duc, "with Duc somewhere beneath it"),
  ("The bus to the sea", :hanh, "calls Dr. Hanh from her step"),
  ("The lottery ticket", :mai, "You hold up the ticket to show her"),
  ("The race", :bi, "she walks the last of it beside you"),
  ("The bitter leaf", :lan, "She turns to you with the pot"),
  ("The ninth cup", :quang, "he is reaching for the pot again"),
  ("The doll's tea party", :bi, "Bi has offered this cup"),
  ("The white suit", :duc, "He is holding out tea"),
  ("The new soup", :mai, "She is watching your spoon"),
  ("Your father's watch", :quang, "A collector in Mr. Quang's shop"),
  ("The form", :hanh, "with her pen over the box"),
  ("The broken pot", :lan, "she has already picked up the broom"),
  ("The foot", :duc, "He is telling you a long story"),
  ("The photograph", :bi, "She is on the far side of the road"),
  ("The chess match", :quang, "Mr. Quang has just moved his bishop"),
  ("The last crab", :mai, "turned round in time to see you"),
  ("The mangoes", :lan, "She has set out a plate"),
  ("The dancing class", :hanh, "has stopped you under her window"),
  ("The recipe", :mai, "behind the curtain the whole time"),
  ("The kitten", :bi, "Bi is listening from behind it"),
  ("The old flame", :quang, "Mr. Quang looks at them, and at you"),
  ("The fever", :lan, "You are there as she ties her scarf"),
  ("Half a haircut", :duc, "to be in the photograph for Duc's new sign"),
  ("The carp", :hanh, "Dr. Hanh sees the wet trousers"),
  ("The block of ice", :lan, "holds out a cup"),
  ("The block of ice", :hanh, "Dr. Hanh is watching it from her step"),
  ("The cake", :quang, "He is putting on his glasses"),
  ("The cake", :mai, "Mai is holding her kitchen door open"),
  ("The kite", :bi, "Bi is walking backwards into the road"),
  ("The kite", :mai, "Mai, beside you"),
  ("The pills in the clock", :quang, "sits down suddenly on the curb"),
  ("The pills in the clock", :duc, "is asking what's wrong"),
  ("The stopped clock", :duc, "Duc is on its steps"),
  ("The stopped clock", :quang, "they can both see every yard"),
  ("Drink if it's true", :lan, "Auntie Lan pours for each witness"),
  ("Drink if it's true", :duc, "Duc is standing by"),
  ("The wrong kettle", :quang, "He is lifting his cup"),
  ("The blue pot", :lan, "Auntie Lan brings out the blue pot"),
  ("The blue pot", :duc, "Across the lane, Duc"),
  ("Two cups at the clinic", :hanh, "slides one across the desk"),
  ("The inspector", :mai, "She is just behind him"),
  ("The jasmine", :mai, "Mai puts down her ladle"),
  ("The jasmine", :duc, "He is at the corner table"),
  ("The closed bridge", :hanh, "sees you beside Dr. Hanh"),
  ("The closed bridge", :quang, "He is looking out for you"),
  ("The temple box", :bi, "she won't say where she was"),
  ("The temple box", :duc, "He has frozen"),
  ("The ferry", :hanh, "Dr. Hanh is taking you across the river"),
  ("The long way home", :lan, "You find Auntie Lan"),
  ("The long way home", :duc, "Duc pulls up"),
  ("The new bell", :lan, "halfway over the road on your arm"),
  ("The Clockmakers' Guild", :quang, "He stands behind them"),
  ("The wedding order", :mai, "Mai is at your heels with the herbs"),
  ("The examiner", :duc, "Duc drops the flag"),
  ("The tape", :hanh, "She has fallen into step with you"),
  ("The headmistress", :bi, "Bi is level with your pocket"),
  ("The buyer", :lan, "Auntie Lan holds it out"),
  ("The son's van", :quang, "Mr. Quang offers you the long ceremony"),
  ("Mai's mother", :mai, "Mai lifts the pot to you"),
  ("The bottle", :duc, "He looks up, and pushes the flask"),
  ("The auditor", :hanh, "Dr. Hanh opens the waiting room door"),
  ("The creditors", :bi, "Bi pours, and names the price"),
  ("The share-out", :lan, "She turns to you, and asks"),
  ("The dropped screw", :quang, "he lays his hands on the bench, and asks you"),
  ("The man from the bank", :mai, "Mai stands with her back against it"),
  ("The hearing", :duc, "He stands by in a borrowed tie"),
  ("The tonic", :hanh, "Dr. Hanh is on the step with her tray"),
  ("The packed bag", :bi, "she looks straight up at you"),
  ("The two brothers", :lan, "Auntie Lan is holding down the tablecloth"),
  ("The crucible", :quang, "he is watching your mouth"),
  ("The forty pilgrims", :mai, "She is getting through it by watching your face"),
  ("Fractions", :duc, "He is across the bench from you"),
  ("The old porter", :hanh, "Dr. Hanh has his other wrist"),
  ("The ruler", :bi, "Bi is wedged behind your door"),
  ("The publisher", :lan, "Auntie Lan is an arm"),
  ("The nephew", :quang, "Mr. Quang can see you both"),
  ("The ostriches", :mai, "Mai has stopped chopping"),
  ("The aunt from the country", :duc, "Duc is under a scooter, with one eye showing"),
  ("The long black car", :hanh, "Dr. Hanh has stopped on the clinic step"),
  ("The archive", :bi, "Bi is third in a row of suspects"),
  ("The excursion", :lan, "Auntie Lan has her face against its back window"),
  ("The bandages", :quang, "Mr. Quang is in his doorway, listening for your step"),
  ("The first paper", :mai, "Mai is in the doorway with her coat on"),
  ("The chairman's plane", :duc, "Duc is outside the garage in a peaked cap"),
  ("The twins", :hanh, "Dr. Hanh is at the clinic window"),
  ("The concert", :bi, "Bi has one eye at the gap in the curtain"),
]

test "a scene's words put each of its cast where they can see what you do" {
  var unplaced = List<(Text, Neighbor)>()
  for scene in library.scenes + big_day_scenes() {
    for neighbor in scene.cast {
      is_placed = sightlines.any(((title, who, words)) => {
        title == scene.title and who == neighbor and words_of(scene).contains(words)
      })

      if not is_placed { unplaced.push((scene.title, neighbor)) }
    }
  }

  expect unplaced == []
}

const times_and_weathers = """
  dawn breakfast morning noon lunch lunches afternoon dusk evening dinner supper night tonight
  midnight sun sunny rain raining market autumn winter spring summer
  """

// These tell of some other time than the scene's own, or of how long a plan's upset lasted.
const other_times: List<Text> = [
  "one summer, forty years ago",
  "Mention the summer",
  "ran behind until midnight",
  "sat up all night",
]

const letters = ascii_set_where(c => c is 'a'..='z')

fn times_named_in(prose: Str) -> List<Text> {
  var rest = Text(prose)
  for phrase in other_times { rest = rest.replace(phrase, "") }
  spaced = rest.lower_ascii().bytes.map(c => if letters.has(c) { c } else { u8(' ') }).utf8_lossy()
  banned = times_and_weathers.words().list()
  spaced.words().list().filter(word => banned.has(word)).map(word => Text(word))
}

test "no scene names an hour, a weather or a season, since it can be staged in any" {
  expect every_scene()
      .flat_map(scene => times_named_in(words_of(scene)).map(word => "{scene.title}: {word}"))
    == []
}

test "nor does any plan, since its vow can be sworn for any" {
  hopes = Deed.all.flat_map(deed => {
    Neighbor.all.flat_map(neighbor => {
      Depth.all.map(depth => hope_of(Plan { neighbor, vow: Vow { deed }, depth, made: 0 }))
    })
  })

  expect hopes.flat_map(hope => {
    times_named_in("{hope.name} {hope.making} {hope.upset}").map(word => "{hope.name}: {word}")
  }) == []
}

// Leaving a cup untouched is refusing it. In each scene with tea to refuse, these are the words by
// which the other ways don't.
const cups: List<(Text, Text)> = [
  ("The bitter leaf", "You drink all of it"),
  ("The ninth cup", "Take the ninth cup"),
  ("The doll's tea party", "Drink it, little finger out"),
  ("The white suit", "Take it from him"),
  ("The block of ice", "Drink it, then run"),
  ("Drink if it's true", "Say it isn't so, and drink"),
  ("The wrong kettle", "He makes a fresh pot, and you drink it"),
  ("The blue pot", "Drink, and name him"),
  ("Two cups at the clinic", "It takes three pots"),
  ("The flood", "If you knocked at the hatch he would pass you a cup"),
  ("The buyer", "Drink it to the leaves"),
  ("The son's van", "Sit down to all seven"),
  ("Mai's mother", "You drink it, and two more"),
  ("The bottle", "Drink with him"),
  ("The auditor", "Start on the first flask"),
  ("The creditors", "Pay, and drink"),
]

test "a way that isn't marked as refusing tea drinks it, or is never offered any" {
  with_tea = every_scene().filter(scene => scene.choices.any(choice => choice.deed == :refuse_tea))
  untouched = with_tea.filter(scene => {
    not cups.any(((title, words)) => title == scene.title and words_of(scene).contains(words))
  })

  expect untouched.map(scene => scene.title) == []
}
