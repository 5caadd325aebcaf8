// What the lane says about you afterwards.
import ../rules/legacy { Legacy, legacy_of }
import ../rules/life { Life, Plan, by_house }
import ../rules/neighbors { Neighbor }
import ../rules/vows { Deed, Vow }
import ./calendar
import ./hopes { hope_of, tribute_for }
import ./phrases { listed }

pub data Tribute { key speaker: Neighbor, subject: Text, words: Text }
pub data Passage { vow: Vow, paragraphs: List<Text>, tributes: List<Tribute> }
pub data Eulogy { title: Text, opening: Text, passages: List<Passage>, closing: List<Text> }

pub fn eulogy_for(name: Str, life: Life) -> Eulogy {
  Eulogy {
    title: if name.is_empty() { "For our neighbor" } else { "For {name}" },
    opening: opening(life),
    passages: life.vows.map(vow => passage(life, vow)),
    closing: closing(life),
  }
}

table manner_of_going(deed: Deed) -> Str {
  :hurry       => "and you took your time about it"
  :refuse_tea  => "having first finished your cup"
  :lie         => "having told Dr. Hanh exactly how you felt"
  :shout       => "so quietly that the cat slept on"
  :tell_secret => "and you took a great deal with you"
  :be_late     => "on the day that you had said you would"
}

fn opening(life: Life) -> Text {
  strongest = life.vows.max_by(vow => life.resting_on(vow).size) else panic("there are no vows")
  "You died in the spring after the flood, {manner_of_going(strongest.deed)}. "
    + "We never found out much about what you did. We knew you by what you didn't do."
}

fn passage(life: Life, vow: Vow) -> Passage {
  Legacy { standing, lost } = legacy_of(life, vow)

  var paragraphs: List<Text> = ["{record(life, vow)} {what_stood(standing, lost)}"]
  if not lost.is_empty() { paragraphs.push(what_fell(lost)) }

  stakes = standing.filter(plan => plan.depth == :stake)
  Passage { vow, paragraphs, tributes: by_house(stakes).map(tribute) }
}

// The subject reads as in "her first business".
fn tribute(plan: Plan) -> Tribute {
  speaker = plan.neighbor
  subject = hope_of(plan).name.replace("{speaker.called}'s", speaker.possessive)
  Tribute { speaker, subject, words: tribute_for(plan) }
}

fn record(life: Life, vow: Vow) -> Text {
  kept = match life.times_kept(vow) {
    0 => "We never saw you keep it."
    1 => "We saw you keep it once."
    2 => "We saw you keep it twice."
    count => "We saw you keep it {count} times."
  }

  var breaks = List<Text>()
  for index, day in life.days {
    if not day.breaks(vow) { continue }
    breaks.push(if calendar.is_flood_day(index) { "the flood" } else { calendar.date_of(index) })
  }

  if breaks.is_empty() {
    "{kept} You never broke it."
  } else {
    "{kept} You broke it in {listed(breaks)}."
  }
}

fn what_stood(standing: [Plan], lost: [Plan]) -> Text {
  if not standing.is_empty() { return "At the end it was holding up {names(standing)}." }
  if not lost.is_empty() { return "At the end nothing rested on it." }
  "None of us ever built anything on it. Perhaps that one was just for you."
}

fn what_fell(lost: [Plan]) -> Text {
  worst = lost.max_by(plan => (Int(plan.depth), plan.made)) else panic("nothing was lost")
  "It had once held up {names(lost)}. {hope_of(worst).upset}"
}

fn names(plans: [Plan]) -> Text { listed(by_house(plans).map(plan => hope_of(plan).name)) }

// A price only counts if it was paid to keep a vow.
fn closing(life: Life) -> List<Text> {
  faithful_days = life.days.filter(day => life.vows.any(vow => day.keeps(vow)))
  prices = faithful_days.filter_map(day => day.choice.price)
  last_words = "The scooters still bend at the crossing. Nobody has had the heart to tell them."
  if prices.is_empty() { return [last_words] }
  ["We know what it cost you, because we were watching: {listed(prices)}.", last_words]
}

// The whole eulogy as plain text, with a line for each paragraph.
pub fn Eulogy.written_out(self) -> Text {
  var paragraphs: List<Text> = [@title, @opening]
  for part in @passages {
    paragraphs.push("“{part.vow.sworn()}.”")
    paragraphs += part.paragraphs
    paragraphs += part.tributes.map(it => "{it.speaker.called}, on {it.subject}: “{it.words}”")
  }

  (paragraphs + @closing).map(paragraph => paragraph.replace("\n", " ")).join("\n\n")
}
