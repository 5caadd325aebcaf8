// What the lane says about you afterwards.
import ../rules/asking { never_answered }
import ../rules/legacy { Legacy, legacy_of }
import ../rules/life { Day, Life, Plan, by_house, relies }
import ../rules/occasion { Stake }
import ../rules/vows { Deed, Vow }
import ./big_days { big_day_of }
import ./calendar
import ./editions { Edition }
import ./hopes { hope_of, subject_of }
import ./phrases { listed }
import ./tributes { Tribute, is_due_tribute, tributes_by_house }

part eulogy_claims

// `big_days` has a sentence for each that was played, and `unanswered` one for each stake whose
// maker stopped asking.
pub data Passage {
  vow: Vow,
  paragraphs: List<Text>,
  big_days: List<Text>,
  unanswered: List<Text>,
  tributes: List<Tribute>,
}

pub data Eulogy { title: Text, opening: Text, passages: List<Passage>, closing: List<Text> }

pub fn eulogy_for(name: Str, life: Life, edition: Edition) -> Eulogy {
  claim result.passages.size == life.vows.size
  claim every i, vow in life.vows {
    told = result.passages[i]
    told.vow == vow
      and names_every_plan(told, life)
      and lists_just(told, legacy_of(life, vow))
      and has_due_tributes(told, life, edition)
      and tells_big_days(told.big_days, life.days, vow)
      and told.unanswered == never_answered(life, vow).map(stopped_asking)
  }

  claim tells_seasons_at_home(result.closing, life)

  Eulogy {
    title: if name.is_empty() { "For our neighbor" } else { "For {name}" },
    opening: opening(life),
    passages: life.vows.map(vow => passage(life, vow, edition)),
    closing: closing(life),
  }
}

table manner_of_going(deed: Deed) -> Str {
  :hurry       => "and you took your time about it"
  :refuse_tea  => "having first finished your cup"
  :lie         => "having told Dr. Hanh exactly how you felt"
  :shout       => "so quietly that the cat slept on"
  :tell_secret => "and you took a great deal with you"
  :be_late     => "on the day that you had said you would"
}

fn opening(life: Life) -> Text {
  strongest = life.vows.max_by(vow => life.resting_on(vow).size) else panic("there are no vows")
  "You died in the spring after the flood, {manner_of_going(strongest.deed)}. "
    + "We never found out much about what you did. We knew you by what you didn't do."
}

fn passage(life: Life, vow: Vow, edition: Edition) -> Passage {
  claim result.vow == vow
  claim names_every_plan(result, life)
  claim lists_just(result, legacy_of(life, vow))
  claim has_due_tributes(result, life, edition)
  claim tells_big_days(result.big_days, life.days, vow)
  claim result.unanswered == never_answered(life, vow).map(stopped_asking)

  Legacy { standing, lost } = legacy_of(life, vow)

  var paragraphs: List<Text> = ["{record(life, vow)} {what_stood(standing, lost)}"]
  if not lost.is_empty() { paragraphs.push(what_fell(lost)) }

  Passage {
    vow,
    paragraphs,
    big_days: big_days_told(life, vow),
    unanswered: never_answered(life, vow).map(stopped_asking),
    tributes: tributes_by_house(standing, life.days, edition),
  }
}

fn big_days_told(life: Life, vow: Vow) -> List<Text> {
  claim tells_big_days(result, life.days, vow)

  var told = List<Text>()
  for index, day in life.days {
    invariant tells_big_days(told, life.days[..index], vow)

    if day.stake_played() is some(stake) and stake.vow == vow {
      told.push(remembrance(stake, index, is_kept: day.keeps(vow)))
    }
  }

  told
}

fn remembrance(stake: Stake, day: Size, is_kept: Bool) -> Text {
  way = if is_kept { big_day_of(stake).keeping } else { big_day_of(stake).breaking }
  "In {calendar.date_of(day)}, {way.remembered}"
}

fn stopped_asking(stake: Stake) -> Text {
  "{stake.neighbor.called} stopped asking about {subject_of(stake)}."
}

fn record(life: Life, vow: Vow) -> Text {
  kept = match life.times_kept(vow) {
    0 => "We never saw you keep it."
    1 => "We saw you keep it once."
    2 => "We saw you keep it twice."
    count => "We saw you keep it {count} times."
  }

  var breaks = List<Text>()
  for index, day in life.days {
    if not day.breaks(vow) { continue }
    breaks.push(if calendar.is_flood_day(index) { "the flood" } else { calendar.date_of(index) })
  }

  if breaks.is_empty() {
    "{kept} You never broke it."
  } else {
    "{kept} You broke it in {listed(breaks)}."
  }
}

fn what_stood(standing: [Plan], lost: [Plan]) -> Text {
  if not standing.is_empty() { return "At the end it was holding up {names(standing)}." }
  if not lost.is_empty() { return "At the end nothing rested on it." }
  "None of us ever built anything on it. Perhaps that one was just for you."
}

fn what_fell(lost: [Plan]) -> Text {
  worst = lost.max_by(plan => (Int(plan.depth), plan.made)) else panic("nothing was lost")
  "It had once held up {names(lost)}. {hope_of(worst).upset}"
}

fn names(plans: [Plan]) -> Text {
  claim every plan in plans { result.contains(hope_of(plan).name) }
  claim result == listed(by_house(plans).map(plan => hope_of(plan).name))

  listed(by_house(plans).map(plan => hope_of(plan).name))
}

// A price only counts if it was paid to keep a vow.
fn closing(life: Life) -> List<Text> {
  claim tells_seasons_at_home(result, life)

  faithful_days = life.days.filter(day => life.vows.any(vow => day.keeps(vow)))
  prices = faithful_days.filter_map(day => day.choice?.price)
  at_home = seasons_at_home(life)

  var paragraphs = List<Text>()
  if not prices.is_empty() {
    paragraphs.push("We know what it cost you, because we were watching: {listed(prices)}.")
  }

  if not at_home.is_empty() {
    paragraphs.push("You stayed at home in {listed(at_home)}. We kept you a stool.")
  }

  paragraphs.push("The scooters still bend at the crossing. Nobody has had the heart to tell them.")
  paragraphs
}

fn seasons_at_home(life: Life) -> List<Text> {
  claim dates_days_at_home(result, life.days)

  var dates = List<Text>()
  for index, day in life.days {
    invariant dates_days_at_home(dates, life.days[..index])

    if day.went_home() { dates.push(calendar.date_of(index)) }
  }

  dates
}

// The whole eulogy as plain text, with a line for each paragraph.
pub fn Eulogy.written_out(self) -> Text {
  var paragraphs: List<Text> = [@title, @opening]
  for part in @passages {
    paragraphs.push("“{part.vow.sworn()}.”")
    paragraphs += part.paragraphs + part.big_days
    if not part.unanswered.is_empty() { paragraphs.push(part.unanswered.join(" ")) }
    paragraphs += part.tributes.map(it => "{it.speaker.called}, on {it.subject}: “{it.words}”")
  }

  (paragraphs + @closing).map(paragraph => paragraph.replace("\n", " ")).join("\n\n")
}
