// Whole lives, played through the page and held to the bystander's model at every screen.
import json
import random
import test_tabs { BrowserTab, css }
import ../rules/life { Plan }
import ../rules/neighbors { Neighbor }
import ../rules/occasion { Stake }
import ../rules/vows { Circumstance, Deed, Vow }
import ../story/big_days { BigDay, big_day_of }
import ../story/hopes { Hope, hope_of }
import ../story/phrases { listed }
import ../story/readings { reading_of }
import ../story/tribute_words { forgiving_words, usual_words, words_without_big_day }
import ./bystander { Asker, Attended, Lantern, Sight, Tally, askers }
import ./player { go_home, go_on, open_life }

with test_tabs

fn only_text(tab: BrowserTab, selector: Str) -> Text {
  [text] = tab.texts(css(selector)) else panic("{selector} doesn't match just one element")
  text
}

fn named_in(text: Str) -> List<Neighbor> { Neighbor.all.filter(it => text.contains(it.called)) }

fn drawn_in(tab: BrowserTab, selector: Str) -> List<Neighbor> {
  Neighbor.all.filter(it => tab.count(css("{selector} [data-person={it.name}]")) > 0)
}

fn read_scene(tab: BrowserTab) -> Sight {
  title = only_text(tab, "h2")
  Sight {
    day: tab.count(css(".bead")),
    title,
    dateline: only_text(tab, ".dateline"),
    witnesses: named_in(only_text(tab, ".witnesses")),
    ways: tab.texts(css(".choice strong")).map(label => reading_of(title, label)),
  }
}

fn check_witnesses(tab: BrowserTab, sight: Sight) {
  expect drawn_in(tab, ".witnesses") == sight.witnesses
  expect drawn_in(tab, ".neighbor:not(.is-indoors)") == sight.witnesses
}

fn check_banner(tab: BrowserTab, sight: Sight, tallies: [Tally]) {
  has_way_out = sight.ways.any(way => not tallies.any(tally => tally.is_broken_by(way, sight)))
  expect tab.count(css(".conflict")) == if has_way_out { 0 } else { 1 }
  expect tab.count(css(".way-home")) == if has_way_out and sight.day < 15 { 1 } else { 0 }
}

fn warning_for(tally: Tally) -> Text {
  names = tally.marked_names(" (which has come good)")
  if names.is_empty() { return "Nobody is counting on it just now." }
  "Disturbs {names.size.with_noun("plan", "plans")}: {listed(names)}."
}

fn check_choices(tab: BrowserTab, sight: Sight, tallies: [Tally]) {
  for index, way in sight.ways {
    choice = ".choice:nth-of-type({index + 1})"
    if tallies.first_where(tally => tally.is_broken_by(way, sight)) is some(broken) {
      expect tab.texts(css("{choice} small"))
        == ["Breaks {broken.vow.sworn()}", warning_for(broken)]
    } else {
      kept = tallies.filter(tally => tally.is_kept_by(way, sight))
      expect tab.texts(css("{choice} .verdict")) == kept.map(tally => "Keeps {tally.vow.sworn()}")
    }
  }
}

// Goes in at a door, and checks that the scene is the one that it promised.
fn enter(tab: BrowserTab, index: Int, tallies: [Tally]) {
  door = ".door:nth-of-type({index + 1})"
  (promise, trial) = (only_text(tab, "{door} small:not(.trial)"), only_text(tab, "{door} .trial"))
  faces = drawn_in(tab, door)
  tab.click(css(door))

  sight = read_scene(tab)
  (_, some(conditions)) = sight.dateline.cut_text(" · ") else panic("the dateline has no weather")
  expect promise.contains(", {conditions}. Seen by ")
  expect named_in(promise) == sight.witnesses and faces == sight.witnesses

  tested = tallies.first_where(tally => sight.ways.any(way => tally.is_broken_by(way, sight)))
  expect trial == (tested.map(tally => "Tests {tally.vow.sworn()}") else "No vow binds you here.")
}

fn big_day_words(tally: Tally, maker: Neighbor) -> BigDay {
  big_day_of(Stake { neighbor: maker, vow: tally.vow })
}

// The last doors are the askers'.
fn check_pleas(tab: BrowserTab, asking: [Asker], tallies: [Tally]) {
  titles = asking.map(((position, maker)) => big_day_words(tallies[position], maker).title)
  expect tab.texts(css(".door.is-asking strong")) == titles
  expect tab.count(css(".door.is-asking ~ .door:not(.is-asking)")) == 0
  expect tab.count(css(".door-bubble.is-asking")) == asking.size
  expect tab.texts(css(".plea")) == asking.map(((position, maker)) => {
    is_last = tallies[position].times_passed(maker) == 1
    "{maker.called} is asking about {tallies[position].subject(maker)}."
      + if is_last { " This is the last time of asking." } else { "" }
  })
}

// Passes a stake over, and gives the news if its maker then stops asking.
fn pass_over(edit tally: Tally, maker: Neighbor, is_broken: Bool) -> Text? {
  tally.pass_over(maker)
  if tally.times_passed(maker) < 2 { return none }
  standing = if is_broken { "" } else { " The plan still stands." }
  "{maker.called} has stopped asking about {tally.subject(maker)}.{standing}"
}

// Notes whose door you took and whose you passed, and checks what the news says of them.
fn settle_askers(
  tab: BrowserTab,
  asking: [Asker],
  way: Deed?,
  sight: Sight,
  edit tallies: [Tally],
) {
  var good = List<Text>(), stopped = List<Text>()
  for (position, maker) in asking {
    edit tally = tallies[position]
    if sight.title == big_day_words(tally, maker).title {
      was_kept = tally.is_kept_by(way, sight)
      expect sight.witnesses.has(maker) and was_kept != tally.is_broken_by(way, sight)
      tally.big_days.push(Attended { maker, sight, was_kept })
      if was_kept {
        good.push("{maker.called}'s stake has come good: {tally.subject(maker)}.")
      }
    } else {
      is_broken = tally.is_broken_by(way, sight)
      if pass_over(edit tally, maker, is_broken) is some(told) { stopped.push(told) }
    }
  }

  expect tab.texts(css(".came-good")) == good and tab.texts(css(".stopped-asking")) == stopped
}

// Goes home, which passes over everyone who was asking and is otherwise no news.
fn check_going_home(tab: BrowserTab, asking: [Asker], sight: Sight, edit tallies: [Tally]) {
  go_home(tab)
  var news: List<Text> = [
    "You saw from the corner how it would be. You spend the day indoors, with the shutters closed.",
  ]

  for (position, maker) in asking {
    if pass_over(edit tallies[position], maker, is_broken: false) is some(told) { news.push(told) }
  }

  expect tab.texts(css(".story > :not(hgroup, .onward)")) == news
  bead = css(".seasons li:nth-child({sight.day + 1}) .bead:not(.is-broken, [data-vow])")
  expect (tab.attribute(bead, "aria-label") else "").ends_with("(you went home)")
  check_cords(tab, tallies)
}

fn words_for(vow: Vow, plan: Lantern) -> Hope {
  hope_of(Plan { neighbor: plan.0, vow, depth: plan.1, made: 0 })
}

// The news of a day, given the tallies from before it.
fn check_news(tab: BrowserTab, way: Deed?, sight: Sight, tallies: [Tally]) {
  var headings = List<Text>(), upsets = List<Text>(), makings = List<(Neighbor, Text)>()
  for tally in tallies.filter(it => it.is_broken_by(way, sight)) {
    headings.push("Broken {tally.vow.sworn()}")
    upsets += tally.standing().map(plan => words_for(tally.vow, plan).upset)
    expect drawn_in(tab, ".news.broken")
      == Neighbor.all.filter(it => not tally.seen_by(it).is_empty())
  }

  for tally in tallies.filter(it => it.is_kept_by(way, sight)) {
    headings.push("Kept {tally.vow.sworn()}")
    var afterwards = copy tally
    afterwards.note(way, sight)
    fresh = afterwards.standing().filter(plan => not tally.standing().has(plan))
    makings += fresh.map(plan => (plan.0, words_for(tally.vow, plan).making.replace("\n", " ")))
  }

  expect tab.texts(css(".news h3")) == headings
  expect tab.texts(css(".broken li")).join(" ") == upsets.join(" ")

  told = tab.texts(css(".kept li"))
  expect told.size == makings.size
  for index, (maker, making) in makings {
    expect told[index].contains(making)
    expect tab.count(css(".kept li:has([data-person={maker.name}])", showing: making)) == 1
  }
}

// Whether the selector's matches have just these labels.
fn are_labeled(tab: BrowserTab, selector: Str, labels: [Text]) -> Bool {
  if tab.count(css(selector)) != labels.size { return false }
  wanted = labels.map(label => "{selector}[aria-label=\"{label}\"]")
  labels.is_empty() or tab.count(css(wanted.join(", "))) == labels.size
}

fn check_cords(tab: BrowserTab, tallies: [Tally]) {
  for position, tally in tallies {
    lantern = ".cord.vow-{position} .lantern"
    expect are_labeled(tab, "{lantern}.is-lit", tally.marked_names(" (come good)"))
    stars = tally.marked_names(" (come good)").filter(name => name.ends_with(")"))
    expect are_labeled(tab, "{lantern}.is-lit:has(.star)", stars)
    dark = tally.names(tally.lost()).map(name => "{name} (disturbed)")
    expect are_labeled(tab, "{lantern}:not(.is-lit)", dark)

    // Today's break shows as a snapped cord, and each earlier one as a knot.
    marks = tab.count(css(".cord.vow-{position} .knot, .cord.vow-{position}.is-snapped"))
    expect marks == tally.broken_in.size
  }

  expect tab.texts(css(".account small")) == tallies.map(tally => {
    resting = tally.standing().size.with_noun("plan", "plans")
    "{resting} · kept {tally.times_kept} · broken {tally.broken_in.size}"
  })
}

fn check_account(tab: BrowserTab, position: Int, tally: Tally) {
  tab.click(css(".account.vow-{position}"))
  expect tab.texts(css(".accounts li.broken strong")) == tally.names(tally.lost())
  expect tab.texts(css(".accounts li:not(.broken) strong")) == tally.names(tally.standing())
  expect tab.texts(css(".accounts li:not(.broken) small"))
    == tally.standing().map(((maker, depth)) => {
      sight = tally.seen_by(maker)[if depth == :habit { 0 } else { 1 }]
      good = tally.good_in((maker, depth)).map(it => " Came good in {it.date()} ({it.title}).")
      "Saw it kept in {sight.date()} ({sight.title}).{good else ""}"
    })

  tab.click("Close")
}

fn expected_record(tally: Tally) -> Text {
  kept = match tally.times_kept {
    0 => "We never saw you keep it."
    1 => "We saw you keep it once."
    2 => "We saw you keep it twice."
    count => "We saw you keep it {count} times."
  }

  breaks = tally.broken_in.map(it => if it.title == "The flood" { "the flood" } else { it.date() })
  broken = if breaks.is_empty() {
    "You never broke it."
  } else {
    "You broke it in {listed(breaks)}."
  }

  stood = if not tally.standing().is_empty() {
    "At the end it was holding up {listed(tally.names(tally.standing()))}."
  } else if not tally.fallen.is_empty() {
    "At the end nothing rested on it."
  } else {
    "None of us ever built anything on it. Perhaps that one was just for you."
  }

  "{kept} {broken} {stood}"
}

fn expected_tribute(tally: Tally, maker: Neighbor) -> Text {
  stake = Stake { neighbor: maker, vow: tally.vow }
  match tally.big_days.first_where(it => it.maker == maker)?.was_kept {
    some(true) => usual_words(stake)
    some(false) => forgiving_words(maker)
    none => words_without_big_day(stake)
  }
}

fn check_passage(tab: BrowserTab, position: Int, tally: Tally) {
  passage = ".eulogy section:nth-of-type({position + 1})"
  expect only_text(tab, "{passage} h3") == tally.vow.sworn()

  paragraphs = tab.texts(css("{passage} p:not(.big-day, .unanswered)"))
  expect paragraphs[0] == expected_record(tally)
  expect paragraphs.size == if tally.lost().is_empty() { 1 } else { 2 }
  if paragraphs.get(1) is some(lament) {
    losses = "It had once held up {listed(tally.names(tally.lost()))}."
    expect tally.lost().any(plan => lament == "{losses} {words_for(tally.vow, plan).upset}")
  }

  stakes = tally.standing().filter(plan => plan.1 == :stake)
  expect drawn_in(tab, passage) == stakes.map(plan => plan.0)
  expect tab.texts(css("{passage} blockquote"))
    == stakes.map(plan => expected_tribute(tally, plan.0).replace("\n", " "))
}

fn check_big_days_told(tab: BrowserTab, position: Int, tally: Tally) {
  passage = ".eulogy section:nth-of-type({position + 1})"
  expect tab.texts(css("{passage} .big-day")) == tally.big_days.map(it => {
    words = big_day_words(tally, it.maker)
    way = if it.was_kept { words.keeping } else { words.breaking }
    "In {it.sight.date()}, {way.remembered.replace("\n", " ")}"
  })

  ignored = Neighbor.all.filter(it => tally.stopped_asking.has(it) and not tally.went_to(it))
  expect tab.texts(css("{passage} .unanswered")).join("")
    == ignored.map(it => "{it.called} stopped asking about {tally.subject(it)}.").join(" ")
}

// A cross for the vow that was broken, or else a dot for the first that was kept.
fn check_bead(tab: BrowserTab, day: Int, way: Deed?, sight: Sight, tallies: [Tally]) {
  broken = tallies.find_where(tally => tally.is_broken_by(way, sight))
  kept = tallies.find_where(tally => tally.is_kept_by(way, sight))
  shape = if broken is none { ":not(.is-broken)" } else { ".is-broken" }
  expect tab.attribute(css(".seasons li:nth-child({day + 1}) .bead{shape}"), "data-vow")
    == (if broken is none { kept } else { broken }).map(position => "{position}")
}

// What a choice says that it costs, if it also says that it keeps a vow.
fn price_of_keeping(tab: BrowserTab, choice: Str) -> Text? {
  notes = tab.texts(css("{choice} small"))
  if not notes.any(note => note.starts_with("Keeps ")) { return none }
  cost = try notes.first_where(note => note.starts_with("Costs you "))
  cost["Costs you ".size..cost.size - 1]
}

table word_for_going(deed: Deed) -> Str {
  :hurry       => "took your time"
  :refuse_tea  => "finished your cup"
  :lie         => "exactly how you felt"
  :shout       => "so quietly"
  :tell_secret => "took a great deal with you"
  :be_late     => "said you would"
}

// You go in the manner of the vow that held up most, and the lane lists what your vows cost you.
fn check_opening_and_prices(tab: BrowserTab, tallies: [Tally], prices: [Text]) {
  opening = only_text(tab, ".eulogy > p")
  strongest =
    tallies.filter(it => tallies.all(other => other.standing().size <= it.standing().size))
  expect strongest.any(tally => opening.contains(word_for_going(tally.vow.deed)))
  expect tab.texts(css(".eulogy footer p"))[0]
    == "We know what it cost you, because we were watching: {listed(prices)}."
}

fn check_seasons_at_home(tab: BrowserTab, dates: [Text]) {
  closing = tab.texts(css(".eulogy footer p"))
  told = "You stayed at home in {listed(dates)}. We kept you a stool."
  expect closing[1..closing.size - 1].join("") == if dates.is_empty() { "" } else { told }
}

fn live_and_check(vows: List<Vow>, seed: Int, is_homesick: Bool = false) {
  tab = open_life(vows: json.encode(vows), seed: seed)
  tab.click("Pause the street")
  var tallies = vows.map(vow => Tally { vow }), rng = random.new(seed), prices = List<Text>()
  var at_home = List<Text>()
  for day in 0..16 {
    doors = tab.count(css(".door"))
    is_forced = day == 15 or tab.count(css(".conflict")) == 1
    asking = if is_forced { List<Asker>() } else { askers(tallies) }
    check_pleas(tab, asking, tallies)
    if doors > 0 { enter(tab, rng.below(doors), tallies) }

    sight = read_scene(tab)
    check_witnesses(tab, sight)
    check_banner(tab, sight, tallies)
    check_choices(tab, sight, tallies)

    // Going home from a big day has the most that could go wrong, so it's done more often.
    is_big_day = asking.any(((at, maker)) => big_day_words(tallies[at], maker).title == sight.title)
    if is_homesick and not is_forced and rng.chance(if is_big_day { 0.7 } else { 0.2 }) {
      check_going_home(tab, asking, sight, edit tallies)
      at_home.push(sight.date())
      go_on(tab)
      continue
    }

    // Plans only pile up in a life that mostly keeps its vows.
    harmless = sight.ways.find_where(way => tallies.all(it => not it.is_broken_by(way, sight)))
    chosen = if harmless is some(index) and rng.chance(0.8) {
      index
    } else {
      rng.below(sight.ways.size)
    }

    choice = ".choice:nth-of-type({chosen + 1})"
    if price_of_keeping(tab, choice) is some(price) { prices.push(price) }
    tab.click(css(choice))
    check_bead(tab, day, sight.ways[chosen], sight, tallies)
    check_news(tab, sight.ways[chosen], sight, tallies)
    settle_askers(tab, asking, sight.ways[chosen], sight, edit tallies)
    for edit tally in tallies { tally.note(sight.ways[chosen], sight) }
    check_cords(tab, tallies)
    go_on(tab)
  }

  expect at_home.is_empty() != is_homesick
  check_opening_and_prices(tab, tallies, prices)
  check_seasons_at_home(tab, at_home)
  for position, tally in tallies {
    check_passage(tab, position, tally)
    check_big_days_told(tab, position, tally)
    check_account(tab, position, tally)
  }
}

fn three_vows(first_deed: Int, first_circumstance: Int) -> List<Vow> {
  List.filled_by(3, i => {
    Vow { deed: Deed.all[first_deed + i], when: Circumstance.all[(first_circumstance + i) % 6] }
  })
}

// Between them, these twelve lives swear off each deed in each circumstance.
test "at every screen of a life, the page agrees with a plain tally" {
  set_time_limit(120s)
  (first_deed, first_circumstance) = (each(0, 3), each(0..6))
  live_and_check(three_vows(first_deed, first_circumstance), first_deed * 6 + first_circumstance)
}

test "so it does in a life that often goes home" {
  set_time_limit(120s)
  first = each(0..6)
  live_and_check(three_vows(first % 4, first), 100 + first, is_homesick: true)
}
