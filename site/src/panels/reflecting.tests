// What comes of a big day, in the news and wherever else the stake is shown.
import test_tabs { BrowserTab, css }
import ../playing/player {
  before_the_concert, go_elsewhere, go_on, live_out, pick, play, win_bi_back,
}
import ../playing/thu { thu_after }

with test_tabs

// What the first vow's card says of the history of Bi's stake.
fn concert_card(tab: BrowserTab) -> Text {
  tab.click(css(".account.vow-0"))
  [.., history] = tab.texts(css(".accounts li small")) else panic("the card has no plans")
  expect tab.texts(css(".accounts li strong")).last() == "Bi's seat at the concert"
  tab.click("Close")
  history
}

test "keeping the vow on its big day makes the stake good, and onlookers count it as usual" {
  tab = before_the_concert()
  pick(tab, "The concert")
  expect tab.texts(css(".witnesses")) == ["Bi and Dr. Hanh will see what you do."]
  expect tab.count(css(".star")) == 0
  pick(tab, "Leave the mayor to it")

  expect tab.texts(css(".came-good")) == ["Bi's stake has come good: her seat at the concert."]
  expect tab.texts(css(".kept li"))
    == ["Depends on it Dr. Hanh trusts you with the insulin round, on all five staircases."]
  expect tab.count(css(".star")) == 1
  expect tab.attribute(css(".is-lit:has(.star)"), "aria-label")
    == "Bi's seat at the concert (come good)"
  expect concert_card(tab)
    == "Saw it kept in your first summer (The carp). Came good in your second autumn (The concert)."

  go_on(tab)
  go_elsewhere(tab)
  expect tab.count(css(".came-good")) == 0
}

test "breaking the vow on a big day disturbs just its plans, and that day never comes again" {
  set_time_limit(120s)
  tab = before_the_concert()
  pick(tab, "The concert")
  expect tab.count(css(".conflict")) == 0
  expect tab.texts(css(".choice small")) == [
    "Keeps I never turn up late",
    "Costs you first prize for kumquats.",
    "Breaks I never turn up late",
    "Disturbs 4 plans: Auntie Lan's alarm clock, Dr. Hanh's first appointment, Bi's countdown and "
      + "Bi's seat at the concert.",
  ]

  pick(tab, "Stay for the cup")
  expect tab.count(css(".lantern:not(.is-lit)")) == 4 and tab.count(css(".vow-0 .is-lit")) == 0
  expect tab.count(css(".came-good, .star")) == 0

  go_on(tab)
  win_bi_back(tab)
  expect tab.count(css(".invitation")) > 0
  expect not live_out(tab, noting: ".story").any(story => story.contains("asking about her seat"))
}

test "a stake that has come good is marked in a warning, falls with the rest, and returns ordinary" {
  set_time_limit(120s)
  tab = before_the_concert()
  play(tab, [("The concert", "Leave the mayor to it")])
  expect tab.has_text(
    css(`[data-breaks="0"]`),
    "and Bi's seat at the concert (which has come good).",
  )
  go_elsewhere(tab, must_break: true)
  expect tab.has_text(css(".broken li", showing: "Bi"), "half a verse to an empty chair")
  expect tab.attribute(css(".lantern:not(.is-lit):has(.star)"), "aria-label")
    == "Bi's seat at the concert (disturbed)"
  expect concert_card(tab)
    .ends_with("(The concert). Disturbed in your second winter (The closed bridge).")

  go_on(tab)
  win_bi_back(tab)
  expect tab.count(css(".star")) == 0 and not concert_card(tab).contains("Came good")
}

test "the news doesn't say that a plan stands if the door you took instead broke its vow" {
  tab = before_the_concert()
  for _ in 0..2 {
    go_elsewhere(tab)
    go_on(tab)
  }

  go_elsewhere(tab, wanted: ":has(.vow-0)", must_break: true)
  expect tab.texts(css(".stopped-asking"))
    == ["Bi has stopped asking about her seat at the concert."]
}

test "a break has a line for each neighbor whose plans fell, and then word gets round" {
  tab = thu_after(6)
  pick(tab, "The dropped screw")
  pick(tab, "Tell him that they've gone")
  expect tab.texts(css(".broken h3")) == ["Broken I never tell a lie"]

  lines = tab.texts(css(".broken li"))
  expect lines.size == 6
  for index, name in ["Auntie Lan", "Mr. Quang", "Mai", "Duc", "Dr. Hanh", "Bi"] {
    expect lines[index].contains(name)
  }

  expect tab.texts(css(".broken ul + p"))
    == ["Word gets round. Nobody will count on it again until they've seen it kept."]
}
