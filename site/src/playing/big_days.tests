// Big days as they're played on the page: the asking, the day itself, and what the eulogy tells.
import test_tabs { BrowserTab, css }
import ./player {
  before_the_concert, go_elsewhere, go_on, live_out, open_life, pick, play, pleas, win_bi_back,
}

with test_tabs

const first_time = "Bi is asking about her seat at the concert."
const last_time = "Bi is asking about her seat at the concert. This is the last time of asking."

test "a big day's door follows the usual ones, and says who's asking about what" {
  tab = before_the_concert()
  expect tab.texts(css(".door strong"))
    == ["The blue pot", "The jasmine", "Half a haircut", "The concert"]
  expect pleas(tab) == [first_time] and tab.count(css(".is-asking.door")) == 1
  expect tab.texts(css(".is-asking .trial")) == ["Tests I never turn up late"]
}

test "a stake that's passed over asks once more, but not in a conflict" {
  tab = before_the_concert()
  go_elsewhere(tab)
  expect tab.count(css(".stopped-asking")) == 0
  go_on(tab)
  expect tab.count(css(".conflict")) == 1 and tab.count(css(".door, .door-bubble")) == 0
  go_elsewhere(tab)
  go_on(tab)
  expect tab.texts(css(".dateline")) == ["Your second spring"] and pleas(tab)[0] == last_time
  go_elsewhere(tab)
  expect tab.texts(css(".stopped-asking"))
    == ["Bi has stopped asking about her seat at the concert. The plan still stands."]
  go_on(tab)
  expect tab.texts(css(".dateline")) == ["Your second summer"]
  expect not tab.has_text(css(".story"), "concert")
  expect tab.count(css(`.is-lit[aria-label="Bi's seat at the concert"]`)) == 1
}

test "two ask at a time, one to a neighbor, and only a door that's shown is passed over" {
  tab = open_life(
    vows: `[{"deed":"hurry"},{"deed":"refuse_tea","when":"near_a_child"},{"deed":"lie"}]`,
    seed: 790,
  )

  play(tab, [
    ("The white suit", "Take it from him"),
    ("The crossing", "Walk on at the same pace"),
    ("The lottery ticket", "Follow it at a walk"),
  ])

  expect pleas(tab) == ["Duc is asking about his riding school."]
  play(tab, [("Two cups at the clinic", "Sit down with her")])
  expect pleas(tab) == [
    "Duc is asking about his riding school. This is the last time of asking.",
    "Dr. Hanh is asking about her waiting room.",
  ]

  pick(tab, "The auditor")
  pick(tab, "Start on the first flask")
  expect tab.texts(css(".stopped-asking"))
    == ["Duc has stopped asking about his riding school. The plan still stands."]
  go_on(tab)
  tab.click(css(`.choice:not([data-breaks="1"])`))
  go_on(tab)
  expect pleas(tab)
    == ["Duc is asking about his dry year.", "Bi is asking about her first business."]
}

test "a stake has no door while it's down, and starts afresh when it's made anew" {
  set_time_limit(120s)
  tab = before_the_concert()
  play(tab, [("Half a haircut", "Wait for the other side")])
  go_elsewhere(tab)
  go_on(tab)
  expect tab.count(css(".door")) > 0 and not tab.has_text(css(".story"), "concert")

  win_bi_back(tab)
  asked = live_out(tab, noting: ".door.is-asking .plea").filter(it => it.contains("concert"))
  expect asked == [first_time, last_time]
}

// What the first vow's card says of the history of Bi's stake.
fn concert_card(tab: BrowserTab) -> Text {
  tab.click(css(".account.vow-0"))
  [.., history] = tab.texts(css(".accounts li small")) else panic("the card has no plans")
  expect tab.texts(css(".accounts li strong")).last() == "Bi's seat at the concert"
  tab.click("Close")
  history
}

test "keeping the vow on its big day makes the stake good, and onlookers count it as usual" {
  tab = before_the_concert()
  pick(tab, "The concert")
  expect tab.texts(css(".witnesses")) == ["Bi and Dr. Hanh will see what you do."]
  expect tab.count(css(".star")) == 0
  pick(tab, "Leave the mayor to it")

  expect tab.texts(css(".came-good")) == ["Bi's stake has come good: her seat at the concert."]
  expect tab.texts(css(".kept li"))
    == ["Depends on it Dr. Hanh trusts you with the insulin round, on all five staircases."]
  expect tab.count(css(".star")) == 1
  expect tab.attribute(css(".is-lit:has(.star)"), "aria-label")
    == "Bi's seat at the concert (come good)"
  expect concert_card(tab)
    == "Saw it kept in your first summer (The carp). Came good in your second autumn (The concert)."

  go_on(tab)
  go_elsewhere(tab)
  expect tab.count(css(".came-good")) == 0
}

test "breaking the vow on a big day disturbs just its plans, and that day never comes again" {
  set_time_limit(120s)
  tab = before_the_concert()
  pick(tab, "The concert")
  expect tab.count(css(".conflict")) == 0
  expect tab.texts(css(".choice small")) == [
    "Keeps I never turn up late",
    "Costs you first prize for kumquats.",
    "Breaks I never turn up late",
    "Disturbs 4 plans: Auntie Lan's alarm clock, Dr. Hanh's first appointment, Bi's countdown and "
      + "Bi's seat at the concert.",
  ]

  pick(tab, "Stay for the cup")
  expect tab.count(css(".lantern:not(.is-lit)")) == 4 and tab.count(css(".vow-0 .is-lit")) == 0
  expect tab.count(css(".came-good, .star")) == 0

  go_on(tab)
  win_bi_back(tab)
  expect tab.count(css(".door")) > 0
  expect not live_out(tab, noting: ".story").any(story => story.contains("asking about her seat"))
}

test "a stake that has come good is marked in a warning, falls with the rest, and returns ordinary" {
  set_time_limit(120s)
  tab = before_the_concert()
  play(tab, [("The concert", "Leave the mayor to it")])
  expect tab.has_text(
    css(`[data-breaks="0"]`),
    "and Bi's seat at the concert (which has come good).",
  )
  go_elsewhere(tab, must_break: true)
  expect tab.has_text(css(".broken li", showing: "Bi"), "half a verse to an empty chair")
  expect tab.attribute(css(".lantern:not(.is-lit):has(.star)"), "aria-label")
    == "Bi's seat at the concert (disturbed)"
  expect concert_card(tab)
    .ends_with("(The concert). Disturbed in your second winter (The closed bridge).")

  go_on(tab)
  win_bi_back(tab)
  expect tab.count(css(".star")) == 0 and not concert_card(tab).contains("Came good")
}

test "the news doesn't say that a plan stands if the door you took instead broke its vow" {
  tab = before_the_concert()
  for _ in 0..2 {
    go_elsewhere(tab)
    go_on(tab)
  }

  go_elsewhere(tab, wanted: ":has(.vow-0)", must_break: true)
  expect tab.texts(css(".stopped-asking"))
    == ["Bi has stopped asking about her seat at the concert."]
}

const sang = "In your second autumn, you walked out on first prize for kumquats to be in the front row, and Bi "
  + "sang her solo to you, right to the end."

fn on_first_vow(tab: BrowserTab, part: Str) -> List<Text> {
  tab.texts(css(".eulogy section:first-of-type {part}"))
}

test "a big day that was kept is told, its price is counted, and it's all copied" {
  set_time_limit(120s)
  tab = before_the_concert()
  play(tab, [("The concert", "Leave the mayor to it")])
  live_out(tab)
  expect tab.texts(css(".big-day")) == [sang] and on_first_vow(tab, ".big-day") == [sang]
  expect tab.has_text(css(".eulogy footer"), "the great carp of the lake, first prize for kumquats")
  expect on_first_vow(tab, ".unanswered")[0].contains("Dr. Hanh stopped asking")
  expect not tab.has_text(css(".eulogy"), "asking about her seat")

  tab.click("Copy the eulogy")
  copied = (tab.copied() else "").split_text("\n\n").list().map(line => Text(line))
  paragraphs = tab.texts(css(".eulogy p:not(.dateline)"))
  expect copied.filter(line => paragraphs.has(line)) == paragraphs
}

test "someone who stopped asking is named, and still gives a tribute" {
  set_time_limit(120s)
  tab = before_the_concert()
  live_out(tab)
  expect on_first_vow(tab, "p")[0].contains("You never broke it.")
  expect on_first_vow(tab, ".unanswered")[0]
    .ends_with("Bi stopped asking about her seat at the concert.")
  expect on_first_vow(tab, "figcaption").has("Bi, on her seat at the concert")
}

test "a big day on which the vow was broken is told, though the stake was made anew" {
  set_time_limit(120s)
  tab = before_the_concert()
  play(tab, [("The concert", "Stay for the cup")])
  win_bi_back(tab)
  live_out(tab)
  expect on_first_vow(tab, ".big-day") == [
    "In your second autumn, you stayed to be given a cup for kumquats, and Bi's solo got no further "
      + "than the empty chair.",
  ]
  expect not tab.has_text(css(".eulogy footer"), "kumquats")
}

test "a stake that came good and then fell has its big day told, and no tribute" {
  set_time_limit(120s)
  tab = before_the_concert()
  play(tab, [("The concert", "Leave the mayor to it")])
  while tab.texts(css(".dateline"))[0].cut_text(" · ").0 != "Your third winter" {
    go_elsewhere(tab)
    go_on(tab)
  }

  expect tab.count(css(".conflict")) == 1
  expect tab.has_text(css(`[data-breaks="0"]`), "Bi's seat at the concert (which has come good)")
  go_elsewhere(tab, must_break: true)
  expect tab.count(css(".vow-0 .is-lit")) == 0
  go_on(tab)

  live_out(tab, wanted: ":not(:has(.vow-0))")
  lament = on_first_vow(tab, "p")[1]
  expect lament.starts_with("It had once held up ") and lament.contains("Bi's seat at the concert")
  expect on_first_vow(tab, ".big-day") == [sang]
  expect not on_first_vow(tab, "figcaption").has("Bi, on her seat at the concert")
}
