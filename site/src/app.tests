// The page as a whole, on every kind of screen.
import test_tabs { BrowserTab, css, open_tab, role }
import ./playing/player { first_ways, open_life, open_on, pick, saved_life }
import ./rules/neighbors { Neighbor }

with test_tabs

// The number in a warning such as "Disturbs 7 plans: …", or 0 if the choice has none.
fn plans_warned_of(choice: Str) -> Int {
  (_, some(rest)) = choice.cut_text("Disturbs ") else return 0
  rest.cut(' ').0.to_int() else panic("the warning has no number")
}

// Makes one choice, and holds what the page then shows to what it said beforehand.
fn choose_and_check(tab: BrowserTab, turn: Int) {
  choices = tab.texts(css(".choice"))
  is_conflict = tab.count(css(".conflict")) == 1
  expect is_conflict == choices.all(choice => choice.contains("Breaks "))

  witnesses = tab.texts(css(".witnesses")).join("")
  lit_before = tab.count(css(".is-lit"))
  chosen = turn % choices.size
  tab.click(css(".choice:nth-of-type({chosen + 1})"))

  made = tab.texts(css(".kept li"))
  expect tab.count(css(".is-lit")) == lit_before - plans_warned_of(choices[chosen]) + made.size
  expect (tab.count(css(".broken")) == 1) == choices[chosen].contains("Breaks ")
  for neighbor in Neighbor.all {
    if made.any(news => news.contains(neighbor.called)) {
      expect witnesses.contains(neighbor.called)
    }
  }
}

test "through a whole life of surprise vows, the page does what it says" {
  set_time_limit(120s)
  surprises = each(1..=6)
  tab = open_tab("/")
  for _ in 0..surprises { tab.click("Surprise me") }
  tab.type("Your name (optional, for the eulogy)", "  Ông Ba ")
  tab.click("Swear, and move in")
  for day in 0..16 {
    doors = tab.count(css(".door"))
    if doors > 0 { tab.click(css(".door:nth-of-type({day % doors + 1})")) }
    choose_and_check(tab, day * surprises / 2)
    tab.click(css(".onward button"))
  }

  expect tab.texts(css("h2")) == ["For Ông Ba"]
}

test "a double click takes one step, and a new screen's heading takes the focus" {
  tab = open_life()
  tab.double_click(css(".option", showing: "The ninth cup"))
  expect tab.texts(css("h2")) == ["The ninth cup"]
  pick(tab, "Get up to go")
  expect tab.is_focused(css("h2"))
}

// A lantern's tooltip is its plan's name, which the cards list. Those indoors aren't drawn.
test "on every kind of screen, Tab reaches each tooltip that a pointer can" {
  set_time_limit(120s)
  steps: Text? = each(none, "[]", `[{"visit":0}]`, `[{"visit":0},{"choose":0}]`, first_ways())
  tab = open_tab("/")
  tab.store(:local, "life", steps.map(it => saved_life(steps: it)))
  tab.click("Pause the street")

  // A Tab that scrolls the page hides its tooltip, so this goes round in both directions.
  var tips = Set<Text>()
  for press in 0..70 {
    tab.press(if press < 35 { "tab" } else { "shift+tab" })
    for tip in tab.texts(role(:tooltip)) { tips.add(tip) }
  }

  expect tips.size == tab.count(css("[data-tip]:not(.lantern, .is-indoors)"))
}

test "on a phone, the longest vows fit and each new screen opens at its top" {
  set_time_limit(120s)
  tab = open_tab("/")
  tab.resize(360, 700)
  tab.click("Pause the street")
  tab.type("First vow's action", "give away a secret")
  tab.type("First vow's circumstance", "in front of a child")
  expect not tab.overflows_horizontally(css("html"))
  tab.click("Swear, and move in")
  tab.click(css(".door:nth-of-type(3)"))
  expect not tab.overflows_horizontally(css("html"))
  expect tab.bounding_box(css(".masthead")).y == 0.0
}

test "on a phone, the widest name that can be typed fits its eulogy" {
  set_time_limit(120s)
  tab = open_tab("/")
  tab.resize(360, 700)
  tab.click("Pause the street")
  tab.store(:local, "life", saved_life(name: "W".repeat(30), steps: first_ways()))
  expect tab.texts(css("h2")) == ["For {"W".repeat(30)}"]
  expect not tab.overflows_horizontally(css("html"))
}

test "clicking about at random breaks nothing" {
  set_time_limit(120s)
  tab = open_life()
  tab.set_frame_rate(2)
  tab.run_random_steps(150)
}

test "the example in README.md goes as it says" {
  tab = open_on(
    `{"game":{"name":"Thu","vows":[{"deed":"lie"},{"deed":"hurry"},{"deed":"shout"}],"seed":0}}`
  )

  pick(tab, "The foot")
  expect tab.texts(css(".witnesses")) == ["Duc and Dr. Hanh will see what you do."]
  pick(tab, "Wait for a pause, and mention it")
  expect tab.texts(css(".kept h3")) == ["Kept I never raise my voice"]
  expect tab.count(css(".is-lit")) == 2
  tab.click("Go on")
  pick(tab, "The photograph")
  expect tab.is_visible("Disturbs 2 plans: Duc's confessions and Dr. Hanh's sleeping babies.")
}
