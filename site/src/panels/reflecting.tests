import test_tabs { css }
import ../playing/player { after_days, open_life, pick }
import ../playing/thu { thu_after }

with test_tabs

test "the lanterns are explained once, when the first ones go up" {
  tab = open_life()
  pick(tab, "The ninth cup")
  pick(tab, "Take the ninth cup")
  expect tab.has_text(css(".kept"), "Look up")
  tab.click("Go on")
  pick(tab, "The lottery ticket")
  pick(tab, "Follow it")
  expect not tab.has_text(css(".kept"), "Look up")
}

test "a first sighting makes a habit, and a second makes a stake" {
  tab = after_days(2)
  pick(tab, "The crossing")
  expect tab.texts(css(".dateline")) == ["Your first spring · a wet afternoon"]
  expect tab.count(css(".conflict")) == 0
  expect tab.texts(css(".choice small")) == [
    "Keeps I never hurry",
    "Costs you a good hat.",
    "Breaks I never hurry",
    "Disturbs 2 plans: Mai's soft eggs and Dr. Hanh's walking cure.",
  ]

  pick(tab, "Walk on")
  expect tab.texts(css(".kept li small")) == ["Depends on it", "Steers around it"]
  expect tab.has_text(css(".kept .stake"), "Mai starts a delivery service")
  expect tab.has_text(css(".kept .habit"), "Duc stops braking for you")
  expect tab.count(css(".broken")) == 0
}

test "a habit that's built on a narrow vow says so" {
  tab = open_life()
  pick(tab, "The form")
  pick(tab, "Mention the summer")
  expect tab.has_text(css(".kept li", showing: "Dr. Hanh"), "hurt. Only in the rain, of course.")
}

test "a break has a line for each neighbor whose plans fell, and then word gets round" {
  tab = thu_after(6)
  pick(tab, "The dropped screw")
  pick(tab, "Tell him that they've gone")
  expect tab.texts(css(".broken h3")) == ["Broken I never tell a lie"]

  lines = tab.texts(css(".broken li"))
  expect lines.size == 6
  for index, name in ["Auntie Lan", "Mr. Quang", "Mai", "Duc", "Dr. Hanh", "Bi"] {
    expect lines[index].contains(name)
  }

  expect tab.texts(css(".broken ul + p"))
    == ["Word gets round. Nobody will count on it again until they've seen it kept."]
}

test "a second break tells only of the plans that it disturbed itself" {
  tab = after_days(15)
  pick(tab, "Run for the crowbar")
  expect tab.texts(css(".broken li")) == [
    "Three of Dr. Hanh's heart patients tried to keep up.",
    "Bi walked into a pole, halfway through a chapter.",
  ]
}

test "a disturbed plan is made again once its vow has been seen kept" {
  tab = after_days(7)
  pick(tab, "The stopped clock")
  expect tab.is_visible("Nobody is counting on it just now.")
  expect tab.is_visible("It's turning up late, which you never swore off.")
  pick(tab, "Do it in twelve")
  expect tab.texts(css(".kept li small"))
    == ["Steers around it once more", "Steers around it once more", "Steers around it"]
}
