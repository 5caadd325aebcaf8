import test_tabs { css }
import ../playing/player { after_days, open_life, pick }

with test_tabs

test "a door says who will see, and which vow it tests" {
  expect open_life().texts(css(".invitation small")) == [
    "The clock shop, a wet afternoon, on market day. Seen by Mr. Quang and Bi.",
    "Tests I never refuse tea",
    "The garage, a dry afternoon. Seen by Duc and Bi.",
    "Tests I never hurry",
    "The clinic, a wet morning. Seen by Dr. Hanh and Auntie Lan.",
    "Tests I never tell a lie in the rain",
  ]
}

test "the lanterns are explained once, when the first ones go up" {
  tab = open_life()
  pick(tab, "The ninth cup")
  pick(tab, "Take the ninth cup")
  expect tab.has_text(css(".kept"), "Look up")
  tab.click("Go on")
  pick(tab, "The lottery ticket")
  pick(tab, "Follow it")
  expect not tab.has_text(css(".kept"), "Look up")
}

test "a first sighting makes a habit, and a second makes a stake" {
  tab = after_days(2)
  pick(tab, "The crossing")
  expect tab.texts(css(".dateline")) == ["Your first spring · a wet afternoon"]
  expect tab.count(css(".conflict")) == 0
  expect tab.texts(css(".choice small")) == [
    "Keeps I never hurry",
    "Costs you a good hat.",
    "Breaks I never hurry",
    "Disturbs 2 plans: Mai's soft eggs and Dr. Hanh's walking cure.",
  ]

  pick(tab, "Walk on")
  expect tab.texts(css(".kept li small")) == ["Depends on it", "Steers around it"]
  expect tab.has_text(css(".kept .stake"), "Mai starts a delivery service")
  expect tab.has_text(css(".kept .habit"), "Duc stops braking for you")
  expect tab.count(css(".broken")) == 0
}

test "a conflict names what each way would disturb, and disturbs just that" {
  tab = after_days(5)
  expect tab.texts(css(".conflict")) == ["Your vows collide. Both ways break one."]
  expect tab.texts(css(".verdict"))
    == ["Breaks I never hurry", "Breaks I never tell a lie in the rain"]
  expect tab.is_visible("Disturbs 2 plans: Mr. Quang's guarantee and Mai's salt.")

  pick(tab, "Tell him it's a hat")
  expect tab.texts(css(".broken li")) == [
    "Mr. Quang's customers started asking for it in writing.",
    "Mai no longer knew how much salt was too much.",
  ]
  expect tab.texts(css(".kept h3")) == ["Kept I never hurry"]
  expect tab.is_visible("Mai already depended on it, and never doubted you.")
}

test "the flood is a conflict of all three vows" {
  tab = after_days(15)
  expect tab.texts(css(".conflict")) == ["Your vows collide. All three ways break one."]
}

test "with a vow for the morning and one for the night, the flood has a way out" {
  tab = open_life(
    vows: `[{"deed":"hurry","when":"before_noon"},{"deed":"lie","when":"after_dark"},{"deed":"shout","when":"always"}]`
  )

  while tab.texts(css("h2")) != ["The flood"] {
    tab.click(css(".story > .option:first-of-type, .onward button"))
  }

  expect tab.count(css(".conflict")) == 0
  expect tab.texts(css(".choice:first-of-type small")) == [
    "Keeps I never tell a lie after dark",
    "Keeps I never raise my voice",
    "It's hurrying, but you only swore off that before noon.",
  ]

  pick(tab, "Run for the crowbar")
  expect tab.count(css(".broken")) == 0 and tab.count(css(".kept")) == 2
}

test "the faces in a scene are those of everyone present, and not just its cast" {
  tab = open_life()
  pick(tab, "The crossing")
  expect tab.texts(css(".witnesses")) == ["Duc and Bi will see what you do."]
  expect tab.count(css(".witnesses [data-person]")) == 2
  expect tab.count(css(".witnesses :is([data-person=duc], [data-person=bi])")) == 2
}

test "a disturbed plan is made again once its vow has been seen kept" {
  tab = after_days(7)
  pick(tab, "The stopped clock")
  expect tab.is_visible("Nobody is counting on it just now.")
  expect tab.is_visible("It's turning up late, which you never swore off.")
  pick(tab, "Do it in twelve")
  expect tab.texts(css(".kept li small"))
    == ["Steers around it once more", "Steers around it once more", "Steers around it"]
}

test "on a dry day, a vow about the rain can be neither broken nor kept" {
  tab = after_days(13)
  expect tab.has_text(css(".invitation", showing: "The form"), "No vow binds you here.")
  pick(tab, "The form")
  expect tab.is_visible("It's telling a lie, but you only swore off that in the rain.")
  pick(tab, "Never")
  expect tab.count(css(".news")) == 0
  expect tab.is_visible("No vow bound you here, so nobody thinks any differently of you.")
}

test "a second break tells only of the plans that it disturbed itself" {
  tab = after_days(15)
  pick(tab, "Run for the crowbar")
  expect tab.texts(css(".broken li")) == [
    "Three of Dr. Hanh's heart patients tried to keep up.",
    "Bi walked into a pole, halfway through a chapter.",
  ]
}

test "a habit that's built on a narrow vow says so" {
  tab = open_life()
  pick(tab, "The form")
  pick(tab, "Mention the summer")
  expect tab.has_text(css(".kept li", showing: "Dr. Hanh"), "hurt. Only in the rain, of course.")
}
