import test_tabs { css }
import ../playing/player { after_days, open_life, pick }

with test_tabs

test "the faces in a scene are those of everyone present, and not just its cast" {
  tab = open_life()
  pick(tab, "The crossing")
  expect tab.texts(css(".witnesses")) == ["Duc and Bi will see what you do."]
  expect tab.count(css(".witnesses [data-person]")) == 2
  expect tab.count(css(".witnesses :is([data-person=duc], [data-person=bi])")) == 2
}

test "a conflict names what each way would disturb, and disturbs just that" {
  tab = after_days(5)
  expect tab.texts(css(".conflict")) == ["Your vows collide. Both ways break one."]
  expect tab.texts(css(".verdict"))
    == ["Breaks I never hurry", "Breaks I never tell a lie in the rain"]
  expect tab.is_visible("Disturbs 2 plans: Mr. Quang's guarantee and Mai's salt.")

  pick(tab, "Tell him it's a hat")
  expect tab.texts(css(".broken li")) == [
    "Mr. Quang's customers started asking for it in writing.",
    "Mai no longer knew how much salt was too much.",
  ]
  expect tab.texts(css(".kept h3")) == ["Kept I never hurry"]
  expect tab.is_visible("Mai already depended on it, and never doubted you.")
}

test "the flood is a conflict of all three vows" {
  tab = after_days(15)
  expect tab.texts(css(".conflict")) == ["Your vows collide. All three ways break one."]
}

test "with a vow for the morning and one for the night, the flood has a way out" {
  tab = open_life(
    vows: `[{"deed":"hurry","when":"before_noon"},{"deed":"lie","when":"after_dark"},{"deed":"shout","when":"always"}]`
  )

  while tab.texts(css("h2")) != ["The flood"] {
    tab.click(css(".story > .option:first-of-type, .onward button"))
  }

  expect tab.count(css(".conflict")) == 0
  expect tab.texts(css(".choice:first-of-type small")) == [
    "Keeps I never tell a lie after dark",
    "Keeps I never raise my voice",
    "It's hurrying, but you only swore off that before noon.",
  ]

  pick(tab, "Run for the crowbar")
  expect tab.count(css(".broken")) == 0 and tab.count(css(".kept")) == 2
}

test "on a dry day, a vow about the rain can be neither broken nor kept" {
  tab = after_days(13)
  expect tab.has_text(css(".door", showing: "The form"), "No vow binds you here.")
  pick(tab, "The form")
  expect tab.is_visible("It's telling a lie, but you only swore off that in the rain.")
  pick(tab, "Never")
  expect tab.count(css(".news")) == 0
  expect tab.is_visible("No vow bound you here, so nobody thinks any differently of you.")
}
