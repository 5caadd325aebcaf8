import test_tabs { css, open_tab }

with test_tabs

test "each vow is written on its cord as it's built, and the lane shows its circumstance" {
  tab = open_tab("/")
  expect tab.count(css(".rain")) == 0
  tab.type("Second vow's action", "raise my voice")
  tab.type("Second vow's circumstance", "in the rain")
  expect tab.texts(css(".cord text"))
    == ["I never hurry", "I never raise my voice in the rain", "I never tell a lie"]
  expect tab.count(css(".rain")) == 1
}

test "picking a deed that another vow has trades the two" {
  tab = open_tab("/")
  tab.type("First vow's circumstance", "after dark")
  tab.type("First vow's action", "tell a lie")
  expect tab.texts(css(".cord text"))
    == ["I never tell a lie after dark", "I never refuse tea", "I never hurry"]
  expect tab.value("Third vow's action") == "hurry"
}

test "a trade stands once you've gone on to something else" {
  tab = open_tab("/")
  tab.type("First vow's action", "tell a lie")
  tab.type("Third vow's circumstance", "after dark")
  tab.type("First vow's action", "turn up late")
  expect tab.texts(css(".cord text"))
    == ["I never turn up late", "I never refuse tea", "I never hurry after dark"]
}

test "arrowing past the other vows' actions leaves those vows as they were" {
  set_time_limit(120s)
  tab = open_tab("/")
  tab.focus("First vow's action")
  for _ in 0..3 { tab.press("down") }
  expect tab.texts(css(".cord text"))
    == ["I never raise my voice", "I never refuse tea", "I never tell a lie"]
}

test "only the action that a list is left on counts, whichever it passed on the way" {
  set_time_limit(120s)
  position = each(0..3)
  list = "{["First", "Second", "Third"][position]} vow's action"
  at_first = [Deed.hurry, :refuse_tea, :lie]
  tab = open_tab("/")
  tab.click("Pause the street")
  for passed in Deed.all {
    for picked in Deed.all {
      tab.type(list, passed.words)
      tab.type(list, picked.words)
      var expected = at_first.map(deed => if deed == picked { at_first[position] } else { deed })
      expected[position] = picked
      expect tab.texts(css(".cord text")) == expected.map(deed => "I never {deed.words}")
    }
  }
}

test "the builder says when two vows can never collide" {
  tab = open_tab("/")
  tab.type("First vow's circumstance", "after dark")
  expect tab.has_text(css(".note"), "A narrow vow")
  tab.type("Third vow's circumstance", "before noon")
  expect tab.has_text(css(".note"), "can never collide")
}

test "surprise vows can be sworn, and outlast a reload" {
  tab = open_tab("/")
  usual = tab.texts(css(".cord text"))
  tab.click("Surprise me")
  sworn = tab.texts(css(".cord text"))
  expect sworn != usual
  tab.click("Swear, and move in")
  tab.reload()
  expect tab.texts(css(".cord text")) == sworn and not tab.is_visible("Surprise me")
}
