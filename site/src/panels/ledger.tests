import test_tabs { css }
import ../playing/player { after_days }

with test_tabs

test "each vow's card counts its plans, and the times it was kept and broken" {
  expect after_days(7).texts(css(".account small"))
    == ["0 plans · kept 3 · broken 1", "2 plans · kept 1 · broken 0", "7 plans · kept 3 · broken 0"]
}

test "the list tells when each plan's maker saw the vow kept, and when it was disturbed" {
  tab = after_days(8)
  tab.click(css(".account.vow-0"))
  expect tab.texts(css(".accounts li:not(.broken) strong"))
    == ["Mr. Quang's time check", "Duc's line through the crossing", "Bi's moving shade"]
  expect tab.texts(css(".accounts li small"))[..2] == [
    "Saw it kept in your second summer (The stopped clock).",
    "Saw it kept in your first winter (The lottery ticket). Disturbed in your second winter (The cake).",
  ]

  tab.click(css("[role=tab]", text: "I never refuse tea"))
  expect tab.texts(css(".accounts strong")) == ["Mr. Quang's second cup", "Bi's tea trap"]
  tab.press("escape")
  expect tab.count(css(".accounts")) == 0
}

test "a vow that nobody has seen says so" {
  tab = after_days(1)
  tab.click(css(".account.vow-2"))
  expect tab.is_visible("Nobody has seen you keep this one yet.")
  tab.click("Close")
  expect not tab.is_visible("Nobody has seen you keep this one yet.")
}
