// A life is saved as it goes, and is only forgotten after a yes.
import test_tabs { css, open_tab }
import ./player { after_days, open_life, pick }

with test_tabs

test "a reload comes back to the same screen" {
  tab = open_life()
  pick(tab, "The ninth cup")
  pick(tab, "Get up to go")
  tab.reload()
  expect tab.texts(css("h2")) == ["Get up to go"]
  expect tab.is_visible("Nothing was resting on it, so nothing fell.")
}

test "the story goes on when the browser's storage is full" {
  tab = open_life()
  tab.set_storage_full(true)
  pick(tab, "The crossing")
  pick(tab, "Walk on")
  expect tab.count(css(".is-lit")) == 2
}

test "a life can be begun and left when the browser's storage is full" {
  tab = open_tab("/")
  tab.set_storage_full(true)
  tab.click("Swear, and move in")
  tab.click("Start over")
  tab.click("Leave")
  expect tab.is_visible("Swear, and move in")
}

test "a life is only forgotten once you've said that you're sure" {
  tab = after_days(2)
  tab.click("Start over")
  tab.click("Stay")
  expect tab.count(css(".lantern")) == 4
  tab.click("Start over")
  tab.click("Leave")
  tab.reload()
  expect tab.is_visible("Swear, and move in") and tab.count(css(".lantern")) == 0
}

test "a slip of the hand beside the copy button doesn't erase the eulogy" {
  tab = after_days(16)
  tab.click("Live another life")
  tab.reload()
  expect tab.texts(css("h2")) == ["For Kim"]
}
