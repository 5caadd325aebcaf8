import test_tabs { BrowserTab, css, open_blank_tab, open_tab, role, wait }
import ../playing/player { after_days }
import ../playing/thu { thu_after }

with test_tabs

test "the seasons show which vow was kept or broken in each" {
  tab = after_days(6)
  beads = List.filled_by(6, index => {
    tab.attribute(css(".seasons li:nth-child({index + 1}) .bead"), "data-vow") else "none"
  })

  expect beads == ["1", "0", "0", "0", "2", "0"] and tab.count(css(".bead")) == 6
  expect tab.attribute(css(".bead.is-broken"), "aria-label") == "Your second winter: The cake"
  expect tab.attribute(css(".seasons li:nth-child(7)"), "aria-current") == "step"
}

test "at the eulogy, no season has the ring of the present one" {
  present = css(".seasons [aria-current=step]")
  expect thu_after(15).count(present) == 1
  expect thu_after(16).count(present) == 0
}

fn moves_in_a_second(tab: BrowserTab) -> Bool {
  walker = css("g:has(> .walker)")
  before = tab.attribute(walker, "transform")
  wait(1s)
  tab.attribute(walker, "transform") != before
}

test "the street can be paused and played" {
  tab = open_tab("/")
  expect moves_in_a_second(tab)
  tab.click("Pause the street")
  expect not moves_in_a_second(tab)
  tab.click("Play the street")
  expect moves_in_a_second(tab)
}

test "the street starts paused for someone who has asked for less motion" {
  tab = open_blank_tab()
  tab.set_reduced_motion(true)
  tab.visit("/")
  expect tab.is_visible("Play the street") and not moves_in_a_second(tab)
}

test "a keyboard can find out what happened in a season" {
  tab = after_days(2)
  tab.press_in("Start over", "shift+tab")
  wait(1s)
  expect tab.texts(role(:tooltip)) == ["Your first winter: The lottery ticket"]
}
