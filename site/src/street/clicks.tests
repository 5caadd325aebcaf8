import test_tabs { css, open_blank_tab, role, wait }
import ../playing/player { after_days, open_life }
import ../playing/thu { thu_after, thus_life }

with test_tabs

test "a speech bubble leads to its door" {
  tab = open_life()
  expect tab.count(css(".door-bubble")) == 3
  tab.click(css(".door-bubble[transform='translate(564 460)']"))
  expect tab.texts(css("h2")) == ["The crossing"]
  expect tab.count(css(".door-bubble")) == 0
}

test "a big day has a bubble of its own, above any other at the same house" {
  (bubble, title) = each(
    (".door-bubble:not(.is-asking)[transform='translate(860 460)']", "The doll's tea party"),
    (".door-bubble.is-asking[transform='translate(860 400)']", "The packed bag"),
  )

  tab = after_days(8)
  expect tab.count(css(".door-bubble")) == tab.count(css(".door"))
  tab.click(css(bubble))
  expect tab.texts(css("h2")) == [title]
}

// This aims at points, so it's the browser that says what was hit.
test "a neighbor who's asking leads to their gold door, and each bubble to its own" {
  set_time_limit(120s)
  is_phone = each(false, true)
  tab = open_blank_tab()
  if is_phone {
    tab.add_touch_screen()
    tab.resize(390, 800)
  }

  tab.set_frame_rate(2)
  for (what, x, y, title) in [
    ("Bi", 860.0, 515.0, "The packed bag"),
    ("just beside Bi", 890.0, 515.0, "The packed bag"),
    ("her gold bubble", 860.0, 368.0, "The packed bag"),
    ("her white bubble", 860.0, 432.0, "The photograph"),
    ("Mr. Quang", 268.0, 505.0, "The dropped screw"),
    ("his white bubble", 268.0, 432.0, "The pills in the clock"),
    ("Dr. Hanh", 712.0, 505.0, "The form"),
    ("Mai", 416.0, 505.0, "Where will you go?"),
  ] {
    tab.store(:local, "life", thus_life(6))
    tab.visit("/")
    if is_phone {
      tab.finger_down(css(".street"), x, y)
      tab.finger_up()
    } else {
      tab.point_at(css(".street"), x, y)
      tab.pointer_down()
      tab.pointer_up()
    }

    expect (what, tab.texts(css("h2"))[0]) == (what, title)
  }
}

test "pointing at a neighbor who has no door, or who's asking, says who they are" {
  set_time_limit(120s)
  (x, tip) = each((416.0, "Mai. Up at four. Bi's mother."), (860.0, "Bi. A child. Misses nothing."))
  tab = thu_after(6)
  tab.set_frame_rate(2)
  tab.point_at(css(".street"), x, 515.0)
  wait(1s)
  expect tab.texts(role(:tooltip)) == [tip]
}
