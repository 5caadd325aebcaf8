import test_tabs { css }
import ../playing/player { after_days, open_life }
import ../playing/thu { thu_after }

with test_tabs

// The script's whole life, as the page saved it before there were big days.
const old_steps = `[{"visit":0},{"choose":1},"go_on",{"visit":1},{"choose":0},"go_on",{"visit":2},{"choose":0},"go_on",{"visit":0},{"choose":1},"go_on",{"visit":1},{"choose":0},"go_on",{"choose":0},"go_on",{"visit":0},{"choose":1},"go_on",{"visit":1},{"choose":1},"go_on",{"visit":2},{"choose":0},"go_on",{"choose":0},"go_on",{"visit":1},{"choose":1},"go_on",{"visit":2},{"choose":1},"go_on",{"choose":0},"go_on",{"visit":1},{"choose":0},"go_on",{"visit":2},{"choose":1},"go_on",{"choose":0},"go_on"]`

test "the eulogy tells what rested on each vow, and an old life's has nothing more" {
  is_old = each(true, false)
  tab = if is_old { open_life(steps: old_steps) } else { after_days(16) }
  expect tab.texts(css("h2")) == ["For Kim"]
  expect tab.has_text(css(".eulogy"), "having first finished your cup")
  expect (tab.count(css(".unanswered")) == 0) == is_old
  expect tab.texts(css(".eulogy section p:not(.unanswered)")) == [
    "We saw you keep it 6 times. You broke it in your second winter, your fourth autumn and the flood. "
      + "At the end nothing rested on it.",
    "It had once held up Mr. Quang's time check, Mr. Quang's great pendulum, Mai's soft eggs, "
      + "Mai's deliveries, Duc's line through the crossing, Duc's riding school, "
      + "Dr. Hanh's walking cure, Dr. Hanh's hour off, Bi's moving shade and Bi's walk to school. "
      + "Mr. Quang put a sheet over his masterpiece.",
    "We saw you keep it 6 times. You never broke it. At the end it was holding up "
      + "Auntie Lan's first cup, Auntie Lan's own blend, Mr. Quang's second cup, "
      + "Mr. Quang's open door, Mai's window seat, Duc's tea break, Duc's dry year, "
      + "Dr. Hanh's quiet check-ups, Dr. Hanh's waiting room, Bi's tea trap and Bi's first business.",
    "We saw you keep it 4 times. You broke it in your third winter. At the end it was holding up "
      + "Auntie Lan's news, Mr. Quang's guarantee, Mai's salt, Duc's estimates, "
      + "Dr. Hanh's needles and Bi's fact checks.",
    "It had once held up Mr. Quang's last years at the bench, Mai's bank loan and Bi's big question. "
      + "Bi stopped asking about her father.",
  ]
}

test "the eulogy counts the prices that were paid for a vow, and not the one paid on a dry day" {
  expect after_days(16).texts(css(".eulogy footer p"))[0]
    == "We know what it cost you, because we were watching: a singer's last performance, "
      + "four winning numbers, a good hat, a year of free noodles, three days in bed, "
      + "a white linen suit, a tin of ginger sweets and a day at the sea."
}

test "the eulogy is copied as it's shown, and then another life can begin" {
  tab = after_days(16)
  tab.click("Copy the eulogy")
  copied = tab.copied() else ""
  expect tab.texts(css(".eulogy :is(h2, h3, p:not(.dateline), blockquote)"))
    .all(it => copied.contains(it))
  tab.click("Live another life")
  tab.click("Leave")
  expect tab.is_visible("Swear, and move in") and tab.count(css(".lantern")) == 0
}

test "copying the eulogy says that it has been copied" {
  tab = thu_after(16)
  tab.click("Copy the eulogy")
  expect tab.is_visible("The eulogy has been copied.")
  expect not tab.is_visible("This browser wouldn't copy it.")
}
