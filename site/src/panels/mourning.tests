import test_tabs { BrowserTab, css }
import ../playing/player {
  after_days, before_the_concert, go_elsewhere, go_on, live_out, open_life, play, win_bi_back,
}
import ../playing/thu { thu_after }

with test_tabs

// The script's whole life, as the page saved it before there were big days.
const old_steps = `[{"visit":0},{"choose":1},"go_on",{"visit":1},{"choose":0},"go_on",{"visit":2},{"choose":0},"go_on",{"visit":0},{"choose":1},"go_on",{"visit":1},{"choose":0},"go_on",{"choose":0},"go_on",{"visit":0},{"choose":1},"go_on",{"visit":1},{"choose":1},"go_on",{"visit":2},{"choose":0},"go_on",{"choose":0},"go_on",{"visit":1},{"choose":1},"go_on",{"visit":2},{"choose":1},"go_on",{"choose":0},"go_on",{"visit":1},{"choose":0},"go_on",{"visit":2},{"choose":1},"go_on",{"choose":0},"go_on"]`

test "the eulogy tells what rested on each vow, and an old life's has nothing more" {
  is_old = each(true, false)
  tab = if is_old { open_life(steps: old_steps) } else { after_days(16) }
  expect tab.texts(css("h2")) == ["For Kim"]
  expect tab.has_text(css(".eulogy"), "having first finished your cup")
  expect (tab.count(css(".unanswered")) == 0) == is_old
  expect tab.texts(css(".eulogy section p:not(.unanswered)")) == [
    "We saw you keep it 6 times. You broke it in your second winter, your fourth autumn and the flood. "
      + "At the end nothing rested on it.",
    "It had once held up Mr. Quang's time check, Mr. Quang's great pendulum, Mai's soft eggs, "
      + "Mai's deliveries, Duc's line through the crossing, Duc's riding school, "
      + "Dr. Hanh's walking cure, Dr. Hanh's hour off, Bi's moving shade and Bi's walk to school. "
      + "Mr. Quang put a sheet over his masterpiece.",
    "We saw you keep it 6 times. You never broke it. At the end it was holding up "
      + "Auntie Lan's first cup, Auntie Lan's own blend, Mr. Quang's second cup, "
      + "Mr. Quang's open door, Mai's window seat, Duc's tea break, Duc's dry year, "
      + "Dr. Hanh's quiet check-ups, Dr. Hanh's waiting room, Bi's tea trap and Bi's first business.",
    "We saw you keep it 4 times. You broke it in your third winter. At the end it was holding up "
      + "Auntie Lan's news, Mr. Quang's guarantee, Mai's salt, Duc's estimates, "
      + "Dr. Hanh's needles and Bi's fact checks.",
    "It had once held up Mr. Quang's last years at the bench, Mai's bank loan and Bi's big question. "
      + "Bi stopped asking about her father.",
  ]
}

test "only those whose stakes still stand give a tribute" {
  tab = after_days(16)
  expect tab.texts(css("figcaption")) == [
    "Auntie Lan, on her own blend",
    "Mr. Quang, on his open door",
    "Duc, on his dry year",
    "Dr. Hanh, on her waiting room",
    "Bi, on her first business",
  ]
  expect tab.has_text(css("figure", showing: "Bi"), "ninety percent of my revenue")
}

test "the eulogy counts the prices that were paid for a vow, and not the one paid on a dry day" {
  expect after_days(16).texts(css(".eulogy footer p"))[0]
    == "We know what it cost you, because we were watching: a singer's last performance, "
      + "four winning numbers, a good hat, a year of free noodles, three days in bed, "
      + "a white linen suit, a tin of ginger sweets and a day at the sea."
}

test "the scooters go on without you" {
  expect after_days(1).count(css(".walker")) == 1
  tab = after_days(16)
  expect tab.count(css(".walker")) == 0 and tab.count(css(".scooter")) == 13
}

test "the eulogy is copied as it's shown, and then another life can begin" {
  tab = after_days(16)
  tab.click("Copy the eulogy")
  copied = tab.copied() else ""
  expect tab.texts(css(".eulogy :is(h2, h3, p:not(.dateline), blockquote)"))
    .all(it => copied.contains(it))
  tab.click("Live another life")
  tab.click("Leave")
  expect tab.is_visible("Swear, and move in") and tab.count(css(".lantern")) == 0
}

test "copying the eulogy says that it has been copied" {
  tab = thu_after(16)
  tab.click("Copy the eulogy")
  expect tab.is_visible("The eulogy has been copied.")
  expect not tab.is_visible("This browser wouldn't copy it.")
}

const sang = "In your second autumn, you walked out on first prize for kumquats to be in the front row, and Bi "
  + "sang her solo to you, right to the end."

fn on_first_vow(tab: BrowserTab, part: Str) -> List<Text> {
  tab.texts(css(".eulogy section:first-of-type {part}"))
}

test "a big day that was kept is told, its price is counted, and it's all copied" {
  set_time_limit(120s)
  tab = before_the_concert()
  play(tab, [("The concert", "Leave the mayor to it")])
  live_out(tab)
  expect tab.texts(css(".big-day")) == [sang] and on_first_vow(tab, ".big-day") == [sang]
  expect tab.has_text(css(".eulogy footer"), "the great carp of the lake, first prize for kumquats")
  expect on_first_vow(tab, ".unanswered")[0].contains("Dr. Hanh stopped asking")
  expect not tab.has_text(css(".eulogy"), "asking about her seat")

  tab.click("Copy the eulogy")
  copied = (tab.copied() else "").split_text("\n\n").list().map(line => Text(line))
  paragraphs = tab.texts(css(".eulogy p:not(.dateline)"))
  expect copied.filter(line => paragraphs.has(line)) == paragraphs
}

test "someone who stopped asking is named, and still gives a tribute" {
  set_time_limit(120s)
  tab = before_the_concert()
  live_out(tab)
  expect on_first_vow(tab, "p")[0].contains("You never broke it.")
  expect on_first_vow(tab, ".unanswered")[0]
    .ends_with("Bi stopped asking about her seat at the concert.")
  expect on_first_vow(tab, "figcaption").has("Bi, on her seat at the concert")
}

test "a big day on which the vow was broken is told, though the stake was made anew" {
  set_time_limit(120s)
  tab = before_the_concert()
  play(tab, [("The concert", "Stay for the cup")])
  win_bi_back(tab)
  live_out(tab)
  expect on_first_vow(tab, ".big-day") == [
    "In your second autumn, you stayed to be given a cup for kumquats, and Bi's solo got no further "
      + "than the empty chair.",
  ]
  expect not tab.has_text(css(".eulogy footer"), "kumquats")
}

test "a stake that came good and then fell has its big day told, and no tribute" {
  set_time_limit(120s)
  tab = before_the_concert()
  play(tab, [("The concert", "Leave the mayor to it")])
  while tab.texts(css(".dateline"))[0].cut_text(" · ").0 != "Your third winter" {
    go_elsewhere(tab)
    go_on(tab)
  }

  expect tab.count(css(".conflict")) == 1
  expect tab.has_text(css(`[data-breaks="0"]`), "Bi's seat at the concert (which has come good)")
  go_elsewhere(tab, must_break: true)
  expect tab.count(css(".vow-0 .is-lit")) == 0
  go_on(tab)

  live_out(tab, wanted: ":not(:has(.vow-0))")
  lament = on_first_vow(tab, "p")[1]
  expect lament.starts_with("It had once held up ") and lament.contains("Bi's seat at the concert")
  expect on_first_vow(tab, ".big-day") == [sang]
  expect not on_first_vow(tab, "figcaption").has("Bi, on her seat at the concert")
}
