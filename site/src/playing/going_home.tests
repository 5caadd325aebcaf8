// Turning round and going home, as it's played on the page.
import test_tabs { BrowserTab, css }
import ./player {
  after_days, go_elsewhere, go_home, go_on, live_out, open_life, pick, play, pleas, punctual_vows,
}

with test_tabs

const corner =
  "You saw from the corner how it would be. You spend the day indoors, with the shutters closed."

// All that the news says under its heading.
fn news(tab: BrowserTab) -> List<Text> { tab.texts(css(".story > :not(hgroup, .onward)")) }

fn is_lit(tab: BrowserTab, plan: Str) -> Bool {
  tab.count(css(".is-lit[aria-label=\"{plan}\"]")) == 1
}

test "going home takes the season, keeps and breaks nothing, and that scene never comes again" {
  set_time_limit(120s)
  tab = open_life()
  expect tab.has_text(css(".door", showing: "The crossing"), "Tests I never hurry")
  pick(tab, "The crossing")
  go_home(tab)
  expect tab.texts(css("h2")) == ["Turn round and go home"] and news(tab) == [corner]
  expect tab.texts(css(".account small")) == List.filled(3, Text("0 plans · kept 0 · broken 0"))
  expect tab.count(css(".lantern, .is-snapped")) == 0

  go_on(tab)
  expect tab.texts(css(".dateline")) == ["Your first winter"] and tab.count(css(".door")) == 3
  expect not live_out(tab, noting: ".door strong, h2").has("The crossing")
}

test "nobody gathers, and the season looks like one in which no vow bound you" {
  set_time_limit(120s)
  tab = open_life()
  places = tab.attribute(css(".neighbor[aria-label=Bi]"), "style")
  pick(tab, "The crossing")
  expect tab.attribute(css(".neighbor[aria-label=Bi]"), "style") != places
  go_home(tab)
  expect tab.attribute(css(".neighbor[aria-label=Bi]"), "style") == places
  expect tab.count(css(".is-indoors")) == 0
  expect tab.attribute(css(".bead:not(.is-broken, [data-vow])"), "aria-label")
    == "Your first autumn: The crossing (you went home)"
}

test "the same plans stand afterwards, and a habit becomes a stake at the next sighting" {
  tab = open_life(vows: punctual_vows, seed: 23)
  play(tab, [
    ("The new soup", "Tell her it's dreadful"),
    ("The bitter leaf", "Hold out your cup"),
    ("The broken pot", "Clear the cat's name"),
  ])

  pick(tab, "The inspector")
  expect tab.has_text(css(".witnesses"), "Mai")
  expect tab.has_text(css(`[data-breaks="2"]`), "Disturbs 4 plans")
  standing = tab.texts(css(".account small"))
  go_home(tab)
  expect tab.texts(css(".account small")) == standing
  expect tab.count(css(".vow-2 .is-lit")) == 4 and tab.count(css(".lantern:not(.is-lit)")) == 0
  expect is_lit(tab, "Mai's salt") and not is_lit(tab, "Mai's bank loan")

  go_on(tab)
  go_elsewhere(tab, wanted: ":has(.vow-2):has([data-person=mai])")
  expect tab.texts(css(".kept h3")) == ["Kept I never tell a lie"]
  expect is_lit(tab, "Mai's bank loan")
}

test "you can go home from a scene that tests no vow, and the news is the same" {
  tab = open_life(
    vows: `[{"deed":"hurry"},{"deed":"refuse_tea","when":"in_the_rain"},{"deed":"lie"}]`,
    seed: 13,
  )

  play(tab, [("The bitter leaf", "Hold out your cup")])
  expect tab.has_text(css(".door", showing: "The ninth cup"), "No vow binds you here.")
  pick(tab, "The ninth cup")
  expect tab.texts(css(".dateline"))[0].starts_with("Your first winter · a dry ")
  go_home(tab)
  expect news(tab) == [corner]
}

test "a conflict has no way home, and nor has the flood" {
  tab = after_days(each(5, 15))
  expect tab.count(css(".conflict")) == 1 and tab.count(css(".way-home")) == 0
}

test "a life that was saved in a scene has the same choices, and the way home below them" {
  asking = each("", `"start_asking",`)
  steps = `{"visit":0},{"choose":1},"go_on",{"visit":1},{"choose":0},"go_on",{"visit":2}`
  tab = open_life(steps: "[{asking}{steps}]")
  expect tab.texts(css(".dateline, h2")) == ["Your first spring · a wet afternoon", "The crossing"]
  expect tab.texts(css(".story button strong"))
    == ["Walk on at the same pace", "Lunge after the hat", "Turn round and go home"]
  expect tab.texts(css(".way-home small")) == ["Nothing is kept or broken, and the season passes."]

  go_home(tab)
  tab.reload()
  expect news(tab) == [corner]
}

// Bi's seat at the concert is the only stake. This takes its first door, in your second spring, and
// goes home.
fn home_from_the_concert() -> BrowserTab {
  tab = open_life(vows: punctual_vows, seed: 852)
  play(tab, [
    ("Half a haircut", "Go as you are"),
    ("The bitter leaf", "Hold out your cup"),
    ("The new soup", "Say it's wonderful"),
    ("The broken pot", "Say it was the cat"),
    ("The jasmine", "Let her know"),
  ])

  pick(tab, "A surgeon")
  go_on(tab)
  expect tab.texts(css(".dateline")) == ["Your second spring"]
  expect tab.count(css(".lantern.stake")) == 1
  expect pleas(tab) == ["Bi is asking about her seat at the concert."]
  pick(tab, "The concert")
  go_home(tab)
  tab
}

test "a big day that you went home from comes once more, and can still come good" {
  set_time_limit(120s)
  tab = home_from_the_concert()
  expect news(tab) == [corner]
  expect is_lit(tab, "Bi's seat at the concert") and tab.count(css(".star")) == 0

  go_on(tab)
  expect pleas(tab)
    == ["Bi is asking about her seat at the concert. This is the last time of asking."]
  pick(tab, "The concert")
  pick(tab, "Leave the mayor to it")
  expect tab.texts(css(".came-good")) == ["Bi's stake has come good: her seat at the concert."]

  go_on(tab)
  expect not live_out(tab, noting: ".plea").any(plea => plea.contains("concert"))
  [told] = tab.texts(css(".big-day")) else panic("there isn't just one big day")
  expect told.starts_with("In your second summer, you walked out on first prize for kumquats")
}

test "going home from it twice stops the asking, and the eulogy has no concert and no price" {
  set_time_limit(120s)
  tab = home_from_the_concert()
  go_on(tab)
  pick(tab, "The concert")
  go_home(tab)
  expect news(tab)
    == [corner, "Bi has stopped asking about her seat at the concert. The plan still stands."]

  go_on(tab)
  expect tab.texts(css(".dateline")) == ["Your third autumn"]
  expect not live_out(tab, noting: ".plea").any(plea => plea.contains("concert"))
  passage = css(".eulogy section:first-of-type")
  expect tab.has_text(passage, "You never broke it.")
  expect tab.has_text(passage, "Bi stopped asking about her seat at the concert.")
  expect tab.count(css(".big-day")) == 0 and not tab.has_text(css(".eulogy"), "kumquats")
}

test "going home from one big day passes over both who were asking" {
  tab = open_life(vows: punctual_vows, seed: 26)
  play(tab, [
    ("The bitter leaf", "Hold out your cup"),
    ("The old flame", "Say that you're expected"),
    ("The broken pot", "Clear the cat's name"),
    ("The carp", "Land the carp"),
    ("The stopped clock", "Do it in six"),
  ])

  pick(tab, "Say you can't stay")
  go_on(tab)
  first_time = pleas(tab)
  expect tab.texts(css(".dateline")) == ["Your second spring"]
  expect first_time.map(plea => Text(plea.cut_text(" is asking").0)) == ["Duc", "Dr. Hanh"]
  expect not tab.has_text(css(".story"), "last time")

  pick(tab, "Duc is asking")
  go_home(tab)
  go_on(tab)
  expect pleas(tab) == first_time.map(plea => "{plea} This is the last time of asking.")
}

test "the eulogy gives the seasons at home before its last line, and only if there were any" {
  set_time_limit(120s)
  at_home: List<Int> = if each(true, false) { [1, 6] } else { [] }
  tab = open_life()
  for day in 0..16 {
    if at_home.has(day) {
      tab.click(css(".door:first-of-type"))
      go_home(tab)
      shown = tab.texts(css(".story"))
      tab.reload()
      expect tab.texts(css(".story")) == shown and news(tab)[0] == corner
    } else {
      go_elsewhere(tab)
    }

    go_on(tab)
  }

  closing = tab.texts(css(".eulogy footer p"))
  expect closing[0].starts_with("We know what it cost you")
  expect closing[closing.size - 1].starts_with("The scooters still bend")
  expect closing[1..closing.size - 1].join("")
    == if at_home.is_empty() {
      ""
    } else {
      "You stayed at home in your first winter and your second spring. We kept you a stool."
    }

  tab.click("Copy the eulogy")
  expect (tab.copied() else "").ends_with(closing.join("\n\n"))
}
