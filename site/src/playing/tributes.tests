// Who gives a tribute and in what words, in lives that end before and after they were revised.
import test_tabs { BrowserTab, css }
import ./player { after_days, go_on, live_out, open_on, pick, play }
import ./thu { thu_after, thus_life, thus_seasons, thus_steps }

with test_tabs

// As it was copied from the page, before the tributes were revised.
const old_eulogy: Str = embed "thus_old_eulogy.txt"

// The eulogy as it's copied, which has to have all that's shown.
fn eulogy(tab: BrowserTab) -> Text {
  tab.click("Copy the eulogy")
  copied = tab.copied() else panic("nothing was copied")
  expect tab.texts(css(".eulogy :is(p:not(.dateline), blockquote)")).all(it => copied.contains(it))
  copied
}

fn tributes_on_lying(tab: BrowserTab) -> List<Text> {
  tab.texts(css(".eulogy section:first-of-type blockquote"))
}

fn expect_revised(tab: BrowserTab) {
  [_, quang, _, duc, _, bi] = tributes_on_lying(tab) else panic("there aren't six tributes")
  expect quang.contains("let me down") and not quang.contains("every month you said not yet")
  expect not bi.contains("You said it wasn't because of me") and not duc.contains("He is now")

  told = eulogy(tab)
  (lines, old_lines) = (told.lines(), old_eulogy.lines())
  expect lines.size == old_lines.size
  expect lines.filter(line => not old_lines.has(line)) == [
    "Mr. Quang, on his last years at the bench: “{quang}”",
    "Duc, on his clean slate: “{duc}”",
    "Bi, on her big question: “{bi}”",
  ]

  tab.reload()
  expect eulogy(tab) == told
}

test "only those whose stakes still stand give a tribute" {
  tab = after_days(16)
  expect tab.texts(css("figcaption")) == [
    "Auntie Lan, on her own blend",
    "Mr. Quang, on his open door",
    "Duc, on his dry year",
    "Dr. Hanh, on her waiting room",
    "Bi, on her first business",
  ]
  expect tab.has_text(css("figure", showing: "Bi"), "ninety percent of my revenue")
}

test "Mr. Quang owns to the day that he was let down, and nobody quotes a day that never was" {
  set_time_limit(120s)
  tab = thu_after(0)
  for season in thus_seasons() {
    if season.door is not none { pick(tab, season.scene) }
    expect tab.texts(css("h2")) == [season.scene]
    pick(tab, season.choice)
    go_on(tab)
  }

  expect (tab.stored(:local, "life") else "").contains(thus_steps(16))
  expect_revised(tab)
}

test "Bi quotes a big day that was kept, and Mr. Quang needs none to have heard “not yet”" {
  set_time_limit(120s)
  tab = thu_after(6)
  play(tab, [("The packed bag", "Tell her that he isn't")])
  live_out(tab)
  expect tributes_on_lying(tab).has("You said it wasn't because of me. So it wasn't.")
  expect tributes_on_lying(tab).has(
    "Every month I asked, and every month you said not yet. I would not have believed it from a friend."
  )
}

test "a eulogy that was given before the tributes were revised is kept word for word" {
  tab = thu_after(16)
  expect eulogy(tab) == old_eulogy.trim()
  tab.reload()
  expect eulogy(tab) == old_eulogy.trim()
}

test "a life that was saved one step short of it goes on to the revised tributes" {
  tab = open_on(thus_life(16).replace(`,"go_on"]`, "]"))
  expect tab.texts(css("h2")) == ["Run for the crowbar"]
  tab.click("Let the water go down")
  expect_revised(tab)
}
