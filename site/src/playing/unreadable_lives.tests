// A saved life that can't be read stays as it is, until the player says that it may be replaced.
import test_tabs { css, open_tab, role }
import ./player { open_life, open_on, saved_life, usual_vows }
import ./thu { thus_life }

with test_tabs

const notice = "Your saved life couldn't be read. It may be from a newer version of the game."
const swear = "Swear, and move in"

fn cut_short() -> Text { thus_life(16).first_bytes(thus_life(16).size - 20) }

test "a life that's cut short is only replaced after a notice, a question and a yes" {
  tab = open_on(cut_short())
  expect tab.is_visible(notice)
  tab.click(swear)
  tab.click("Keep it")
  tab.reload()
  expect tab.stored(:local, "life") == cut_short() and tab.is_visible(notice)

  tab.type("First vow's action", "turn up late")
  tab.type("Your name (optional, for the eulogy)", "Vy")
  tab.click(swear)
  tab.click("Replace it")
  for _ in 0..2 {
    expect tab.texts(css("h2")) == ["Where will you go?"] and not tab.is_visible(notice)
    expect tab.texts(css(".cord text"))
      == ["I never turn up late", "I never refuse tea", "I never tell a lie"]
    tab.reload()
  }

  expect (tab.stored(:local, "life") else "").contains(`"name":"Vy"`)
  expect tab.stored(:local, "life.unread") == cut_short()
}

test "with no saved life, there's no notice and no question" {
  tab = open_tab("/")
  for _ in 0..2 {
    expect not tab.is_visible(notice)
    tab.click(swear)
    expect tab.count(role(:dialog)) == 0 and tab.texts(css("h2")) == ["Where will you go?"]
    tab.click("Start over")
    tab.click("Leave")
  }

  tab.reload()
  expect tab.is_visible(swear) and not tab.is_visible(notice)
}

test "a saved game that's null is no life either, and the builder opens as it does at first" {
  tab = open_on(`{"game":null}`)
  expect not tab.is_visible(notice)
  expect tab.is_visible("These hold at any hour and in any weather. Any two of them can collide.")
  expect tab.texts(css(".legend"))[0].starts_with("Each vow is a cord over the lane.")
  tab.click(swear)
  expect tab.count(role(:dialog)) == 0 and tab.texts(css("h2")) == ["Where will you go?"]
}

test "whatever is wrong with a saved life, nothing but a yes replaces it" {
  saved = each(
    cut_short(),
    "",
    "\{",
    "[]",
    thus_life(16).replace(`"go_on"]`, `"move_house"]`),
    thus_life(16).replace(`"seed"`, `"edition":"ninth","seed"`),
    thus_life(16).replace("shout", "lie"),
    thus_life(16).replace(`"game"`, `"first_life"`),
  )

  is_heard = each(true, false)
  tab = open_tab("/")
  tab.store(:local, "life", saved, is_heard: is_heard)
  expect tab.is_visible(notice) == is_heard
  tab.click("Surprise me")
  tab.click(swear)
  tab.press("escape")
  expect tab.stored(:local, "life") == saved and tab.is_visible(notice)

  tab.click(swear)
  tab.click("Replace it")
  expect tab.texts(css("h2")) == ["Where will you go?"] and tab.stored(:local, "life") != saved
}

test "after a yes, the story goes on though the browser's storage is full" {
  tab = open_on(cut_short())
  tab.set_storage_full(true)
  tab.click(swear)
  tab.click("Replace it")
  tab.click(css(".door:first-of-type"))
  tab.click(css(".choice:first-of-type"))
  expect tab.is_visible("Go on") and not tab.is_visible(notice)
}

test "a yes is only for the life that was asked about" {
  other_life = each(saved_life(), thus_life(16).replace("go_on", "move_house"))
  tab = open_on(cut_short())
  tab.click(swear)
  tab.store(:local, "life", other_life, is_heard: each(true, false))
  tab.click("Replace it")
  expect tab.stored(:local, "life") == other_life
}

test "a tab whose life a newer version has moved on shows the notice, as a reload would" {
  is_heard = each(true, false)
  tab = open_on(saved_life())
  tab.store(:local, "life", saved_life(steps: `["move_house"]`), is_heard: is_heard)
  if not is_heard { tab.click(css(".door:first-of-type")) }
  expect tab.is_visible(notice) and tab.is_visible(swear)
}

test "a saved life that can't be read gives way to a fresh start, after a yes" {
  tab = open_life(vows: `[{"deed":"hurry","when":"always"}]`)
  expect tab.is_visible("Swear, and move in")
  tab.click("Swear, and move in")
  tab.click("Replace it")
  expect tab.texts(css("h2")) == ["Where will you go?"]
}

test "a saved life with two vows about one deed is refused" {
  tab = open_life(vows: usual_vows.replace("refuse_tea", "lie"))
  expect tab.is_visible("Swear, and move in")
}
