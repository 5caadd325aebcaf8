// A life that an older version saved keeps its past, and gets what's new from there on. The
// eulogy's editions are in tributes.tests, and story/pasts.tests holds many more lives to their
// pasts.
import test_tabs { css }
import ./player { go_elsewhere, go_home, go_on, open_life, open_on, pick, pleas, punctual_vows }

with test_tabs

// Eight seasons, as the page saved them before there were big days. Bi's stake dates from the
// fourth, and is the oldest.
const two_years = `{"visit":1},{"choose":0},"go_on",{"visit":0},{"choose":1},"go_on",{"visit":0},{"choose":1},"go_on",{"visit":2},{"choose":1},"go_on",{"visit":0},{"choose":0},"go_on",{"choose":0},"go_on",{"visit":0},{"choose":0},"go_on",{"visit":0},{"choose":1},"go_on"`

test "an old life opens as it was left, and its first pass is at the doors that it then shows" {
  tab = open_life(vows: punctual_vows, seed: 0, steps: "[{two_years}]")
  expect tab.texts(css(".dateline")) == ["Your third autumn"]
  expect tab.texts(css(".account small"))
    == ["6 plans · kept 3 · broken 0", "8 plans · kept 3 · broken 0", "0 plans · kept 2 · broken 1"]
  expect tab.texts(css(".door strong"))[..4]
    == ["The ninth cup", "The inspector", "The ferry", "The concert"]
  expect pleas(tab)[0] == "Bi is asking about her seat at the concert."

  for _ in 0..2 {
    go_elsewhere(tab)
    go_on(tab)
  }

  tab.reload()
  expect tab.texts(css(".dateline")) == ["Your third spring"]
  expect pleas(tab)[0]
    == "Bi is asking about her seat at the concert. This is the last time of asking."
}

test "an old life that was left in a scene, or on its news, passed nobody over to get there" {
  more = each(`{"visit":0}`, `{"visit":0},{"choose":1}`)
  tab = open_life(vows: punctual_vows, seed: 0, steps: "[{two_years},{more}]")
  if tab.count(css(".choice")) > 0 { go_elsewhere(tab) }
  go_on(tab)
  go_elsewhere(tab)
  go_on(tab)
  tab.reload()
  expect tab.texts(css(".dateline")) == ["Your third spring"]
  expect pleas(tab)[0] == "Bi is asking about her seat at the concert."
}

test "an old life's text is left as it is until its next step, which brings it up to date" {
  saved = `{"game":{"name":"Thu","vows":[{"deed":"lie"},{"deed":"hurry"},{"deed":"shout"}],"seed":0,"steps":[{"visit":0},{"choose":0},"go_on"]}}`
  tab = open_on(saved)
  expect tab.stored(:local, "life") == saved
  tab.reload()
  expect tab.stored(:local, "life") == saved

  pick(tab, "The new soup")
  go_home(tab)
  expect tab.stored(:local, "life")
    == `{"game":{"name":"Thu","vows":[{"deed":"lie","when":"always"},{"deed":"hurry","when":"always"},{"deed":"shout","when":"always"}],"seed":0,"steps":[{"visit":0},{"choose":0},"go_on","start_asking",{"visit":0},"go_home"],"edition":"second"}}`
}
