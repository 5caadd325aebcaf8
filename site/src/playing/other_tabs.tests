// Every tab shows the same life, and one that has fallen behind never saves over another's.
import test_tabs { css, open_tab }
import ./player { after_days, first_ways, open_life, pick, saved_life }

with test_tabs

test "two tabs take turns at the same life" {
  (first, second) = (open_life(), open_tab("/"))
  pick(first, "The crossing")
  pick(second, "Walk on")
  expect first.texts(css("h2")) == ["Walk on at the same pace"]
}

test "a choice that another tab has already made isn't made again in a later scene" {
  tab = open_life()
  pick(tab, "The crossing")
  ahead = saved_life(steps: `[{"visit":1},{"choose":0},"go_on",{"visit":0}]`)
  tab.store(:local, "life", ahead, is_heard: false)
  pick(tab, "Lunge after the hat")
  tab.reload()
  expect tab.count(css(".choice")) == 2
  expect tab.texts(css(".account small"))[0] == "2 plans · kept 1 · broken 0"
}

test "swearing in a tab that has fallen behind doesn't erase a life that's under way" {
  tab = open_tab("/")
  tab.store(:local, "life", saved_life(steps: `[{"visit":1}]`), is_heard: false)
  tab.click("Swear, and move in")
  expect tab.texts(css("h2")) == ["The crossing"]
}

test "nor does leaving a eulogy in a tab that has fallen behind" {
  tab = after_days(16)
  tab.store(:local, "life", saved_life(steps: `[{"visit":1}]`), is_heard: false)
  tab.click("Live another life")
  tab.click("Leave")
  expect tab.texts(css("h2")) == ["The crossing"]
}

test "a yes to leaving one life doesn't erase the next, which another tab has begun" {
  (first, second) = (after_days(1), open_tab("/"))
  first.click("Start over")
  second.click("Start over")
  second.click("Leave")
  second.click("Swear, and move in")
  first.click("Leave")
  expect second.texts(css("h2")) == ["Where will you go?"]
}

// Each control that changes the saved life, with the steps that lead to it. With none, there's no
// life yet.
fn controls() -> List<(Text?, Text)> {
  [
    (none, "Swear, and move in"),
    ("[]", css(".door:first-of-type")),
    ("[]", css(".door-bubble[transform='translate(564 460)']")),
    (`[{"visit":0}]`, css(".choice:first-of-type")),
    (`[{"visit":0},{"choose":0}]`, "Go on"),
    ("[]", "Start over"),
    (first_ways(), "Live another life"),
  ]
}

// A tab that hears of the other life before the click just shows it, so that case isn't here.
type Moment = unheard_before_click | unheard_before_answer | heard_before_answer

test "no click or answer touches a life that another tab has saved in the meantime" {
  (steps, control) = controls()[each(0..7)]
  moment: Moment = each(:unheard_before_click, :unheard_before_answer, :heard_before_answer)
  other_life = saved_life(seed: 8, steps: each(`[{"visit":1}]`, `["from_a_newer_version"]`))
  tab = open_tab("/")
  tab.store(:local, "life", steps.map(it => saved_life(steps: it)))

  if moment == :unheard_before_click { tab.store(:local, "life", other_life, is_heard: false) }
  tab.click(control)
  if moment != :unheard_before_click {
    tab.store(:local, "life", other_life, is_heard: moment == :heard_before_answer)
  }

  if control is "Start over" | "Live another life" { tab.click("Leave") }
  expect tab.stored(:local, "life") == other_life
}
