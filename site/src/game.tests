import test_tabs { css, open_tab }
import ./player { first_ways, saved_life }

with test_tabs

// Each control that changes the saved life, with the steps that lead to it. With none, there's no
// life yet.
fn controls() -> List<(Text?, Text)> {
  [
    (none, "Swear, and move in"),
    ("[]", css(".invitation:first-of-type")),
    ("[]", css(".beckoning[transform='translate(564 460)']")),
    (`[{"visit":0}]`, css(".choice:first-of-type")),
    (`[{"visit":0},{"choose":0}]`, "Go on"),
    ("[]", "Start over"),
    (first_ways(), "Live another life"),
  ]
}

// A tab that hears of the other life before the click just shows it, so that case isn't here.
type Moment = unheard_before_click | unheard_before_answer | heard_before_answer

test "no click or answer touches a life that another tab has saved in the meantime" {
  (steps, control) = controls()[each(0..7)]
  moment: Moment = each(:unheard_before_click, :unheard_before_answer, :heard_before_answer)
  other_life = saved_life(seed: 8, steps: `[{"visit":1}]`)
  tab = open_tab("/")
  tab.store(:local, "life", steps.map(it => saved_life(steps: it)))

  if moment == :unheard_before_click { tab.store(:local, "life", other_life, is_heard: false) }
  tab.click(control)
  if moment != :unheard_before_click {
    tab.store(:local, "life", other_life, is_heard: moment == :heard_before_answer)
  }

  if control is "Start over" | "Live another life" { tab.click("Leave") }
  expect tab.stored(:local, "life") == other_life
}
