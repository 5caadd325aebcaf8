// Ways to play the page, for its tests.
import test_tabs { BrowserTab, css, open_tab }

// Vows never to hurry, never to refuse tea, and never to lie in the rain.
pub const usual_vows = `[{"deed":"hurry","when":"always"},{"deed":"refuse_tea","when":"always"},{"deed":"lie","when":"in_the_rain"}]`

// A life as the browser stores it.
pub fn saved_life(vows: Str = usual_vows, seed: Int = 7, steps: Str = "[]") -> Text {
  "\{\"game\":\{\"name\":\"Thu\",\"vows\":{vows},\"seed\":{seed},\"steps\":{steps}\}\}"
}

// The steps of a whole life that always takes the first door and the first way. A conflict has no
// door, so that step does nothing there.
pub fn first_ways() -> Text {
  "[{List.filled(16, Text(`{"visit":0},{"choose":0},"go_on"`)).join(",")}]"
}

// Opens the page at the start of a life whose story is always the same.
pub fn open_life(vows: Str = usual_vows, seed: Int = 7) -> BrowserTab {
  tab = open_tab("/")
  tab.store(:local, "life", saved_life(vows: vows, seed: seed))
  tab
}

pub fn pick(tab: BrowserTab, words: Str) { tab.click(css(".option", showing: words)) }

// The doors and choices of one life, whose plans the tests have worked out by hand. A conflict has
// no door.
const script: List<(Text?, Text)> = [
  ("The ninth cup", "Take the ninth cup"),
  ("The lottery ticket", "Follow it at a walk"),
  ("The crossing", "Walk on at the same pace"),
  ("The pills in the clock", "Tell Duc about the heart"),
  ("The new soup", "Tell her it's dreadful"),
  (none, "Dash for the kitchen"),
  ("The inspector", "WELCOME"),
  ("The stopped clock", "Do it in twelve"),
  ("The doll's tea party", "Drink it, little finger out"),
  (none, "Say it isn't so"),
  ("The white suit", "Take it from him"),
  ("The race", "Race her"),
  (none, "Drink it, then run"),
  ("The form", "Mention the summer"),
  ("The bus to the sea", "Stroll to the stop"),
  (none, "Run for the crowbar"),
]

// Opens the page, and lives the first days of the script.
pub fn after_days(count: Size) -> BrowserTab {
  tab = open_life()
  for (door, choice) in script[..count] {
    if door is some(title) { pick(tab, title) }
    pick(tab, choice)
    tab.click(css(".onward button"))
  }

  tab
}
