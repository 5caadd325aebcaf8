// Ways to play the page, for its tests.
import test_tabs { BrowserTab, css, open_blank_tab }

// Vows never to hurry, never to refuse tea, and never to lie in the rain.
pub const usual_vows = `[{"deed":"hurry","when":"always"},{"deed":"refuse_tea","when":"always"},{"deed":"lie","when":"in_the_rain"}]`

// A life as the browser stores it.
pub fn saved_life(
  name: Str = "Kim",
  vows: Str = usual_vows,
  seed: Int = 7,
  steps: Str = "[]",
) -> Text {
  "\{\"game\":\{\"name\":\"{name}\",\"vows\":{vows},\"seed\":{seed},\"steps\":{steps}\}\}"
}

// The steps of a whole life that always takes the first door and the first way. A conflict has no
// door, so that step does nothing there.
pub fn first_ways() -> Text {
  "[{List.filled(16, Text(`{"visit":0},{"choose":0},"go_on"`)).join(",")}]"
}

// Opens the page in a browser that has this text saved.
pub fn open_on(saved: Str) -> BrowserTab {
  tab = open_blank_tab()
  tab.store(:local, "life", saved)
  tab.visit("/")
  tab
}

// Opens the page on a life whose story is always the same.
pub fn open_life(vows: Str = usual_vows, seed: Int = 7, steps: Str = "[]") -> BrowserTab {
  open_on(saved_life(vows: vows, seed: seed, steps: steps))
}

pub fn pick(tab: BrowserTab, words: Str) { tab.click(css(".option", showing: words)) }

// The doors and choices of one life, whose plans the tests have worked out by hand. A conflict has
// no door.
const script: List<(Text?, Text)> = [
  ("The ninth cup", "Take the ninth cup"),
  ("The lottery ticket", "Follow it at a walk"),
  ("The crossing", "Walk on at the same pace"),
  ("The pills in the clock", "Tell Duc about the heart"),
  ("The new soup", "Tell her it's dreadful"),
  (none, "Dash for the kitchen"),
  ("The inspector", "WELCOME"),
  ("The stopped clock", "Do it in twelve"),
  ("The doll's tea party", "Drink it, little finger out"),
  (none, "Say it isn't so"),
  ("The white suit", "Take it from him"),
  ("The race", "Race her"),
  (none, "Drink it, then run"),
  ("The form", "Mention the summer"),
  ("The bus to the sea", "Stroll to the stop"),
  (none, "Run for the crowbar"),
]

// Opens the page, and lives the first days of the script.
pub fn after_days(count: Size) -> BrowserTab {
  tab = open_life()
  for (door, choice) in script[..count] {
    if door is some(title) { pick(tab, title) }
    pick(tab, choice)
    go_on(tab)
  }

  tab
}

// Clicks the first option that matches a selector, or failing that the next selector.
fn pick_first(tab: BrowserTab, selectors: [Text]) {
  options = selectors.flat_map(it => List.filled_by(5, index => "{it}:nth-of-type({index + 1})"))
  tab.click(css(options.first_where(it => tab.count(css(it)) > 0) else panic("nothing matches")))
}

// Takes a usual door, if there are doors, and breaks the first vow only if `must_break`. It breaks
// no other that it needn't. `wanted` narrows the door, where it can.
pub fn go_elsewhere(tab: BrowserTab, wanted: Str = "", must_break: Bool = false) {
  usual = ".door:not(.is-asking)"
  if tab.count(css(usual)) > 0 { pick_first(tab, ["{usual}{wanted}", usual]) }
  first_choice = if must_break { `[data-breaks="0"]` } else { ":not([data-breaks])" }
  pick_first(tab, [".choice{first_choice}", `.choice:not([data-breaks="0"])`])
}

pub fn go_on(tab: BrowserTab) { tab.click(css(".onward button")) }

pub fn go_home(tab: BrowserTab) { pick(tab, "Turn round and go home") }

// Takes each of these doors, and then its way.
pub fn play(tab: BrowserTab, days: [(Str, Str)]) {
  for (door, way) in days {
    pick(tab, door)
    pick(tab, way)
    go_on(tab)
  }
}

// Lives to the end by the usual doors. Where it can, it takes one that's `wanted`. It returns the
// text of whatever matched `noting` as each season began.
pub fn live_out(tab: BrowserTab, wanted: Str = "", noting: Str = "h2") -> ignorable List<Text> {
  var noted = List<Text>()
  while tab.count(css(".eulogy")) == 0 {
    noted += tab.texts(css(noting))
    go_elsewhere(tab, wanted: wanted)
    go_on(tab)
  }

  noted
}

// What those who are asking say, which is only ever on a gold door.
pub fn pleas(tab: BrowserTab) -> List<Text> {
  expect tab.count(css(".plea")) == tab.count(css(".door.is-asking .plea"))
  tab.texts(css(".plea"))
}

pub const punctual_vows = `[{"deed":"be_late"},{"deed":"refuse_tea"},{"deed":"lie"}]`

// The doors of your second autumn. Bi made the only stake so far in your first summer, on "I never
// turn up late". She, Auntie Lan and Dr. Hanh each have a habit on it.
pub fn before_the_concert() -> BrowserTab {
  tab = open_life(vows: punctual_vows, seed: 0)
  play(tab, [
    ("The form", "Mention the summer"),
    ("The fever", "Get up and go"),
    ("The broken pot", "Clear the cat's name"),
    ("The carp", "Cut the line"),
  ])

  tab
}

// Goes where Bi will see the first vow kept, until she has staked something on it again.
pub fn win_bi_back(tab: BrowserTab) {
  while tab.count(css(`.is-lit[aria-label^="Bi's seat at the concert"]`)) == 0 {
    go_elsewhere(tab, wanted: ":has(.vow-0):has([data-person=bi])")
    go_on(tab)
  }
}
