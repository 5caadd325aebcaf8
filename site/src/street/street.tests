import test_tabs { BrowserTab, css, wait }
import ../playing/player { after_days, open_life, pick }
import ../playing/thu { thu_after }

with test_tabs

fn outdoors(tab: BrowserTab) -> List<Text> {
  names: List<Text> = ["Auntie Lan", "Mr. Quang", "Mai", "Duc", "Dr. Hanh", "Bi"]
  names.filter(name => tab.count(css(".neighbor:not(.is-indoors)[aria-label='{name}']")) == 1)
}

// How many lit lanterns, dark lanterns and knots a cord has.
fn hanging(tab: BrowserTab, position: Int) -> List<Int> {
  [".is-lit", ".lantern:not(.is-lit)", ".knot"].map(
    part => tab.count(css(".cord.vow-{position} {part}"))
  )
}

test "everyone is outdoors until you take a door, and then only its witnesses are" {
  tab = open_life()
  expect outdoors(tab).size == 6
  pick(tab, "The crossing")
  expect outdoors(tab) == ["Duc", "Bi"]
}

test "a lantern hangs on its vow's cord, over its maker's house" {
  tab = after_days(3)
  deliveries = `.cord.vow-0 [transform^="translate(428 "] > .stake.is-lit`
  expect tab.attribute(css(deliveries), "aria-label") == "Mai's deliveries"
  expect [hanging(tab, 0), hanging(tab, 1), hanging(tab, 2)] == [[4, 0, 0], [2, 0, 0], [0, 0, 0]]
}

test "a break snaps one cord and puts out its lanterns, and then leaves a knot" {
  tab = after_days(5)
  pick(tab, "Dash for the kitchen")
  expect tab.count(css(".is-snapped")) == 1 and tab.count(css(".vow-0.is-snapped")) == 1
  expect [hanging(tab, 0), hanging(tab, 1), hanging(tab, 2)] == [[0, 7, 0], [2, 0, 0], [5, 0, 0]]
  tab.click("Go on")
  expect tab.count(css(".is-snapped")) == 0 and hanging(tab, 0) == [0, 7, 1]
}

test "a plan that's made again relights its old lantern" {
  expect hanging(after_days(8), 0) == [3, 5, 1]
}

test "the flood clears the road" {
  expect after_days(14).count(css(".scooter")) == 13
  tab = after_days(15)
  expect tab.count(css(".scooter")) == 0 and tab.count(css(".flood")) == 1
}

test "a scene is drawn in its own hour, season and weather" {
  tab = after_days(9)
  expect tab.texts(css(".dateline")) == ["Your third winter · a wet night, on market day"]
  expect tab.count(css(".street.hour-night.season-winter :is(.rain, .market)")) == 2

  pick(tab, "Say it isn't so")
  tab.click("Go on")
  pick(tab, "The white suit")
  expect tab.count(css(".street.hour-afternoon.season-spring")) == 1
  expect tab.count(css(".rain")) == 0
}

test "each breaking choice is tied to the cord whose lanterns should tremble" {
  tab = after_days(5)
  expect tab.attribute(css(".choice", showing: "Dash"), "data-breaks") == "0"
  expect tab.attribute(css(".choice", showing: "it's a hat"), "data-breaks") == "2"
}

test "riders sound their horns at a stranger, and stop once the lane counts on you" {
  expect open_life().count(css(".horn")) > 0
  expect after_days(3).count(css(".horn")) == 0
}

test "a vow that's broken at every chance has a knot for each break" {
  set_time_limit(120s)
  tab = open_life()
  tab.click("Pause the street")
  while tab.count(css(".eulogy")) == 0 {
    wanted = [".door:has(.vow-0)", `[data-breaks="0"]`, ".story > .option:first-of-type"]
    tab.click(css(wanted.first_where(it => tab.count(css(it)) > 0) else ".onward button"))
  }

  expect tab.texts(css(".account.vow-0 small")) == ["0 plans · kept 0 · broken 10"]
  expect hanging(tab, 0) == [0, 0, 10]
}

test "at the eulogy, all six stand at the crossing on a dry spring night, and none is smiling" {
  set_time_limit(120s)
  tab = thu_after(16)
  expect tab.count(css(".street.hour-night.season-spring.is-solemn")) == 1
  expect tab.count(css(".is-raining, .rain")) == 0 and outdoors(tab).size == 6
  for place, name in outdoors(tab) {
    style = tab.attribute(css(".neighbor[aria-label='{name}']"), "style") else ""
    expect style.contains("translate: {390 + 36 * place}px")
  }
}

test "the scooters go on without you" {
  expect after_days(1).count(css(".walker")) == 1
  tab = after_days(16)
  expect tab.count(css(".walker")) == 0 and tab.count(css(".scooter")) == 13
}

test "at the eulogy, a dashed ring crosses the road in your place" {
  expect thu_after(14).count(css(".absence")) == 0
  tab = thu_after(16)
  ring = css("g:has(> .absence)")
  before = tab.attribute(ring, "transform") else ""
  wait(1s)
  after = tab.attribute(ring, "transform") else ""
  expect before != after and [before, after].all(it => it.starts_with("translate(480 "))
  expect tab.count(css(".walker")) == 0
}
