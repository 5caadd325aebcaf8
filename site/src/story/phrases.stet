// Small pieces of English that several screens need.
import ../rules/neighbors { Neighbor }
import ../rules/setting { Setting }

// As in "tea, noodles and clocks".
pub fn listed(items: [Text]) -> Text {
  claim every item in items { result.contains(item) }

  last = items.last() else return ""
  if items.size == 1 { last } else { "{items[..items.size - 1].join(", ")} and {last}" }
}

pub fn names_of(neighbors: [Neighbor]) -> Text { listed(neighbors.map(it => Text(it.called))) }

pub fn capitalized(text: Str) -> Text {
  first = text.first_bytes(1)
  first.upper_ascii() + text[first.size..]
}

// As in "a wet night, on market day".
pub fn conditions(setting: Setting) -> Text {
  weather = if setting.is_raining { "wet" } else { "dry" }
  market = if setting.is_market_day { ", on market day" } else { "" }
  "a {weather} {setting.hour.name}{market}"
}

expect listed([]) == "" and listed(["tea"]) == "tea"
expect names_of([:lan, :mai, :bi]) == "Auntie Lan, Mai and Bi"
expect capitalized("a wet night") == "A wet night" and capitalized("") == ""

expect conditions(Setting { hour: :night, is_raining: true, is_market_day: true })
  == "a wet night, on market day"
