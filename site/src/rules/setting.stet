import ./neighbors { Neighbor }

pub type Hour = morning | afternoon | night

// Everything about a moment that a vow can depend on, and who is there to see it.
pub data Setting {
  hour: Hour,
  is_raining: Bool = false,
  is_market_day: Bool = false,
  present: List<Neighbor> = [],
}

pub fn Setting.include(edit self, neighbor: Neighbor) {
  if not @present.has(neighbor) { @present.push(neighbor) }
}
