// A life on the lane lasts four years, and the story tells of one day in each season.
pub const days_in_a_life = 16

// The funeral is in the spring after that.
pub const funeral_day = days_in_a_life + 2

pub type Season = autumn | winter | spring | summer

const ordinals: List<Text> = ["first", "second", "third", "fourth"]

pub fn season_of(day: Size) -> Season { Season.all[day % 4] }

// As in "your second winter".
pub fn date_of(day: Size) -> Text { "your {ordinals[day / 4]} {season_of(day).name}" }

pub fn is_flood_day(day: Size) -> Bool { day == days_in_a_life - 1 }

// The days on which the story looks for a conflict. Those between leave time for trust to grow.
pub fn is_day_for_conflict(day: Size) -> Bool { day is 5 | 9 | 12 }
