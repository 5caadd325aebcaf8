import test_tabs { css }
import ../playing/player { open_life }
import ../playing/thu { thu_after }

with test_tabs

test "a door says who will see, and which vow it tests" {
  expect open_life().texts(css(".door small")) == [
    "The clock shop, a wet afternoon, on market day. Seen by Mr. Quang and Bi.",
    "Tests I never refuse tea",
    "The garage, a dry afternoon. Seen by Duc and Bi.",
    "Tests I never hurry",
    "The clinic, a wet morning. Seen by Dr. Hanh and Auntie Lan.",
    "Tests I never tell a lie in the rain",
  ]
}

test "the line under “Where will you go?” follows how many plans stand" {
  (seasons, date, plans, line) = each(
    (0, "Your first autumn", 0, "Nobody knows you yet"),
    (1, "Your first winter", 2, "One or two people have noticed"),
    (2, "Your first spring", 5, "The lane has begun to leave a gap"),
    (4, "Your second autumn", 9, "The lane has begun to leave a gap"),
    (6, "Your second spring", 10, "People give directions by you now"),
    (7, "Your second summer", 0, "Nobody is counting on you for anything"),
    (13, "Your fourth winter", 15, "People give directions by you now"),
    (14, "Your fourth spring", 18, "It is hard to say, these days"),
  )

  tab = thu_after(seasons)
  expect tab.texts(css(".dateline, h2")) == [date, "Where will you go?"]
  expect tab.count(css(".is-lit")) == plans
  expect tab.texts(css(".story > p"))[0].starts_with(line)
}
