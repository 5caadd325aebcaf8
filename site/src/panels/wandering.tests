import test_tabs { css }
import ../playing/player {
  before_the_concert, go_elsewhere, go_on, live_out, open_life, pick, play, pleas, win_bi_back,
}
import ../playing/thu { thu_after }

with test_tabs

const first_time = "Bi is asking about her seat at the concert."
const last_time = "Bi is asking about her seat at the concert. This is the last time of asking."

test "the line under “Where will you go?” follows how many plans stand" {
  (seasons, date, plans, line) = each(
    (0, "Your first autumn", 0, "Nobody knows you yet"),
    (1, "Your first winter", 2, "One or two people have noticed"),
    (2, "Your first spring", 5, "The lane has begun to leave a gap"),
    (4, "Your second autumn", 9, "The lane has begun to leave a gap"),
    (6, "Your second spring", 10, "People give directions by you now"),
    (7, "Your second summer", 0, "Nobody is counting on you for anything"),
    (13, "Your fourth winter", 15, "People give directions by you now"),
    (14, "Your fourth spring", 18, "It is hard to say, these days"),
  )

  tab = thu_after(seasons)
  expect tab.texts(css(".dateline, h2")) == [date, "Where will you go?"]
  expect tab.count(css(".is-lit")) == plans
  expect tab.texts(css(".story > p"))[0].starts_with(line)
}

test "a big day's door follows the usual ones, and says who's asking about what" {
  tab = before_the_concert()
  expect tab.texts(css(".invitation strong"))
    == ["The blue pot", "The jasmine", "Half a haircut", "The concert"]
  expect pleas(tab) == [first_time] and tab.count(css(".is-asking.invitation")) == 1
  expect tab.texts(css(".is-asking .trial")) == ["Tests I never turn up late"]
}

test "a stake that's passed over asks once more, but not in a conflict" {
  tab = before_the_concert()
  go_elsewhere(tab)
  expect tab.count(css(".stopped-asking")) == 0
  go_on(tab)
  expect tab.count(css(".conflict")) == 1 and tab.count(css(".invitation, .beckoning")) == 0
  go_elsewhere(tab)
  go_on(tab)
  expect tab.texts(css(".dateline")) == ["Your second spring"] and pleas(tab)[0] == last_time
  go_elsewhere(tab)
  expect tab.texts(css(".stopped-asking"))
    == ["Bi has stopped asking about her seat at the concert. The plan still stands."]
  go_on(tab)
  expect tab.texts(css(".dateline")) == ["Your second summer"]
  expect not tab.has_text(css(".story"), "concert")
  expect tab.count(css(`.is-lit[aria-label="Bi's seat at the concert"]`)) == 1
}

test "two ask at a time, one to a neighbor, and only a door that's shown is passed over" {
  tab = open_life(
    vows: `[{"deed":"hurry"},{"deed":"refuse_tea","when":"near_a_child"},{"deed":"lie"}]`,
    seed: 790,
  )

  play(tab, [
    ("The white suit", "Take it from him"),
    ("The crossing", "Walk on at the same pace"),
    ("The lottery ticket", "Follow it at a walk"),
  ])

  expect pleas(tab) == ["Duc is asking about his riding school."]
  play(tab, [("Two cups at the clinic", "Sit down with her")])
  expect pleas(tab) == [
    "Duc is asking about his riding school. This is the last time of asking.",
    "Dr. Hanh is asking about her waiting room.",
  ]

  pick(tab, "The auditor")
  pick(tab, "Start on the first flask")
  expect tab.texts(css(".stopped-asking"))
    == ["Duc has stopped asking about his riding school. The plan still stands."]
  go_on(tab)
  tab.click(css(`.choice:not([data-breaks="1"])`))
  go_on(tab)
  expect pleas(tab)
    == ["Duc is asking about his dry year.", "Bi is asking about her first business."]
}

test "a stake has no door while it's down, and starts afresh when it's made anew" {
  set_time_limit(120s)
  tab = before_the_concert()
  play(tab, [("Half a haircut", "Wait for the other side")])
  go_elsewhere(tab)
  go_on(tab)
  expect tab.count(css(".invitation")) > 0 and not tab.has_text(css(".story"), "concert")

  win_bi_back(tab)
  asked = live_out(tab, noting: ".invitation.is-asking .plea").filter(it => it.contains("concert"))
  expect asked == [first_time, last_time]
}
