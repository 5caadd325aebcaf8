import ../rules/examples { doing, lived }
import ../rules/occasion { Occasion }

test "a vow that nobody saw, and one that was only broken, held nothing up" {
  life = lived([doing(:lie, :shout, [:bi])])
  eulogy = eulogy_for("", life, :second)
  nothing = "None of us ever built anything on it. Perhaps that one was just for you."

  expect eulogy.title == "For our neighbor" and eulogy.closing.size == 1
  expect eulogy.opening.contains("so quietly")
  expect eulogy.passages.flat_map(part => part.paragraphs) == [
    "We never saw you keep it. You never broke it. {nothing}",
    "We never saw you keep it. You broke it in your first autumn. {nothing}",
    "We saw you keep it once. You never broke it. At the end it was holding up Bi's report card.",
  ]
}

test "a season at home is told even if no price was ever paid" {
  life = lived([Day { ..doing(:lie, :shout, [:bi]), choice: none }])
  [at_home, _] =
    eulogy_for("", life, :second).closing else panic("there aren't two closing paragraphs")
  expect at_home == "You stayed at home in your first autumn. We kept you a stool."
}

type History = never_asked | went_home | kept | kept_and_broken_later | broken

// A neighbor's tribute, when their stake stands at the end and this is what came of its big day.
fn tribute_after(history: History, neighbor: Neighbor, deed: Deed) -> Text {
  stake = Stake { neighbor, vow: Vow { deed } }
  others = Deed.all.filter(it => it != deed).map(it => Vow { deed: it })
  seen = doing(none, deed, [neighbor])
  occasion = Occasion { scene: big_days.scene_for(stake), setting: seen.occasion.setting, stake }

  (keeping, breaking) = (occasion.scene.choices[0], occasion.scene.choices[1])
  afterwards: List<Day> = match history {
    :never_asked => []
    :went_home => [Day { occasion, choice: none, passed_over: [stake] }]
    :kept => [Day { occasion, choice: keeping }]
    :kept_and_broken_later => [Day { occasion, choice: keeping }, doing(deed, none, [neighbor])]
    :broken => [Day { occasion, choice: breaking }]
  }

  var life = Life([stake.vow, others[0], others[1]])
  for day in [seen, seen] + afterwards + [seen, seen] { life.live_through(day) }
  [spoken] =
    eulogy_for("", life, :second).passages[0].tributes else panic("there isn't just one tribute")
  spoken.words.replace("\n", " ")
}

test "a tribute says that you let them down just if you broke the vow on its big day" {
  (deed, neighbor) = (Deed.all[each(0..6)], Neighbor.all[each(0..6)])
  for history in History.all {
    words = tribute_after(history, neighbor, deed)
    expect words.contains("let me down") == (history == :broken)
    expect words.contains("trusted you again") == (history == :broken)
  }
}

// What a tribute can report you as saying without its big day. Mr. Quang asks every month, your
// word is what gets Mai her loan, and Duc rehearses on you every week.
const said_on_other_days: List<Text> = [
  "every month you said not yet",
  "You said I was good enough",
  "You said yes to me fifty-one times",
]

fn reports_your_words(tribute: Str) -> Bool {
  ["you said", "you told", "you asked", "you answered"].any(
    it => tribute.lower_ascii().contains(it)
  )
}

test "without its big day, a tribute reports only what you'd have said on other days" {
  (deed, neighbor) = (Deed.all[each(0..6)], Neighbor.all[each(0..6)])
  usual = tribute_after(:kept, neighbor, deed)
  expect tribute_after(:kept_and_broken_later, neighbor, deed) == usual

  for history in [History.never_asked, :went_home] {
    words = tribute_after(history, neighbor, deed)
    if reports_your_words(usual) and not said_on_other_days.any(it => usual.contains(it)) {
      expect not reports_your_words(words)
    } else {
      expect words == usual
    }
  }
}
