import ../rules/examples { doing }
import ../rules/life { Life }
import ../rules/occasion { Occasion }
import ../rules/vows { Deed, Vow }
import ./big_days
import ./eulogy { eulogy_for }

test "a tribute speaks of the vow that its stake rested on" {
  (deed, words) = each(
    (Deed.hurry, "Three thousand bowls"),
    (Deed.refuse_tea, "in front of a guest"),
    (Deed.lie, "You said I was good enough"),
    (Deed.shout, "a loud house"),
    (Deed.tell_secret, "what you didn't say"),
    (Deed.be_late, "your Tuesdays"),
  )

  stake = Stake { neighbor: :mai, vow: Vow { deed } }
  expect usual_words(stake).contains(words)
}

type History = never_asked | went_home | kept | kept_and_broken_later | broken

// A neighbor's tribute, when their stake stands at the end and this is what came of its big day.
fn tribute_after(history: History, neighbor: Neighbor, deed: Deed) -> Text {
  stake = Stake { neighbor, vow: Vow { deed } }
  others = Deed.all.filter(it => it != deed).map(it => Vow { deed: it })
  seen = doing(none, deed, [neighbor])
  occasion = Occasion { scene: big_days.scene_for(stake), setting: seen.occasion.setting, stake }

  (keeping, breaking) = (occasion.scene.choices[0], occasion.scene.choices[1])
  afterwards: List<Day> = match history {
    :never_asked => []
    :went_home => [Day { occasion, choice: none, passed_over: [stake] }]
    :kept => [Day { occasion, choice: keeping }]
    :kept_and_broken_later => [Day { occasion, choice: keeping }, doing(deed, none, [neighbor])]
    :broken => [Day { occasion, choice: breaking }]
  }

  var life = Life([stake.vow, others[0], others[1]])
  for day in [seen, seen] + afterwards + [seen, seen] { life.live_through(day) }
  [spoken] =
    eulogy_for("", life, :second).passages[0].tributes else panic("there isn't just one tribute")
  spoken.words.replace("\n", " ")
}

test "a tribute says that you let them down just if you broke the vow on its big day" {
  (deed, neighbor) = (Deed.all[each(0..6)], Neighbor.all[each(0..6)])
  for history in History.all {
    words = tribute_after(history, neighbor, deed)
    expect words.contains("let me down") == (history == :broken)
    expect words.contains("trusted you again") == (history == :broken)
  }
}

// What a tribute can report you as saying without its big day. Mr. Quang asks every month, your
// word is what gets Mai her loan, and Duc rehearses on you every week.
const said_on_other_days: List<Text> = [
  "every month you said not yet",
  "You said I was good enough",
  "You said yes to me fifty-one times",
]

fn reports_your_words(tribute: Str) -> Bool {
  ["you said", "you told", "you asked", "you answered"].any(
    it => tribute.lower_ascii().contains(it)
  )
}

test "without its big day, a tribute reports only what you'd have said on other days" {
  (deed, neighbor) = (Deed.all[each(0..6)], Neighbor.all[each(0..6)])
  usual = tribute_after(:kept, neighbor, deed)
  expect tribute_after(:kept_and_broken_later, neighbor, deed) == usual

  for history in [History.never_asked, :went_home] {
    words = tribute_after(history, neighbor, deed)
    if reports_your_words(usual) and not said_on_other_days.any(it => usual.contains(it)) {
      expect not reports_your_words(words)
    } else {
      expect words == usual
    }
  }
}
