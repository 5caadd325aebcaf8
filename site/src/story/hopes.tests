import ../rules/life { Depth }
import ../rules/neighbors { Neighbor }
import ../rules/vows { Circumstance, Deed, Vow }

// The habit and the stake that make sense for each neighbor to build on each vow.
table built_on(deed: Deed, neighbor: Neighbor) -> (Str, Str) {
  :hurry       | :lan   => ("kettle", "walks to the pagoda")
  :hurry       | :quang => ("time check", "great pendulum")
  :hurry       | :mai   => ("soft eggs", "deliveries")
  :hurry       | :duc   => ("line through the crossing", "riding school")
  :hurry       | :hanh  => ("walking cure", "hour off")
  :hurry       | :bi    => ("moving shade", "walk to school")
  :refuse_tea  | :lan   => ("first cup", "own blend")
  :refuse_tea  | :quang => ("second cup", "open door")
  :refuse_tea  | :mai   => ("window seat", "peace with her mother")
  :refuse_tea  | :duc   => ("tea break", "dry year")
  :refuse_tea  | :hanh  => ("quiet check-ups", "waiting room")
  :refuse_tea  | :bi    => ("tea trap", "first business")
  :lie         | :lan   => ("news", "savings circle")
  :lie         | :quang => ("guarantee", "last years at the bench")
  :lie         | :mai   => ("salt", "bank loan")
  :lie         | :duc   => ("estimates", "clean slate")
  :lie         | :hanh  => ("needles", "vaccination drive")
  :lie         | :bi    => ("fact checks", "big question")
  :shout       | :lan   => ("songbird", "peace table")
  :shout       | :quang => ("hearing aid", "lip-reading")
  :shout       | :mai   => ("nap", "quiet kitchen")
  :shout       | :duc   => ("confessions", "school books")
  :shout       | :hanh  => ("sleeping babies", "vigils")
  :shout       | :bi    => ("report card", "safe place")
  :tell_secret | :lan   => ("overflow", "unsent letters")
  :tell_secret | :quang => ("battery watch", "will")
  :tell_secret | :mai   => ("stock cube", "rainy-day tin")
  :tell_secret | :duc   => ("poems", "proposal")
  :tell_secret | :hanh  => ("cigarette", "back door")
  :tell_secret | :bi    => ("hiding place", "secret society")
  :be_late     | :lan   => ("alarm clock", "day off")
  :be_late     | :quang => ("chessboard", "eye drops")
  :be_late     | :mai   => ("ready bowl", "bookkeeping course")
  :be_late     | :duc   => ("ladder", "airport run")
  :be_late     | :hanh  => ("first appointment", "insulin round")
  :be_late     | :bi    => ("countdown", "seat at the concert")
}

// What a plan should be called, as in "Mai's soft eggs".
pub fn expected_name(deed: Deed, neighbor: Neighbor, depth: Depth) -> Text {
  (habit, stake) = built_on(deed, neighbor)
  "{neighbor.called}'s {if depth == :habit { habit } else { stake }}"
}

test "every plan is named for its own vow, maker and depth, in any circumstance" {
  for deed in Deed.all {
    for when in Circumstance.all {
      for neighbor in Neighbor.all {
        for depth in Depth.all {
          plan = Plan { neighbor, vow: Vow { deed, when }, depth, made: 0 }
          expect hope_of(plan).name == expected_name(deed, neighbor, depth)
        }
      }
    }
  }
}

test "every plan has words of its own, which name the neighbor who made it" {
  var names = Set<Text>()
  for deed in Deed.all {
    for neighbor in Neighbor.all {
      for depth in Depth.all {
        hope = hope_of(Plan { neighbor, vow: Vow { deed }, depth, made: 0 })
        expect hope.name.starts_with(neighbor.called) and hope.making.starts_with(neighbor.called)
        expect hope.upset.contains(neighbor.called)
        names.add(hope.name)
      }
    }
  }

  expect names.size == 72
}
