// Who speaks at your funeral, and which of their words are due.
import ../rules/life { Day, Plan, by_house }
import ../rules/neighbors { Neighbor }
import ../rules/occasion { Stake }
import ./editions { Edition }
import ./hopes { subject_of }
import ./tribute_words { forgiving_words, usual_words, words_without_big_day }

pub data Tribute { key speaker: Neighbor, subject: Text, words: Text }

// A tribute for each stake among these plans.
pub fn tributes_by_house(standing: [Plan], days: [Day], edition: Edition) -> List<Tribute> {
  claim every spoken in result {
    any plan in standing {
      plan.depth == :stake and is_due_tribute(spoken, plan, days, edition)
    }
  }

  claim every plan in standing {
    if plan.depth == :stake {
      any spoken in result { is_due_tribute(spoken, plan, days, edition) }
    }
  }

  by_house(standing.filter(plan => plan.depth == :stake))
    .map(plan => choose_tribute(plan, days, edition))
}

fn choose_tribute(plan: Plan, days: [Day], edition: Edition) -> Tribute {
  claim is_due_tribute(result, plan, days, edition)

  stake = Stake { neighbor: plan.neighbor, vow: plan.vow }
  played = days.filter(day => day.stake_played() == stake)
  words = if edition == :first {
    usual_words(stake)
  } else if played.is_empty() {
    words_without_big_day(stake)
  } else if played.any(day => day.breaks(plan.vow)) {
    forgiving_words(plan.neighbor)
  } else {
    usual_words(stake)
  }

  Tribute { speaker: plan.neighbor, subject: subject_of(stake), words }
}

// It's spoken by the stake's maker, in words that fit what came of its big day, except in the first
// edition. This says so apart from `choose_tribute`, so that one slip can't change both.
pub spec fn is_due_tribute(spoken: Tribute, plan: Plan, days: [Day], edition: Edition) -> Bool {
  stake = Stake { neighbor: plan.neighbor, vow: plan.vow }
  was_played = any day in days { day.stake_played() == stake }
  was_let_down = any day in days { day.stake_played() == stake and day.breaks(plan.vow) }

  spoken.speaker == plan.neighbor
    and spoken.words
      == if edition == :first {
        usual_words(stake)
      } else if was_let_down {
        forgiving_words(plan.neighbor)
      } else if was_played {
        usual_words(stake)
      } else {
        words_without_big_day(stake)
      }
}
