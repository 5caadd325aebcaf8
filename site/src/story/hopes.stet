// The words for each plan.
import ../rules/life { Plan }
import ./hopes/be_late
import ./hopes/hurry
import ./hopes/lie
import ./hopes/refuse_tea
import ./hopes/shout
import ./hopes/tell_secret

// `making` tells how a plan begins, and `upset` what came of it when its vow was broken.
pub data Hope { name: Text, making: Text, upset: Text }

// `tribute` is what the neighbor says at your funeral, if their stake is still standing.
pub data Hopes { habit: Hope, stake: Hope, tribute: Text }

pub fn hope_of(plan: Plan) -> Hope {
  match plan.depth {
    :habit => hopes_behind(plan).habit
    :stake => hopes_behind(plan).stake
  }
}

pub fn tribute_for(plan: Plan) -> Text { hopes_behind(plan).tribute }

fn hopes_behind(plan: Plan) -> Hopes {
  match plan.vow.deed {
    :hurry => hurry.hopes_of(plan.neighbor)
    :refuse_tea => refuse_tea.hopes_of(plan.neighbor)
    :lie => lie.hopes_of(plan.neighbor)
    :shout => shout.hopes_of(plan.neighbor)
    :tell_secret => tell_secret.hopes_of(plan.neighbor)
    :be_late => be_late.hopes_of(plan.neighbor)
  }
}
