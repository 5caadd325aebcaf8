// The words for each plan.
import ../rules/life { Plan }
import ../rules/neighbors { Neighbor }
import ../rules/occasion { Stake }
import ../rules/vows { Vow }
import ./hopes/be_late
import ./hopes/hurry
import ./hopes/lie
import ./hopes/refuse_tea
import ./hopes/shout
import ./hopes/tell_secret

// `making` tells how a plan begins, and `upset` what came of it when its vow was broken.
pub data Hope { name: Text, making: Text, upset: Text }

pub data Hopes { habit: Hope, stake: Hope }

pub fn hope_of(plan: Plan) -> Hope {
  match plan.depth {
    :habit => hopes_behind(plan.neighbor, plan.vow).habit
    :stake => hopes_behind(plan.neighbor, plan.vow).stake
  }
}

// As in "her first business".
pub fn subject_of(stake: Stake) -> Text {
  Stake { neighbor, vow } = stake
  hopes_behind(neighbor, vow).stake.name.replace("{neighbor.called}'s", neighbor.possessive)
}

fn hopes_behind(neighbor: Neighbor, vow: Vow) -> Hopes {
  match vow.deed {
    :hurry => hurry.hopes_of(neighbor)
    :refuse_tea => refuse_tea.hopes_of(neighbor)
    :lie => lie.hopes_of(neighbor)
    :shout => shout.hopes_of(neighbor)
    :tell_secret => tell_secret.hopes_of(neighbor)
    :be_late => be_late.hopes_of(neighbor)
  }
}
