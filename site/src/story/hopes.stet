// The words for each plan.
import ../rules/life { Plan }
import ../rules/neighbors { Neighbor }
import ../rules/occasion { Stake }
import ../rules/vows { Vow }
import ./hopes/be_late
import ./hopes/hurry
import ./hopes/lie
import ./hopes/refuse_tea
import ./hopes/shout
import ./hopes/tell_secret

// `making` tells how a plan begins, and `upset` what came of it when its vow was broken.
pub data Hope { name: Text, making: Text, upset: Text }

// `tribute` is what the neighbor says at your funeral, if their stake is still standing. If it
// quotes their big day, `tribute_without_big_day` is for a life in which that wasn't played.
pub data Hopes { habit: Hope, stake: Hope, tribute: Text, tribute_without_big_day: Text? = none }

pub fn hope_of(plan: Plan) -> Hope {
  match plan.depth {
    :habit => hopes_behind(plan.neighbor, plan.vow).habit
    :stake => hopes_behind(plan.neighbor, plan.vow).stake
  }
}

pub fn tribute_for(plan: Plan) -> Text { hopes_behind(plan.neighbor, plan.vow).tribute }

pub fn tribute_without_big_day(plan: Plan) -> Text {
  hopes = hopes_behind(plan.neighbor, plan.vow)
  hopes.tribute_without_big_day else hopes.tribute
}

// For a stake that stands again, after you broke its vow on its big day. It has to suit any vow.
pub fn forgiving_tribute(neighbor: Neighbor) -> Text {
  match neighbor {
    :lan => """
      You let me down on the day, and I told the whole lane. Then I went and trusted you again, and
      had to go round and tell them that too.
      """
    :quang => """
      You let me down on the day that it mattered. But one does not throw out a clock for stopping.
      I listened to you tick for a while, and I trusted you again.
      """
    :mai => """
      You let me down that day, and I could have hit you with the ladle. But you don't shut the shop
      over a burnt pot. I scrubbed it out, and I trusted you again.
      """
    :duc => """
      You let me down that day, and I won't say you didn't. But people gave me another go. So I
      trusted you again, and the weld held.
      """
    :hanh => """
      You let me down on the day, and it's in your notes. So is the recovery. I trusted you again,
      against my own advice.
      """
    :bi => """
      You let me down on my big day, and I put it in my book. But then I trusted you again, so it's
      lucky that I used pencil.
      """
  }
}

// As in "her first business".
pub fn subject_of(stake: Stake) -> Text {
  Stake { neighbor, vow } = stake
  hopes_behind(neighbor, vow).stake.name.replace("{neighbor.called}'s", neighbor.possessive)
}

fn hopes_behind(neighbor: Neighbor, vow: Vow) -> Hopes {
  match vow.deed {
    :hurry => hurry.hopes_of(neighbor)
    :refuse_tea => refuse_tea.hopes_of(neighbor)
    :lie => lie.hopes_of(neighbor)
    :shout => shout.hopes_of(neighbor)
    :tell_secret => tell_secret.hopes_of(neighbor)
    :be_late => be_late.hopes_of(neighbor)
  }
}
