// The words for each stake's big day, when that plan is put to the test. The storyteller picks the
// hour, the weather and the onlookers, so none of these mentions them.
import ../rules/occasion { Choice, Scene, Stake }
import ./big_days/be_late
import ./big_days/hurry
import ./big_days/lie
import ./big_days/refuse_tea
import ./big_days/shout
import ./big_days/tell_secret

// `remembered` is the eulogy's sentence, and follows a date such as "In your second autumn,".
pub data Way { label: Text, outcome: Text, remembered: Text }

// `price` is what it costs you to keep the vow.
pub data BigDay { title: Text, text: Text, price: Text, keeping: Way, breaking: Way }

pub fn scene_for(stake: Stake) -> Scene {
  // You can keep the vow at a price, or break it, and neither way touches another vow.
  claim result.cast == [stake.neighbor] and result.choices.size == 2
  claim result.choices[0].deed is none and result.choices[0].price is not none
  claim result.choices[1].deed == stake.vow.deed

  BigDay { title, text, price, keeping, breaking } = big_day_of(stake)
  Scene {
    title,
    cast: [stake.neighbor],
    text,
    choices: [
      Choice { label: keeping.label, outcome: keeping.outcome, price },
      Choice { label: breaking.label, outcome: breaking.outcome, deed: stake.vow.deed },
    ],
  }
}

pub fn big_day_of(stake: Stake) -> BigDay {
  match stake.vow.deed {
    :hurry => hurry.big_day_of(stake.neighbor)
    :refuse_tea => refuse_tea.big_day_of(stake.neighbor)
    :lie => lie.big_day_of(stake.neighbor)
    :shout => shout.big_day_of(stake.neighbor)
    :tell_secret => tell_secret.big_day_of(stake.neighbor)
    :be_late => be_late.big_day_of(stake.neighbor)
  }
}
