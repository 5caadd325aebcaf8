// Every scene that can come up before the flood.
import ../rules/occasion { Scene }
import ./dilemmas
import ./temptations/be_late
import ./temptations/hurry
import ./temptations/lie
import ./temptations/refuse_tea
import ./temptations/shout
import ./temptations/tell_secret

// In each of these you can do one deed, or pay a price for not doing it.
pub const temptations: List<Scene> =
  hurry.scenes + refuse_tea.scenes + lie.scenes + shout.scenes + tell_secret.scenes + be_late.scenes

pub const scenes: List<Scene> = temptations + dilemmas.all
