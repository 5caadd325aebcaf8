import ../story/dilemmas
import ./examples { doing, either, lived }
import ./vows { Circumstance, Deed, Vow, can_meet }

test "the hardest conflict is the one with no cheap way out" {
  life = lived([doing(none, :hurry, [:lan, :mai, :duc, :bi]), doing(none, :lie, [:lan])])

  // Nothing rests on the third vow, so breaking it is a cheap way out of either of its conflicts.
  candidates = [either(:hurry, :shout), either(:hurry, :lie), either(:lie, :shout)]
  expect hardest_conflict(life, candidates) == either(:hurry, :lie)
  expect hardest_conflict(life, [either(:hurry, none), either(:lie, :be_late)]) is none
}

test "any two vows that can meet have a dilemma that sets them against each other" {
  occasions = dilemmas.all.flat_map(scene => stagings(scene, :lan))
  every_vow = Deed.all.flat_map(deed => Circumstance.all.map(when => Vow { deed, when }))
  for first in every_vow {
    for second in every_vow {
      if first.deed == second.deed { continue }
      expect occasions.any(it => it.is_conflict([first, second]))
        == can_meet(first.when, second.when)
    }
  }
}
