import ./examples { calm, doing, honest, lived }
import ./vows { Deed }

const gentle_near_children = Vow { deed: :shout, when: :near_a_child }

fn owners(plans: [Plan]) -> List<(Neighbor, Depth)> {
  plans.map(plan => (plan.neighbor, plan.depth))
}

test "only those who saw a vow kept rely on it, first by a habit and then by a stake" {
  life = lived([doing(none, :hurry, [:mai, :duc]), doing(none, :hurry, [:duc])])
  expect owners(life.plans) == [(:mai, :habit), (:duc, :habit), (:duc, :stake)]
  expect life.resting_on(honest).is_empty()
}

test "a third sighting adds nothing" {
  day = doing(none, :lie, [:lan])
  expect lived([day, day, day]).plans.size == 2
}

test "a break disturbs the plans of those who weren't there, and none on other vows" {
  life =
    lived([doing(none, :hurry, [:mai]), doing(none, :lie, [:mai]), doing(:hurry, :lie, [:lan])])
  expect life.disturbed_on(2)
    == [Plan { neighbor: :mai, vow: calm, depth: :habit, made: 0, disturbed: 2 }]
  expect owners(life.resting_on(honest)) == [(:mai, :habit), (:lan, :habit)]
}

test "a plan is disturbed once, and trust starts again from a habit" {
  (kept, broken) = (doing(none, :hurry, [:duc]), doing(:hurry, none, [:duc]))
  life = lived([kept, kept, broken, broken, kept])
  expect life.disturbed_on(2).size == 2 and life.disturbed_on(3).is_empty()
  expect owners(life.resting_on(calm)) == [(:duc, :habit)]
}

test "a deed done outside its circumstance disturbs nothing, and a vow isn't kept there either" {
  days = [doing(none, :shout, [:bi]), doing(:shout, none, [:duc]), doing(none, :shout, [:duc])]
  life = lived(days, third: gentle_near_children)
  expect owners(life.resting_on(gentle_near_children)) == [(:bi, :habit)]
}

type Sworn = hurry | lie | shout
data Step { taken: Sworn?, instead_of: Sworn?, present: List<Neighbor> }

fn deed_of(sworn: Sworn?) -> Deed? { Deed.from_name((try sworn).name) }

test "a neighbor has a plan for each sighting since the last break, up to two" (steps: List<Step>) {
  days = steps.map(step => doing(deed_of(step.taken), deed_of(step.instead_of), step.present))
  life = lived(days, third: gentle_near_children)
  for vow in life.vows {
    for neighbor in Neighbor.all {
      var sightings = 0
      for step in steps {
        if vow == gentle_near_children and not step.present.has(:bi) { continue }
        if deed_of(step.taken) == vow.deed {
          sightings = 0
        } else if deed_of(step.instead_of) == vow.deed and step.present.has(neighbor) {
          sightings += 1
        }
      }

      expect life.resting_on(vow).count(plan => plan.neighbor == neighbor) == min(sightings, 2)
    }
  }
}

test "going home neither keeps a vow nor breaks one, and trust goes on from where it was" {
  kept = doing(none, :hurry, [:duc])
  home = Day { ..doing(:hurry, each(Deed.lie, :hurry), [:mai, :duc]), choice: none }
  life = lived([kept, home])
  expect life.plans == lived([kept]).plans
  expect life.vows.map(vow => (life.times_kept(vow), life.times_broken(vow)))
    == [(1, 0), (0, 0), (0, 0)]
  expect owners(lived([kept, home, kept]).resting_on(calm)) == [(:duc, :habit), (:duc, :stake)]
}
