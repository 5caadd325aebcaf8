// What rested on a vow over a whole life, which is what its eulogy has to tell.
import ./life { Depth, Life, Plan, by_house, relies }
import ./vows { Vow }

// `lost` has the plans that were disturbed and never made again.
pub data Legacy { standing: List<Plan>, lost: List<Plan> }

pub fn legacy_of(life: Life, vow: Vow) -> Legacy {
  // Nothing is told that didn't rest on this very vow, and nothing that fell is said to stand.
  claim every plan in result.standing { life.plans.has(plan) and plan.vow == vow and plan.stands() }
  claim every plan in result.lost {
    life.plans.has(plan)
      and plan.vow == vow
      and not relies(life.plans, plan.neighbor, vow, plan.depth)
  }

  // Nothing that ever rested on it is left out.
  claim every plan in life.plans {
    if plan.vow == vow {
      told = if relies(life.plans, plan.neighbor, vow, plan.depth) {
        result.standing
      } else {
        result.lost
      }

      any other in told { other.is_like(plan) }
    }
  }

  // Nothing is told twice, however often it was made again.
  claim are_all_different(result.standing) and are_all_different(result.lost)

  prove every plan in life.plans {
    any other in life.latest_plans(plan.vow) { other.is_like(plan) }
  } by {
    has_a_latest_try(life, plan)
  }

  Legacy {
    standing: life.resting_on(vow),
    lost: life.latest_plans(vow).filter(plan => not plan.stands()),
  }
}

proof fn has_a_latest_try(life: Life, plan: Plan) {
  require life.plans.has(plan)
  claim any other in life.latest_plans(plan.vow) { other.is_like(plan) }
  decreases life.days.size - plan.made

  if life.plans.first_where(other => other.is_like(plan) and other.made > plan.made)
      is some(later) {
    has_a_latest_try(life, later)
  }
}

spec fn are_all_different(plans: [Plan]) -> Bool {
  every later in 0..plans.size {
    every earlier in 0..later { not plans[earlier].is_like(plans[later]) }
  }
}
