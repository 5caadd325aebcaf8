// What came of a choice: the plans that it disturbed, began or made good, and who has stopped
// asking.
import ../game
import ../rules/asking { came_good, stopped_asking_on }
import ../rules/life { Day, Life, Plan }
import ../rules/neighbors { Neighbor }
import ../rules/occasion { Stake }
import ../rules/vows { Vow }
import ../story/calendar
import ../story/hopes { hope_of, subject_of }
import ../story/phrases { capitalized, names_of }
import ../street/people { Portrait }
import ./parts { Heading, VowName, way_home }

const day_at_home =
  "You saw from the corner how it would be. You spend the day indoors, with the shutters closed."

pub view Reflecting(life: Life, day: Day) {
  live today = life.days.size - 1
  live date = capitalized(calendar.date_of(@today))

  <section class="story">
    <Heading above="{@date} · {day.occasion.scene.title}" title={day.choice?.label else way_home}/>
    <p>{day.choice?.outcome else day_at_home}</p>
    for vow in life.vows key vow.deed {
      if day.breaks(vow) {
        <Broken life={life} vow={vow} plans={life.disturbed_on(@today)}/>
      }
    }
    for vow in life.vows key vow.deed {
      if day.keeps(vow) {
        <Kept life={life} day={day} vow={vow} plans={life.made_on(@today)}/>
      }
    }
    if not day.went_home() and not life.vows.any(vow => day.occasion.tests(vow)) {
      <p class="note">"No vow bound you here, so nobody thinks any differently of you."</p>
    }
    for stake in stopped_asking_on(life, @today) key stake.neighbor {
      <StoppedAsking life={life} stake={stake}/>
    }
    <div class="onward">
      <button class="primary" on.click={game.step_once(:go_on, event)}>
        if calendar.is_flood_day(@today) { "Let the water go down" } else { "Go on" }
      </button>
    </div>
  </section>
}

view Broken(life: Life, vow: Vow, plans: [Plan]) {
  <div class="news broken">
    <h3><b class="breaks">"Broken "</b><VowName vow={vow} life={life}/></h3>
    <ul>
      for neighbor in Neighbor.all {
        upsets = plans.filter(plan => plan.neighbor == neighbor).map(plan => hope_of(plan).upset)
        if upsets.is_empty() { continue }
        <li><Portrait neighbor={neighbor}/><span>{upsets.join(" ")}</span></li>
      }
    </ul>
    <p class="note">
      if plans.is_empty() {
        "Nothing was resting on it, so nothing fell."
      } else {
        "Word gets round. Nobody will count on it again until they've seen it kept."
      }
    </p>
  </div>
}

view Kept(life: Life, day: Day, vow: Vow, plans: [Plan]) {
  live fresh = plans.filter(plan => plan.vow == vow)
  live good = life.resting_on(vow)
    .filter(plan => came_good(life, plan) == life.days.size - 1)
    .filter_map(plan => plan.stake())
  live unsurprised = day.occasion.setting.present.filter(neighbor => {
    @fresh.all(plan => plan.neighbor != neighbor) and @good.all(stake => stake.neighbor != neighbor)
  })

  <div class="news kept">
    <h3><b>"Kept "</b><VowName vow={vow} life={life}/></h3>
    for stake in @good key stake.neighbor {
      <p class="tidings came-good">
        <Portrait neighbor={stake.neighbor}/>
        "{stake.neighbor.called}'s stake has come good: {subject_of(stake)}."
      </p>
    }
    <ul>
      for plan in @fresh key plan.neighbor {
        <li class={plan.depth.name}>
          <Portrait neighbor={plan.neighbor}/>
          <span><small>{kind_of(plan, life)}</small>{making(plan)}</span>
        </li>
      }
    </ul>
    if @fresh.size == life.plans.size {
      <p class="note">
        "Look up: each of them has hung a lantern from your vow. If they see it kept again, they'll "
        "stake something bigger on it."
      </p>
    }
    if not @unsurprised.is_empty() {
      <p class="note">"{names_of(@unsurprised)} already depended on it, and never doubted you."</p>
    }
  </div>
}

// The door that you took instead may have broken the stake's vow.
view StoppedAsking(life: Life, stake: Stake) {
  <p class="tidings stopped-asking">
    <Portrait neighbor={stake.neighbor}/>
    <span>
      "{stake.neighbor.called} has stopped asking about {subject_of(stake)}."
      if life.resting_on(stake.vow).any(plan => plan.stake() == stake) { " The plan still stands." }
    </span>
  </p>
}

fn kind_of(plan: Plan, life: Life) -> Text {
  kind = if plan.depth == :habit { "Steers around it" } else { "Depends on it" }
  if life.plans.any(other => other.is_like(plan) and other.made < plan.made) {
    "{kind} once more"
  } else {
    kind
  }
}

fn making(plan: Plan) -> Text {
  is_qualified = plan.depth == :habit and plan.vow.when != :always
  hope_of(plan).making + if is_qualified { " Only {plan.vow.when.words}, of course." } else { "" }
}
