// The account of each vow: a card under the picture, which opens the list of what rests on it.
import widgets/dialog
import widgets/tabs
import ../rules/asking { came_good }
import ../rules/life { Life, Plan, by_house }
import ../rules/vows { Vow }
import ../story/calendar
import ../story/hopes { hope_of }
import ../street/people { Portrait }
import ./parts { VowName }

pub view Ledger(life: Life) {
  var opened: Size? = none

  <div class="ledger">
    for position, vow in life.vows key position {
      <button class="plain option account vow-{position}" on.click={@opened = position}>
        <VowName vow={vow} life={life}/>
        <small>{summary(life, vow)}</small>
      </button>
    }
  </div>
  if @opened is some(opened) {
    <dialog.Dialog class="accounts" aria-label="What rests on your vows" on.close={@opened = none}>
      <header class="row">
        <h2>"What rests on your vows"</h2>
        <button class="end" on.click={@opened = none}>"Close"</button>
      </header>
      <tabs.Tabs
        id="vows"
        aria-label="Vows"
        items={List.filled_by(life.vows.size, position => position)}
        selected={opened}
        on.select={@opened = value}
      >
        view label(position) { <VowName vow={life.vows[position]} life={life}/> }
      </tabs.Tabs>
      <tabs.Panel id="vows"><Account life={life} vow={life.vows[opened]}/></tabs.Panel>
    </dialog.Dialog>
  }
}

fn summary(life: Life, vow: Vow) -> Text {
  resting = life.resting_on(vow).size.with_noun("plan", "plans")
  "{resting} · kept {life.times_kept(vow)} · broken {life.times_broken(vow)}"
}

view Account(life: Life, vow: Vow) {
  live plans = by_house(life.latest_plans(vow))

  if @plans.is_empty() {
    <p class="empty">"Nobody has seen you keep this one yet."</p>
  }
  <ul>
    for plan in @plans key (plan.neighbor, plan.depth) {
      <li class.broken={not plan.stands()}>
        <Portrait neighbor={plan.neighbor}/>
        <div>
          <strong>{hope_of(plan).name}</strong>
          <p>
            if plan.stands() { {hope_of(plan).making} } else { {hope_of(plan).upset} }
          </p>
          <small>{history(life, plan)}</small>
        </div>
      </li>
    }
  </ul>
}

fn history(life: Life, plan: Plan) -> Text {
  var told = "Saw it kept in {reminder(life, plan.made)}."
  if came_good(life, plan) is some(day) { told.add(" Came good in {reminder(life, day)}.") }
  if plan.disturbed is some(day) { told.add(" Disturbed in {reminder(life, day)}.") }
  told
}

fn reminder(life: Life, day: Size) -> Text {
  "{calendar.date_of(day)} ({life.days[day].occasion.scene.title})"
}
