// An ordinary day, on which you choose whose door to go to.
import ../game
import ../rules/asking { is_last_time }
import ../rules/life { Life }
import ../rules/occasion { Occasion }
import ../story/calendar
import ../story/hopes { subject_of }
import ../story/phrases { capitalized, conditions, names_of }
import ./parts { Faces, Heading, VowName }

pub view Wandering(life: Life, doors: [Occasion]) {
  <section class="story">
    <Heading above={capitalized(calendar.date_of(life.days.size))} title="Where will you go?"/>
    <p>{mood(life)}</p>
    for index, door in doors key index {
      <button
        class="plain option door"
        class.is-asking={door.stake is not none}
        on.click={game.step_once(:visit(index), event)}
      >
        <DoorLabel life={life} door={door}/>
      </button>
    }
  </section>
}

view DoorLabel(life: Life, door: Occasion) {
  live place = capitalized(door.scene.host().place)

  <strong>{door.scene.title}</strong>
  <Faces neighbors={door.setting.present}/>
  if door.stake is some(stake) {
    <span class="plea">
      "{stake.neighbor.called} is asking about {subject_of(stake)}."
      if is_last_time(life.days, stake) { " " <b>"This is the last time of asking."</b> }
    </span>
  }
  <small>"{@place}, {conditions(door.setting)}. Seen by {names_of(door.setting.present)}."</small>
  <small class="trial">
    if life.vows.first_where(vow => door.tests(vow)) is some(vow) {
      "Tests " <VowName vow={vow} life={life}/>
    } else {
      "No vow binds you here."
    }
  </small>
}

fn mood(life: Life) -> Str {
  if life.days.is_empty() {
    return "Nobody knows you yet, and the scooters miss you by inches. A vow only counts with those who see it kept."
  }

  match life.plans.count(plan => plan.stands()) {
    0 => "Nobody is counting on you for anything. It's restful, in its way."
    1..=4 => "One or two people have noticed something about you."
    5..=9 => "The lane has begun to leave a gap in the shape of you."
    10..=15 => "People give directions by you now. They no longer look up to check."
    else => "It is hard to say, these days, where you end and the lane begins."
  }
}
