// A scene, with what you can do in it and what each choice would disturb, and the way home.
import icons { Icon }
import ../game
import ../rules/asking { came_good }
import ../rules/life { Life, by_house }
import ../rules/occasion { Choice, Occasion }
import ../story/calendar
import ../story/hopes { hope_of }
import ../story/phrases { capitalized, conditions, listed, names_of }
import ../story/playthrough { has_way_home }
import ./parts { Faces, Heading, VowName, position_of, way_home }

pub view Deciding(life: Life, occasion: Occasion) {
  live date = capitalized(calendar.date_of(life.days.size))

  <section class="story">
    <Heading above="{@date} · {conditions(occasion.setting)}" title={occasion.scene.title}/>
    <p>{occasion.scene.text}</p>
    <p class="witnesses note">
      <Faces neighbors={occasion.setting.present}/>
      "{names_of(occasion.setting.present)} will see what you do."
    </p>
    if occasion.is_conflict(life.vows) {
      ways = if occasion.scene.choices.size == 2 { "Both ways" } else { "All three ways" }
      <p class="conflict">
        <Icon name={icons.split}/>
        "Your vows collide. {ways} break one."
      </p>
    }
    for index, choice in occasion.scene.choices key index {
      broken = occasion.vow_broken_by(choice, life.vows)
      <button
        class="plain option choice"
        data-breaks={broken.map(vow => position_of(vow, life))}
        on.click={game.step_once(:choose(index), event)}
      >
        <strong>{choice.label}</strong>
        <Consequences life={life} occasion={occasion} choice={choice}/>
      </button>
    }
    if has_way_home(occasion, life) {
      <button class="plain option way-home" on.click={game.step_once(:go_home, event)}>
        <strong>{way_home}</strong>
        <small>"Nothing is kept or broken, and the season passes."</small>
      </button>
    }
  </section>
}

view Consequences(life: Life, occasion: Occasion, choice: Choice) {
  if occasion.vow_broken_by(choice, life.vows) is some(vow) {
    <small class="verdict"><b class="breaks">"Breaks "</b><VowName vow={vow} life={life}/></small>
    <small>{warning(life, occasion, choice)}</small>
  } else {
    for vow in life.vows key vow.deed {
      if occasion.keeps(choice, vow) {
        <small class="verdict"><b>"Keeps "</b><VowName vow={vow} life={life}/></small>
      }
    }
    if loophole(life, choice) is some(reason) { <small>{reason}</small> }
    if choice.price is some(price) { <small>"Costs you {price}."</small> }
  }
}

fn warning(life: Life, occasion: Occasion, choice: Choice) -> Text {
  names = by_house(life.at_risk(occasion, choice)).map(plan => {
    hope_of(plan).name + if came_good(life, plan) is none { "" } else { " (which has come good)" }
  })

  if names.is_empty() { return "Nobody is counting on it just now." }
  "Disturbs {names.size.with_noun("plan", "plans")}: {listed(names)}."
}

// Why a choice that does one of the deeds breaks no vow.
fn loophole(life: Life, choice: Choice) -> Text? {
  deed = try choice.deed
  match life.vows.first_where(vow => vow.deed == deed) {
    some(vow) => "It's {deed.doing}, but you only swore off that {vow.when.words}."
    none => "It's {deed.doing}, which you never swore off."
  }
}
