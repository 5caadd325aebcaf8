// The bar along the top: the title, the seasons of your life, and the page's two controls.
import icons { Icon }
import ../game
import ../rules/life { Day, Life }
import ../story/calendar
import ../story/phrases { capitalized }
import ../story/playthrough { Playthrough }

pub view Masthead(edit is_moving: Bool) {
  live motion_label = if @is_moving { "Pause the street" } else { "Play the street" }

  <header class="masthead">
    <h1>"Three Things I Never Do"</h1>
    if game.current is some(playthrough) {
      <Seasons playthrough={playthrough}/>
      <button
        class="ghost icon"
        aria-label="Start over"
        data-tip="Start over"
        on.click={game.ask_to_start_over()}
      >
        <Icon name={icons.rotate_ccw}/>
      </button>
    }
    <button
      class="ghost icon"
      aria-label={@motion_label}
      data-tip={@motion_label}
      on.click={@is_moving = not @is_moving}
    >
      <Icon name={if @is_moving { icons.pause } else { icons.play }}/>
    </button>
  </header>
}

view Seasons(playthrough: Playthrough) {
  <ol class="seasons" aria-label="Your seasons on the lane">
    for index in 0..calendar.days_in_a_life {
      is_today = index == playthrough.today() and playthrough.stage != :mourned
      <li aria-current={if is_today { "step" } else { "false" }}>
        if playthrough.life.days.get(index) is some(day) {
          <Bead life={playthrough.life} day={day} date={calendar.date_of(index)}/>
        }
      </li>
    }
  </ol>
}

// A cross in the color of the vow that was broken that season, or a dot for one that was kept.
view Bead(life: Life, day: Day, date: Str) {
  live broken = life.vows.find_where(vow => day.breaks(vow))
  live kept = life.vows.find_where(vow => day.keeps(vow))
  live aside = if day.went_home() { " (you went home)" } else { "" }
  live caption = "{capitalized(date)}: {day.occasion.scene.title}{@aside}"

  <span
    class="bead"
    class.is-broken={@broken is not none}
    data-vow={if @broken is none { @kept } else { @broken }}
    role="img"
    tabindex="0"
    aria-label={@caption}
    data-tip={@caption}
  ></span>
}
