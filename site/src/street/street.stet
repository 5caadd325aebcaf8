// The picture of the lane, put together from back to front.
import ../rules/neighbors { Neighbor }
import ../story/calendar
import ./backdrop
import ./cords
import ./houses
import ./layout
import ./people { Person }
import ./tableau { Tableau }
import ./traffic { Traffic }

// `on.visit` sends the position of a door that was clicked.
pub view Street(tableau: Tableau, is_moving: Bool, on.visit: Size) {
  <svg
    class="street hour-{tableau.setting.hour.name} season-{calendar.season_of(tableau.day).name}"
    class.is-raining={tableau.setting.is_raining}
    class.is-solemn={tableau.is_flooded or tableau.is_funeral}
    class.is-still={not is_moving}
    viewBox="0 0 {layout.width} {layout.height}"
    role="group"
    aria-label="Tamarind Lane"
  >
    <Scenery is_market_day={tableau.setting.is_market_day}/>
    for position, vow in tableau.life.vows key position {
      <cords.Cord life={tableau.life} position={position} is_snapped={tableau.is_snapped(vow)}/>
    }
    for index, door in tableau.doors key door.scene.title {
      host = door.scene.host()
      <DoorBubble
        host={host}
        is_asking={door.stake is not none}
        is_upstairs={tableau.doors[..index].any(other => other.scene.host() == host)}
        on.pick={on.visit(index)}
      />
    }
    // The neighbors go in front of the doors, since one who's asking may be passing another's.
    for neighbor in Neighbor.all {
      gold_door = tableau.doors.find_where(door => door.stake?.neighbor == neighbor)
      <g
        role="presentation"
        on.click={if gold_door is some(index) and event.click_count <= 1 { on.visit(index) }}
      >
        <g
          class="neighbor"
          class.is-asking={gold_door is not none}
          class.has-door={tableau.doors.any(door => door.scene.host() == neighbor)}
          class.is-indoors={not tableau.is_outdoors(neighbor)}
          style.translate="{tableau.x_of(neighbor)}px {layout.curb - 10}px"
          role="img"
          tabindex="0"
          aria-label={neighbor.called}
          data-tip="{neighbor.called}. {neighbor.about}"
        >
          <Person neighbor={neighbor}/>
        </g>
      </g>
    }
    if tableau.is_flooded {
      <backdrop.Flood/>
    } else {
      <Traffic trust={tableau.trust()} is_moving={is_moving} has_walker={not tableau.is_funeral}/>
    }
    if tableau.setting.is_raining { <backdrop.Rain/> }
  </svg>
}

view Scenery(is_market_day: Bool) {
  <g aria-hidden="true">
    <cords.Glow/>
    <backdrop.Sky/>
    <houses.Walls/>
    <backdrop.Road/>
    <cords.Poles/>
    <backdrop.Dusk/>
    <houses.Shopfronts/>
    if is_market_day { <backdrop.Market/> }
  </g>
}

// A shortcut for the pointer. The story's own buttons lead to the same doors. A house can have a
// big day as well as a usual door. Then the second bubble goes above the first, and takes over the
// doorway below it, so that a near miss of whoever is asking doesn't pass them over.
view DoorBubble(host: Neighbor, is_asking: Bool, is_upstairs: Bool, on.pick) {
  <g
    class="door-bubble"
    class.is-asking={is_asking}
    transform="translate({layout.house_middle(host) + 10} {if is_upstairs { 400 } else { 460 }})"
    role="presentation"
    on.click={if event.click_count <= 1 { on.pick() }}
  >
    <rect
      x="-50"
      y="-50"
      width="100"
      height={if is_upstairs { 60 } else { 135 }}
      fill="transparent"
    />
    if is_upstairs {
      <rect x="-50" y="60" width="100" height="85" fill="transparent"/>
    }
    <g class="bubble">
      <path d="M -14 -40 h 28 a 14 14 0 0 1 0 28 h -7 l -7 10 l -7 -10 h -7 a 14 14 0 0 1 0 -28"/>
      if is_asking {
        <text y="-17.5">"?"</text>
      } else {
        for x in [-11, 0, 11] { <circle cx={x} cy="-26" r="3"/> }
      }
    </g>
  </g>
}
