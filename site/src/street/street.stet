// The picture of the lane, put together from back to front.
import ../rules/neighbors { Neighbor }
import ../story/calendar
import ./backdrop
import ./clicks { DoorBubbles, NeighborTarget }
import ./cords
import ./houses
import ./layout
import ./people { Person }
import ./tableau { Tableau }
import ./traffic { Traffic }

pub view Street(tableau: Tableau, is_moving: Bool) {
  <svg
    class="street hour-{tableau.setting.hour.name} season-{calendar.season_of(tableau.day).name}"
    class.is-raining={tableau.setting.is_raining}
    class.is-solemn={tableau.is_flooded or tableau.is_funeral}
    class.is-still={not is_moving}
    viewBox="0 0 {layout.width} {layout.height}"
    role="group"
    aria-label="Tamarind Lane"
  >
    <Scenery is_market_day={tableau.setting.is_market_day}/>
    for position, vow in tableau.life.vows key position {
      <cords.Cord life={tableau.life} position={position} is_snapped={tableau.is_snapped(vow)}/>
    }
    <DoorBubbles doors={tableau.doors}/>
    // The neighbors go in front of the doors, since one who's asking may be passing another's.
    for neighbor in Neighbor.all {
      <NeighborTarget neighbor={neighbor} doors={tableau.doors}>
        <g
          class="neighbor"
          class.is-indoors={not tableau.is_outdoors(neighbor)}
          style.translate="{tableau.x_of(neighbor)}px {layout.curb - 10}px"
          role="img"
          tabindex="0"
          aria-label={neighbor.called}
          data-tip="{neighbor.called}. {neighbor.about}"
        >
          <Person neighbor={neighbor}/>
        </g>
      </NeighborTarget>
    }
    if tableau.is_flooded {
      <backdrop.Flood/>
    } else {
      <Traffic trust={tableau.trust()} is_moving={is_moving} has_walker={not tableau.is_funeral}/>
    }
    if tableau.setting.is_raining { <backdrop.Rain/> }
  </svg>
}

view Scenery(is_market_day: Bool) {
  <g aria-hidden="true">
    <cords.Glow/>
    <backdrop.Sky/>
    <houses.Walls/>
    <backdrop.Road/>
    <cords.Poles/>
    <backdrop.Dusk/>
    <houses.Shopfronts/>
    if is_market_day { <backdrop.Market/> }
  </g>
}
