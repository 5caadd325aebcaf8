// The picture of the lane, put together from back to front.
import ../rules/neighbors { Neighbor }
import ../rules/setting { Setting }
import ../rules/vows { Vow }
import ../story/calendar { Season }
import ./backdrop
import ./cords
import ./houses
import ./layout
import ./people { Person }
import ./traffic { Traffic }

pub view Street(setting: Setting, season: Season, vows: [Vow]) {
  <svg
    class="street hour-{setting.hour.name} season-{season.name}"
    class.is-raining={setting.is_raining}
    viewBox="0 0 {layout.width} {layout.height}"
    role="group"
    aria-label="Tamarind Lane"
  >
    <g aria-hidden="true">
      <backdrop.Sky/>
      <houses.Walls/>
      <backdrop.Road/>
      <cords.Poles/>
      <backdrop.Dusk/>
      <houses.Shopfronts/>
      if setting.is_market_day { <backdrop.Market/> }
    </g>
    for position, vow in vows key position { <cords.Cord position={position} vow={vow}/> }
    for neighbor in Neighbor.all {
      <g transform="translate({layout.house_middle(neighbor) + 10} {layout.kerb - 10})">
        <Person neighbor={neighbor}/>
      </g>
    }
    <Traffic trust={0.1} is_moving={true} has_walker={true}/>
    if setting.is_raining { <backdrop.Rain/> }
  </svg>
}
