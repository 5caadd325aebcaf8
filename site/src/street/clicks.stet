// Where a click or a tap on the picture leads. It's a shortcut for the pointer, since the story's
// own buttons lead to the same doors.
import ../game
import ../rules/neighbors { Neighbor }
import ../rules/occasion { Occasion }
import ./layout

// The parts of a house's front that take a click. Its first door's bubble is downstairs. If it has
// a second, that's a gold one, whose bubble is upstairs.
table Band   | top: Int | bottom: Int {
  upstairs   | 350      | 410
  downstairs | 410      | 460
  doorway    | 460      | 545
}

const band_width = 100

// A bubble is drawn upward from the tip of its tail, which is this far below the top of its band.
const bubble_height = 50

// A bubble's band leads to its own door. The doorway leads to the last door at that house, so that
// a near miss of whoever is asking doesn't pass them over.
pub view DoorBubbles(doors: [Occasion]) {
  for index, door in doors key door.scene.title {
    host = door.scene.host()
    floor: Band = if has_door(host, doors[..index]) { :upstairs } else { :downstairs }
    origin = floor.top + bubble_height
    <g
      class="door-bubble"
      class.is-asking={door.stake is not none}
      transform="translate({layout.house_middle(host) + 10} {origin})"
      role="presentation"
      on.click={game.step_once(:visit(index), event)}
    >
      <UnseenBand band={floor} origin={origin}/>
      if not has_door(host, doors[index + 1..]) { <UnseenBand band={:doorway} origin={origin}/> }
      <Bubble is_asking={door.stake is not none}/>
    </g>
  }
}

// A click on a neighbor who's asking takes their gold door, wherever they are. One on a neighbor
// who has only a usual door goes through them, to the band behind. Anyone else leads nowhere.
//
// This goes round the neighbor, who is an image to a screen reader, and so can't take a click.
pub view NeighborTarget(neighbor: Neighbor, doors: [Occasion], children: view()) {
  live gold_door = doors.find_where(door => door.stake?.neighbor == neighbor)
  live lets_clicks_through = @gold_door is none and has_door(neighbor, doors)

  <g
    class.asker={@gold_door is not none}
    pointer-events={if @lets_clicks_through { "none" } else { "auto" }}
    role="presentation"
    on.click={if @gold_door is some(index) { game.step_once(:visit(index), event) }}
  >
    children()
  </g>
}

fn has_door(neighbor: Neighbor, doors: [Occasion]) -> Bool {
  doors.any(door => door.scene.host() == neighbor)
}

view UnseenBand(band: Band, origin: Int) {
  <rect
    x={-band_width / 2}
    y={band.top - origin}
    width={band_width}
    height={band.bottom - band.top}
    fill="transparent"
  />
}

view Bubble(is_asking: Bool) {
  <g class="bubble">
    <path d="M -14 -40 h 28 a 14 14 0 0 1 0 28 h -7 l -7 10 l -7 -10 h -7 a 14 14 0 0 1 0 -28"/>
    if is_asking {
      <text y="-17.5">"?"</text>
    } else {
      for x in [-11, 0, 11] { <circle cx={x} cy="-26" r="3"/> }
    }
  </g>
}
