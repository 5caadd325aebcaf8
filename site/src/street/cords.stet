// Each vow is a cord strung over the lane, with its words written along it.
import ../rules/vows { Vow }
import ./layout

const left = 14
const right = 946
const sag = 16

fn top_of(position: Size) -> Int { 30 + position * 76 }

pub view Poles() {
  for x in [left, right] {
    <path d="M {x} 16 V {layout.kerb - 12}" class="line" stroke="#4a3a36" stroke-width="7"/>
  }
}

pub view Cord(position: Size, vow: Vow) {
  live top = top_of(position)

  <g class="cord vow-{position}">
    <path id="cord-{position}" d="M {left} {@top} Q 480 {@top + 2 * sag} {right} {@top}"/>
    <text dy="-7">
      <textPath href="#cord-{position}" startOffset="50%">{vow.sworn()}</textPath>
    </text>
  </g>
}
