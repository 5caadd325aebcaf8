// Each vow is a cord strung over the lane. Each plan that rests on it is a lantern, which hangs
// from that cord above its maker's house.
import ../rules/asking { came_good }
import ../rules/life { Life, Plan }
import ../story/calendar
import ../story/hopes { hope_of }
import ./layout

const left = 14
const right = 946
const sag = 16

// Each break leaves a knot. These are clear of the words and the lanterns.
const knot_places: List<Int> = [
  184, 776, 46, 914, 172, 788, 196, 764, 34, 926, 160, 800, 58, 902, 208, 752,
]

// There's a place of its own for each knot, even if a vow is broken on every day of a life.
expect Set.of(knot_places).size >= calendar.days_in_a_life

fn top_of(position: Size) -> Int { 30 + position * 76 }

// The transform that puts something on a cord at this x.
fn hung_at(position: Size, x: Int) -> Text {
  along = F64(x - left) / F64(right - left)
  "translate({x} {F64(top_of(position)) + F64(4 * sag) * along * (1.0 - along)})"
}

pub view Poles() {
  for x in [left, right] {
    <path d="M {x} 16 V {layout.curb - 12}" class="line" stroke="#4a3a36" stroke-width="7"/>
  }
}

pub view Glow() {
  <radialGradient id="glow">
    <stop offset="0.3" stop-color="#ffe2a0" stop-opacity="0.85"/>
    <stop offset="1" stop-color="#ffc46b" stop-opacity="0"/>
  </radialGradient>
}

pub view Cord(life: Life, position: Size, is_snapped: Bool) {
  live vow = life.vows[position]
  live top = top_of(position)

  <g class="cord vow-{position}" class.is-snapped={is_snapped}>
    <path
      id="cord-{position}"
      d="M {left} {@top} Q 480 {@top + 2 * sag} {right} {@top}"
      pathLength="100"
    />
    <text dy="-7">
      <textPath href="#cord-{position}" startOffset="50%">{@vow.sworn()}</textPath>
    </text>
    if is_snapped {
      <path d="M 461 {@top + sag} q 9 2 6 20 M 499 {@top + sag} q -9 2 -5 26" class="frayed"/>
    }
    <Knots position={position} count={life.times_broken(@vow) - (if is_snapped { 1 } else { 0 })}/>
    for plan in life.latest_plans(@vow) key (plan.neighbor, plan.depth) {
      offset = if plan.depth == :habit { -26 } else { 22 }
      <g transform={hung_at(position, layout.house_middle(plan.neighbor) + offset)}>
        <Lantern plan={plan} has_come_good={came_good(life, plan) is not none}/>
      </g>
    }
  </g>
}

view Knots(position: Size, count: Int) {
  for x in knot_places[..count] {
    <g class="knot" transform={hung_at(position, x)}>
      <circle r="4.5"/>
      <path d="M 0 0 q -7 4 -6 13 M 0 0 q 6 5 8 11"/>
    </g>
  }
}

// The outline of a star lantern, about its middle.
const star = "M 0 -29 L 8.2 -11.3 L 27.6 -9 L 13.3 4.3 L 17 23.5 L 0 14 L -17 23.5 L -13.3 4.3 L -27.6 -9 L -8.2 -11.3 Z"

// A stake that has come good is a star, which can be told from a round lantern even on a phone.
view Lantern(plan: Plan, has_come_good: Bool) {
  live name = hope_of(plan).name
  live label = if not plan.stands() {
    "{@name} (disturbed)"
  } else if has_come_good {
    "{@name} (come good)"
  } else {
    @name
  }

  <g
    class="lantern {plan.depth.name}"
    class.is-lit={plan.stands()}
    style.animation-delay="{-370 * Int(plan.neighbor)}ms"
    role="img"
    aria-label={@label}
    data-tip={@label}
  >
    <g class="shape">
      <circle cy="25" r="38" class="glow" fill="url(#glow)"/>
      <path d="M 0 0 v 9 M 0 42 v 8" class="tassel"/>
      if has_come_good {
        <path d={star} transform="translate(0 30)" class="silk star"/>
        <circle cy="30" r="9" class="flame"/>
      } else {
        <ellipse cy="25" rx="19" ry="15.5" class="silk"/>
        <ellipse cy="25" rx="11" ry="15.5" class="flame"/>
        <ellipse cy="25" rx="4" ry="15.5" class="flame"/>
        <path d="M -7 9.5 h 14 M -7 40.5 h 14" class="cap"/>
      }
    </g>
  </g>
}
