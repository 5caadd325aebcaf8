// The sky, the road and the weather. Their colors change with the hour, in street.css.
import ./layout { boat_x, ground, height, curb, width }

pub view Sky() {
  <linearGradient id="sky" x2="0" y2="1">
    <stop offset="0" class="sky-high"/>
    <stop offset="0.62" class="sky-low"/>
  </linearGradient>
  <rect width={width} height={ground} fill="url(#sky)"/>
  <g class="stars">
    for star in 0..46 {
      <circle cx={star * 211 % width} cy={star * star * 37 % 270} r={0.7 + F64(star % 3) * 0.35}/>
    }
  </g>
  <circle class="sun" r="34"/>
  <g class="clouds">
    <path d="M 70 176 a 20 20 0 0 1 30 -18 a 28 28 0 0 1 52 -2 a 20 20 0 0 1 36 20 z"/>
    <path d="M 690 104 a 18 18 0 0 1 28 -16 a 30 30 0 0 1 56 -2 a 20 20 0 0 1 34 18 z"/>
  </g>
  <path
    class="skyline"
    d="M 0 520 V 286 h 44 v -24 h 50 v 14 h 60 v -34 h 40 v 50 h 150 v -36 h 34 v -14 h 36 v 26 h 40 v -22 h 46 v 30 h 310 v -30 h -12 l 16 -12 v -10 h -9 l 23 -20 l 23 20 h -9 v 10 l 16 12 h -12 v 22 h 60 v -14 h 54 V 520 z"
  />
  <g class="foliage">
    for (x, y, r) in [(4, 330, 52), (22, 400, 44), (0, 470, 50), (956, 320, 56), (950, 430, 60)]
        key (x, y) {
      <circle cx={x} cy={y} r={r}/>
    }
  </g>
}

pub view Road() {
  <rect y={ground} width={width} height={curb - ground} fill="#cdbb9c"/>
  for x in 0..width by 48 {
    <path d="M {x} {ground} l {(x - 480) / 40} 28" class="slats"/>
  }
  <rect y={curb} width={width} height={height - curb} fill="#7c7775"/>
  <rect y={curb - 4} width={width} height="7" fill="#a8977c"/>
  for stripe in 0..7 {
    <rect
      x={444 - stripe * 2}
      y={curb + 12 + stripe * 23}
      width={72 + stripe * 4}
      height="11"
      class="zebra"
    />
  }
}

// Dims whatever has been drawn so far, and brings out the moon.
pub view Dusk() {
  <rect width={width} height={height} class="dusk"/>
  <path class="stars" d="M 626 222 a 19 19 0 1 0 17 27 a 17 17 0 0 1 -17 -27"/>
}

pub view Market() {
  <g class="market">
    for stall in 0..5 {
      <g transform="translate({184 + stall * 148} {curb - 10})" class="stall-{stall % 3}">
        <path d="M 0 0 v -70" class="wood"/>
        <path d="M -32 -60 q 32 -34 64 0 z" class="produce"/>
        for x in [-14, -5, 5, 14] {
          <circle cx={x} cy={x.abs() / 3 - 17} r="6" class="produce"/>
        }
        <path d="M -22 -13 h 44 l -6 14 h -32 z" fill="#b98645"/>
      </g>
    }
  </g>
}

// The boat is drawn over the neighbors' legs, which puts them in it.
pub view Flood() {
  <g class="flood" aria-hidden="true">
    <Wave level={ground + 8}/>
    <path
      d="M {boat_x - 138} 508 q 138 26 276 0 q -14 44 -60 46 h -156 q -46 -2 -60 -46"
      fill="#7a4a2c"
    />
    for level in [548, 600, 660] { <Wave level={level}/> }
  </g>
}

view Wave(level: Int) {
  <path
    class="wave"
    style.animation-duration="{9000 - level * 8}ms"
    d="M -120 {level} q 30 -10 60 0 {"t 60 0 ".repeat(19)} V {height} H -120 z"
  />
}

pub view Rain() {
  <pattern id="raindrops" width="90" height="120" patternUnits="userSpaceOnUse">
    <path d="M 12 4 v 20 M 44 40 v 24 M 74 14 v 18 M 26 84 v 22 M 66 92 v 20" class="raindrop"/>
  </pattern>
  <g transform="skewX(-9)" class="rain">
    <rect y="-120" width={width + 130} height={height + 120} fill="url(#raindrops)"/>
  </g>
}
