// The six houses. Each is drawn from its own bottom left corner, so everything in it has a negative
// y.
import ../rules/neighbors { Neighbor }
import ./layout

table Front | sign: Str | height: Int | wall: Literal | trim: Literal | has_tiles: Bool {
  lan       | "TEA"     | 208         | "#e9b949"     | "#3f7d63"     | true
  quang     | "CLOCKS"  | 244         | "#8fb8ad"     | "#35546b"     | false
  mai       | "NOODLES" | 216         | "#f0d9ae"     | "#bd4330"     | true
  duc       | "REPAIRS" | 228         | "#d98e6b"     | "#3c5a7a"     | false
  hanh      | "CLINIC"  | 250         | "#eceadb"     | "#3b8583"     | false
  bi        | "SCHOOL"  | 206         | "#e7a79a"     | "#7a4a6b"     | true
}

fn front_of(neighbor: Neighbor) -> Front { Front.all[Int(neighbor)] }

fn at_house(neighbor: Neighbor) -> Text {
  "translate({layout.house_left(neighbor)} {layout.ground})"
}

// The parts that go dark at night.
pub view Walls() {
  for neighbor in Neighbor.all {
    front = front_of(neighbor)
    <g transform={at_house(neighbor)}>
      <rect y={-front.height} width={layout.house_width} height={front.height} fill={front.wall}/>
      <rect x="141" y={-front.height} width="7" height={front.height} class="shade"/>
      <g transform="translate(0 {-front.height})">
        if front.has_tiles { <TiledRoof/> } else { <FlatRoof front={front}/> }
      </g>
      for x in [20, 82] {
        <rect x={x} y="-190" width="46" height="46" rx="1" fill={front.trim}/>
        <path d="M {x + 2} -184 h 42 m -42 7 h 42 m -42 7 h 42 m -42 7 h 42" class="slats"/>
      }
    </g>
  }
}

view TiledRoof() {
  <path d="M -7 -2 q 8 1 14 -26 h 134 q 6 27 14 26 v 7 h -162 z" fill="#a8492f"/>
  for x in 16..140 by 13 { <path d="M {x} -26 l {(x - 74) / 12} 28" class="slats"/> }
  <path d="M 1 -35 q 2 6 9 6 h 128 q 7 0 9 -6" class="line" stroke="#7c3222" stroke-width="4"/>
}

view FlatRoof(front: Front) {
  <rect x="98" y="-20" width="34" height="15" rx="7" fill="#b9c2c6"/>
  <path d="M 105 -5 v 5 m 20 -5 v 5 M 26 0 v -20 m -9 4 h 18 m -14 6 h 10" class="wire"/>
  <rect x="-3" y="-2" width="154" height="8" fill={front.trim}/>
  <circle cx="74" cy={(front.height - 186) / 2} r="9" class="shade"/>
}

// The parts that are lit at night.
pub view Shopfronts() {
  for neighbor in Neighbor.all {
    front = front_of(neighbor)
    <g transform={at_house(neighbor)}>
      for x in [32, 94] {
        <rect x={x} y="-188" width="22" height="42" class="window"/>
      }
      <Balcony/>
      <rect x="14" y="-96" width="120" height="96" class="room"/>
      <Wares neighbor={neighbor}/>
      <rect x="10" y="-128" width="128" height="24" rx="2" fill={front.trim}/>
      <text x="74" y="-111" class="sign">{front.sign}</text>
      <Awning color={front.trim}/>
    </g>
  }
}

view Balcony() {
  <path d="M 12 -158 h 124 M 12 -139 h 124" class="wire"/>
  for x in 14..136 by 10 { <path d="M {x} -158 v 19" class="wire" stroke-width="1"/> }
  <g class="foliage">
    <circle cx="19" cy="-161" r="8"/>
    <circle cx="27" cy="-155" r="6"/>
    <circle cx="128" cy="-158" r="7"/>
  </g>
  <g class="blossom">
    <circle cx="17" cy="-164" r="2.4"/>
    <circle cx="25" cy="-157" r="2.4"/>
    <circle cx="129" cy="-161" r="2.4"/>
  </g>
}

view Awning(color: Literal) {
  for stripe in 0..8 {
    <path
      d="M {10 + stripe * 16} -103 h 16 v 12 a 8 6 0 0 1 -16 0 z"
      fill={if stripe % 2 == 0 { color } else { "#f8efdc" }}
    />
  }
}

view Wares(neighbor: Neighbor) {
  match neighbor {
    :lan => {
      <path d="M 22 -58 h 46 M 22 -28 h 46 m -40 0 v 28 m 34 -28 v 28" class="wood"/>
      for x in [27, 41, 55] {
        <rect x={x} y="-74" width="10" height="14" rx="2" fill="#c9553d"/>
      }
      <circle cx="40" cy="-38" r="9" fill="#5b8fc7"/>
      <path
        d="M 48 -36 l 8 -8 M 32 -43 q -9 4 0 10"
        class="line"
        stroke="#5b8fc7"
        stroke-width="3"
      />
      <path d="M 104 0 l 3 -16 h 16 l 3 16 h -4 l -3 -9 h -8 l -3 9 z" fill="#d8402f"/>
    }
    :quang => {
      for (x, y, r) in [(34, -66, 12), (58, -72, 7), (32, -34, 9), (55, -46, 8), (116, -68, 10)]
          key (x, y) {
        <circle cx={x} cy={y} r={r} fill="#fbf3df" stroke="#b88a3b" stroke-width="2.5"/>
        <path d="M {x} {y - r + 3} V {y} l {r / 2} {r / 3}" class="wire"/>
      }
    }
    :mai => {
      <rect x="22" y="-18" width="40" height="18" fill="#8a5a3a"/>
      <rect x="25" y="-46" width="34" height="28" rx="4" fill="#c3cbd0"/>
      <path d="M 34 -52 q -5 -7 0 -13 t 0 -13 M 49 -52 q -5 -7 0 -13 t 0 -13" class="steam"/>
      <path d="M 102 -44 h 28" class="wood"/>
      <path d="M 105 -55 h 22 a 11 9 0 0 1 -22 0 m 0 -6 h 22 a 11 9 0 0 1 -22 0" fill="#fbf3df"/>
    }
    :duc => {
      for (x, y) in [(37, -64), (37, -14), (55, -14), (116, -62)] key (x, y) {
        <circle cx={x} cy={y} r="11" fill="#9aa3a8" stroke="#1f2128" stroke-width="6"/>
      }
      <rect x="106" y="-24" width="22" height="24" rx="2" fill="#d8402f"/>
    }
    :hanh => {
      <path d="M 36 -78 h 10 v 9 h 9 v 10 h -9 v 9 h -10 v -9 h -9 v -10 h 9 z" fill="#4db58a"/>
      <path d="M 22 -18 h 42 m -37 0 v 18 m 32 -18 v 18 M 102 -52 h 28" class="wood"/>
      for x in [104, 113, 122] {
        <rect x={x} y="-66" width="6" height="12" rx="2" fill="#fbf3df"/>
      }
    }
    :bi => {
      <circle cx="42" cy="-40" r="19" fill="#f0dcb0" stroke="#c23b2b" stroke-width="6"/>
      <path d="M 32 -22 l -6 22 m 26 -22 l 6 22" class="wood"/>
      <rect x="92" y="-76" width="36" height="26" fill="#2f5547" stroke="#b88a3b" stroke-width="2"/>
      <path d="M 98 -67 h 14 m -14 8 h 22" class="line" stroke="#fbf3df" stroke-width="1.5"/>
    }
  }
}
