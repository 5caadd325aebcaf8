// The neighbors, each drawn standing with their feet at the origin.
import ../rules/neighbors { Neighbor }

table Look | shirt: Literal | trousers: Literal | hair: Literal | scale: F64 {
  lan      | "#8a5aa0"      | "#2c2a35"         | "#d9d6d2"     | 0.95
  quang    | "#b08a54"      | "#4a4f5c"         | "#eeeeea"     | 1.0
  mai      | "#d9573f"      | "#33415c"         | "#221c1e"     | 1.0
  duc      | "#3f78b0"      | "#3f78b0"         | "#221c1e"     | 1.08
  hanh     | "#fbfaf4"      | "#3b8583"         | "#35292a"     | 1.03
  bi       | "#fbfaf4"      | "#2f4d8a"         | "#221c1e"     | 0.76
}

pub view Person(neighbor: Neighbor) {
  live look = Look.all[Int(neighbor)]

  <g transform="scale({@look.scale})" data-person={@look.name}>
    <ellipse rx="15" ry="3.5" class="shade"/>
    <path d="M -5 -26 v 23 M 5 -26 v 23" class="line" stroke={@look.trousers} stroke-width="7"/>
    <path d="M -14 -27 v -2 M 14 -27 v -2" class="line" stroke="#e2ac82" stroke-width="5"/>
    <path d="M -9 -48 l -5 17 M 9 -48 l 5 17" class="line" stroke={@look.shirt} stroke-width="6"/>
    <path d="M -12 -22 l 1 -22 q 0 -9 11 -9 t 11 9 l 1 22 z" fill={@look.shirt}/>
    <circle cy="-62" r="11" class="skin"/>
    <path d="M -11.5 -61 a 11.5 13 0 0 1 23 0 q -5 -3 -8 -8 q -6 6 -15 8" fill={@look.hair}/>
    <path d="M -4 -61 v 0.5 M 4 -61 v 0.5" class="line" stroke="#2a2024" stroke-width="2.2"/>
    <path d="M -2.5 -56 q 2.5 1.8 5 0" class="line smile" stroke="#9a5540" stroke-width="1.2"/>
    <Trademark neighbor={neighbor}/>
  </g>
}

// The one or two things that each neighbor is known by.
view Trademark(neighbor: Neighbor) {
  match neighbor {
    :lan => {
      <circle cy="-76" r="5.5" fill="#d9d6d2"/>
      <path d="M -6 -51 q 6 8 12 0" class="line" stroke="#7fd0a8" stroke-width="2"/>
    }
    :quang => {
      <circle cx="-4.4" cy="-61" r="3.8" class="wire" stroke-width="1"/>
      <circle cx="4.4" cy="-61" r="3.8" class="wire" stroke-width="1"/>
      <path d="M -4 -53 h 8 l -4 11 z" fill="#eeeeea"/>
    }
    :mai => {
      <path d="M -6 -46 h 12 l 3 26 h -18 z" fill="#fbf3df"/>
      <path d="M -10 -68 q 10 -7 20 0" class="line" stroke="#f2c14e" stroke-width="3.5"/>
      <path d="M 11 -64 q 6 6 2 15" class="line" stroke="#221c1e" stroke-width="4"/>
    }
    :duc => {
      <path d="M -11.5 -66 a 11.5 10 0 0 1 23 0 h 7 v 2 h -30 z" fill="#e08a2e"/>
      <path d="M -5 -42 h 10 v 8 h -10 z" fill="#2c5a88"/>
    }
    :hanh => {
      <path d="M -11 -64 v 9 M 11 -64 v 9" class="line" stroke="#35292a" stroke-width="4"/>
      <path d="M -6 -51 q 0 13 6 13 t 6 -13 M 0 -38 v 6" class="wire"/>
    }
    :bi => {
      <path d="M -12 -65 l -5 7 M 12 -65 l 5 7" class="line" stroke="#221c1e" stroke-width="5"/>
      <path d="M -7 -52 h 14 l -5 6 l 3 10 l -5 -6 l -5 6 l 3 -10 z" fill="#d8402f"/>
    }
  }
}

// A neighbor's head and shoulders, to go beside their name.
pub view Portrait(neighbor: Neighbor) {
  live middle = -59.0 * Look.all[Int(neighbor)].scale

  <svg class="portrait" viewBox="-22 {@middle - 22.0} 44 44" aria-hidden="true">
    <Person neighbor={neighbor}/>
  </svg>
}
