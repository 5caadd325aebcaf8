// The scooters, and you among them.
import ./flow { Scooter }

const paints: List<Literal> = ["#d8402f", "#5fb3b3", "#f2c14e", "#f4ecd9", "#4d6fb8", "#e58aa6"]
const coats: List<Literal> = ["#39466b", "#f0e3c4", "#6a9a5b", "#b5523f", "#e9a23b"]

// `trust`, from 0 to 1, is how well the lane knows you. Strangers swerve late and sound their
// horns.
pub view Traffic(trust: F64, is_moving: Bool, has_walker: Bool) {
  var seconds = 0.0
  live foresight = 50.0 + 230.0 * trust
  live walker_y = flow.walker_y(@seconds)
  live scooters = List
    .filled_by(flow.rider_count, rider => flow.scooter_at(rider, @seconds, @foresight))
    .sorted_by(scooter => scooter.y.to_int_clamped(0, 1000))

  task ride {
    run while is_moving

    var last_frame = await Window.next_frame()
    loop {
      now = await Window.next_frame()

      // A hidden tab gets no frames, so a long gap counts as a short one.
      @seconds += min(now - last_frame, 50.0) / 1000.0
      last_frame = now
    }
  }

  <g class="traffic" aria-hidden="true">
    for scooter in @scooters {
      closeness = 1.0 - (scooter.x - flow.crossing_x).abs() / 420.0
      if scooter.swerve != 0.0 and closeness > 0.0 {
        <path class="track" d={scooter.track(@foresight)} opacity={closeness}/>
      }
    }
    for scooter in @scooters {
      if scooter.y < @walker_y { <Rider scooter={scooter} is_startled={trust < 0.2}/> }
    }
    <g transform="translate({flow.crossing_x} {@walker_y})">
      if has_walker {
        <Walker seconds={@seconds}/>
      } else {
        <ellipse class="absence" rx="20" ry="6"/>
      }
    </g>
    for scooter in @scooters {
      if scooter.y >= @walker_y { <Rider scooter={scooter} is_startled={trust < 0.2}/> }
    }
  </g>
}

view Walker(seconds: F64) {
  live stride = (seconds * 4.0).sin() * 2.5

  <g class="walker">
    <ellipse rx="20" ry="6" class="halo"/>
    <path
      d="M -5 -24 V {@stride - 4.0} M 5 -24 V {-4.0 - @stride}"
      class="line"
      stroke="#2c2a35"
      stroke-width="7"
    />
    <path d="M -15 -17 l 3 -27 q 1 -9 12 -9 t 12 9 l 3 27 z" fill="#fffaf0"/>
    <path d="M -15 -28 h 5 M 10 -28 h 5" class="line" stroke="#e2ac82" stroke-width="4"/>
    <circle cy="-60" r="10" class="skin"/>
    <path d="M -25 -60 L 0 -82 L 25 -60 q -25 7 -50 0" fill="#f3d58a" stroke="#b98f45"/>
    <text y="-88" class="tag">"you"</text>
  </g>
}

view Rider(scooter: Scooter, is_startled: Bool) {
  live distance = (scooter.x - flow.crossing_x).abs()

  <g class="scooter" transform="translate({scooter.x} {scooter.y})">
    <g transform="scale({scooter.heading * 0.92} 0.92)"><Machine rider={scooter.rider}/></g>
    if is_startled and scooter.swerve.abs() > 14.0 and @distance < 80.0 {
      <text y="-70" class="tag horn">"beep!"</text>
    }
  </g>
}

// A scooter and whoever is on it, facing right.
view Machine(rider: Int) {
  live paint = paints[rider % paints.size]
  live coat = coats[rider % coats.size]

  <path d="M 22 -34 l 78 8 v 26 z" class="headlight"/>
  <ellipse rx="32" ry="3.5" class="shade"/>
  <Cargo rider={rider}/>
  for x in [-19, 21] {
    <circle cx={x} cy="-8" r="6" fill="#cfd2d4" stroke="#23222a" stroke-width="4.5"/>
  }
  <path
    d="M -31 -11 q 0 -15 16 -15 h 11 v 12 h 14 l 5 -20 h 6 l 1 16 q 8 1 8 7 h -14 l -2 3 h -24 z"
    fill={@paint}
  />
  <path d="M -24 -27 h 20 M 18 -34 l -3 -5 h -4" class="line" stroke="#2a2428" stroke-width="4"/>
  <path d="M -9 -30 l 13 2 l 2 13" class="line" stroke="#2f3342" stroke-width="6.5"/>
  <path d="M -9 -33 l 3 -13" class="line" stroke={@coat} stroke-width="13"/>
  <path d="M -4 -47 l 15 8" class="line" stroke={@coat} stroke-width="5"/>
  <circle cx="-3" cy="-58" r="7.5" class="skin"/>
  <path d="M -11.5 -58 a 8.5 9.5 0 0 1 17 -1 h 3 v 1.5 z" fill={paints[(rider + 2) % paints.size]}/>
}

view Cargo(rider: Int) {
  match rider % 5 {
    0 => {
      <rect x="-40" y="-46" width="23" height="19" fill="#c79a5b"/>
      <rect x="-37" y="-61" width="18" height="15" fill="#dab578"/>
    }
    2 => {
      <circle cx="-29" cy="-55" r="15" fill="#4f8f4a"/>
      for (x, y) in [(-36, -58), (-27, -63), (-24, -51), (-33, -48)] key x {
        <circle cx={x} cy={y} r="2.6" fill="#f59a2e"/>
      }
      <path d="M -37 -41 h 16 l -2 14 h -12 z" fill="#a8492f"/>
    }
    3 => {
      <path d="M -22 -32 l 2 -9" class="line" stroke="#e58aa6" stroke-width="11"/>
      <circle cx="-19" cy="-51" r="6" class="skin"/>
      <path d="M -26 -51 a 7 8 0 0 1 14 -1 z" fill="#f2c14e"/>
    }
    else => {}
  }
}
