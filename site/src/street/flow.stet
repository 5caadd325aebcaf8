// How scooters flow around someone who never changes pace. Nobody brakes and nobody reacts. Each
// rider works out where the walker will be when they meet, and bends their whole path to miss that
// spot. So the traffic is a plain function of the time.

pub const crossing_x = 480.0
pub const rider_count = 13

const near_curb = 712.0
const far_curb = 562.0
const walking_pace = 13.0

// A lap begins and ends out of sight, and is halfway through at the crossing.
const half_lap = 560.0

// A rider passes the walker by at least `berth`, and holds that line for `straight` on each side.
const berth = 32.0
pub const straight = 40.0

// The walker crosses, turns round, and crosses back.
pub fn walker_y(seconds: F64) -> F64 {
  road = near_curb - far_curb
  far_curb + (remainder(seconds * walking_pace + 30.0, 2.0 * road) - road).abs()
}

// `heading` is 1 for rightward and -1 for leftward. `swerve` is how far from its lane the scooter
// will be at the crossing.
pub data Scooter { key rider: Int, x: F64, y: F64, heading: F64, lane: F64, swerve: F64 }

// `foresight` is how far ahead of the crossing the riders begin to bend.
pub fn scooter_at(rider: Int, seconds: F64, foresight: F64) -> Scooter {
  lane = 594.0 + 92.0 * F64(rider) / F64(rider_count - 1)
  heading = if rider < rider_count / 2 { -1.0 } else { 1.0 }
  speed = 74.0 + F64(rider * 29 % 56)
  past_crossing = remainder(F64(rider) * 431.0 + seconds * speed, 2.0 * half_lap) - half_lap

  swerve = swerve_around(walker_y(seconds - past_crossing / speed), lane)
  nearness = (1.0 - (past_crossing.abs() - straight) / foresight).clamp(0.0, 1.0)
  y = lane + swerve * nearness * nearness * (3.0 - 2.0 * nearness)
  Scooter { rider, x: crossing_x + heading * past_crossing, y, heading, lane, swerve }
}

fn swerve_around(walker: F64, lane: F64) -> F64 {
  if lane < walker { min(0.0, walker - berth - lane) } else { max(0.0, walker + berth - lane) }
}

fn remainder(amount: F64, period: F64) -> F64 { amount - period * (amount / period).floor() }

// The line that a scooter follows. Controls at the thirds make each curve the same as
// `scooter_at`'s.
pub fn Scooter.track(self, foresight: F64) -> Text {
  third = foresight / 3.0
  "M {crossing_x - straight - foresight} {@lane} c {third} 0 {2.0 * third} {@swerve} {foresight} {@swerve}"
    + " h {2.0 * straight} c {third} 0 {2.0 * third} {-@swerve} {foresight} {-@swerve}"
}
