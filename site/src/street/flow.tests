test "in ten minutes, no scooter touches the walker, leaves the road or jumps" {
  for foresight in [50.0, 280.0] {
    for rider in 0..rider_count {
      var last = scooter_at(rider, 0.0, foresight)
      for tick in 1..18_000 {
        seconds = F64(tick) / 30.0
        scooter = scooter_at(rider, seconds, foresight)
        expect (scooter.x - crossing_x).abs() > 40.0 or (scooter.y - walker_y(seconds)).abs() > 24.0
        expect 556.0 < scooter.y < 720.0 and (scooter.y - last.y).abs() < 5.0
        last = scooter
      }
    }
  }
}

test "the walker's pace is the same on the way over and on the way back" {
  for start in [0.0, 3.0, 12.0, 15.0, 600.0] {
    expect ((walker_y(start + 1.0) - walker_y(start)).abs() - 13.0).abs() < 0.001
  }
}
