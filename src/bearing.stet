// Compass directions in whole degrees, clockwise from true north.

pub type Bearing = Int where 0 <= it < 360

// A rotation by the shorter way round. Clockwise is positive.
pub type Turn = Int where -180 < it <= 180

pub type Separation = Int where 0 <= it <= 180

// Returns the nearest bearing to an angle of any finite size.
pub fn nearest(degrees: F64) -> Bearing {
  whole = degrees.floor_mod(360.0).round().to_int(0, 360) else panic("an angle is finite")
  whole % 360
}

pub fn rotated(from: Bearing, degrees: Turn) -> Bearing {
  claim (result - from - degrees) % 360 == 0

  (from + degrees).floor_mod(360)
}

pub fn turn(from: Bearing, to: Bearing) -> Turn {
  claim rotated(from, result) == to

  clockwise = (to - from).floor_mod(360)
  if clockwise > 180 { clockwise - 360 } else { clockwise }
}

pub fn separation(a: Bearing, b: Bearing) -> Separation {
  claim result == min((a - b).abs(), 360 - (a - b).abs())

  turn(a, b).abs()
}

// Turning two bearings together, even through north, doesn't change the angle between them.
pub proof fn north_is_not_special(a: Bearing, b: Bearing, degrees: Turn) {
  claim turn(rotated(a, degrees), rotated(b, degrees)) == turn(a, b)
}

test "bearings wrap through north" {
  expect separation(359, 1) == 2
  expect turn(350, 10) == 20
  expect turn(10, 350) == -20
  expect turn(270, 90) == 180
  expect rotated(5, -10) == 355
}

test "any angle has a nearest bearing" {
  expect nearest(359.6) == 0
  expect nearest(-0.4) == 0
  expect nearest(-90.0) == 270
  expect nearest(725.0) == 5
}
