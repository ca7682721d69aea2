fn at(latitude: Latitude, longitude: Longitude) -> Position { Position { latitude, longitude } }

test "Paris is 344 km from London, on a bearing of 148°" {
  paris = offset(at(51.5074, -0.1278), at(48.8566, 2.3522))
  expect paris.bearing() == 148
  expect paris.distance().is_near(343_560.0, 100.0)
}

test "a degree of longitude is half as long at 60° north" {
  corner = offset(at(60.0, 10.0), at(60.001, 9.998))
  expect corner.bearing() == 315
  expect corner.north.is_near(111.2, 0.1)
}

test "the date line is no obstacle" {
  across = offset(at(0.0, 179.999), at(0.0, -179.999))
  expect across.bearing() == 90
  expect across.distance().is_near(222.4, 0.1)
}

test "any two positions are at most half the world apart" (from: Position, to: Position) {
  expect offset(from, to).distance() <= 20_015_100.0
  expect offset(from, from).distance() < 0.001
}
