// Positions on the Earth, and where one lies as seen from another.
import ./bearing { Bearing }

const earth_radius_meters = 6_371_000.0

pub type Latitude = F64 where -90.0 <= it <= 90.0, "must be from -90 to 90"
pub type Longitude = F64 where -180.0 <= it <= 180.0, "must be from -180 to 180"
pub data Position { latitude: Latitude, longitude: Longitude }

// Meters on a flat map that keeps distances and bearings from its center true.
pub data Offset { east: F64, north: F64 }

pub fn Offset.distance(self) -> F64 { @east.hypot(@north) }

pub fn Offset.bearing(self) -> Bearing { bearing.nearest(@east.atan2(@north).to_degrees()) }

// Follows the great circle, so it also works across the date line and near a pole.
pub fn offset(from: Position, to: Position) -> Offset {
  start = from.latitude.to_radians()
  end = to.latitude.to_radians()
  across = (to.longitude - from.longitude).to_radians()

  east = end.cos() * across.sin()
  north = start.cos() * end.sin() - start.sin() * end.cos() * across.cos()
  up = start.sin() * end.sin() + start.cos() * end.cos() * across.cos()

  distance = earth_radius_meters * east.hypot(north).atan2(up)
  heading = east.atan2(north)
  Offset { east: distance * heading.sin(), north: distance * heading.cos() }
}
