// Estimates how long it takes to drive between two points.
import json { Json }

const earth_radius_km = 6371.0

pub type Latitude = F64 where -90.0 <= it <= 90.0, "must be -90 to 90"
pub type Longitude = F64 where -180.0 <= it <= 180.0, "must be -180 to 180"
pub data Point { lat: Latitude, lon: Longitude }
pub Point is Json

// In km an hour, measured along the straight line and not along the road.
pub type Speed = Int where it >= 1

// By the haversine formula.
fn distance_km(from: Point, to: Point) -> F64 {
  north = ((to.lat - from.lat).to_radians() / 2.0).sin()
  east = ((to.lon - from.lon).to_radians() / 2.0).sin()
  haversine = north * north + from.lat.to_radians().cos() * to.lat.to_radians().cos() * east * east

  // Rounding can take it just above 1 for points on opposite sides of the earth.
  2.0 * earth_radius_km * min(haversine, 1.0).sqrt().asin()
}

// Rounds up, so that a detour is never quicker than the direct drive.
pub fn drive_minutes(from: Point, to: Point, speed: Speed) -> u32 {
  minutes = (distance_km(from, to) * 60.0 / F64(speed)).ceil()
  u32(minutes.to_int() else panic("every distance on earth is finite"))
}
