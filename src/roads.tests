const london = Point { lat: 51.5074, lon: -0.1278 }
const paris = Point { lat: 48.8566, lon: 2.3522 }

// They're 343.6 km apart.
expect drive_minutes(london, paris, 60) == 344
expect drive_minutes(paris, london, 120) == 172
expect drive_minutes(paris, paris, 1) == 0

// A degree on the equator is 111.2 km, even across the date line.
expect drive_minutes(Point { lat: 0.0, lon: 179.5 }, Point { lat: 0.0, lon: -179.5 }, 60) == 112

test "opposite sides of the earth are half way around it" {
  lat = F64(each(0..=90))
  expect drive_minutes(Point { lat, lon: 0.0 }, Point { lat: -lat, lon: 180.0 }, 60) == 20_016
}

// The old planner relies on this. Without it, it could go on reversing a run of stops forever.
test "a drive is as long as the drive back" (a: Point, b: Point, speed: Speed) {
  expect drive_minutes(a, b, speed) == drive_minutes(b, a, speed)
}

fn on_unit_sphere(point: Point) -> [F64; 3] {
  (lat, lon) = (point.lat.to_radians(), point.lon.to_radians())
  [lat.cos() * lon.cos(), lat.cos() * lon.sin(), lat.sin()]
}

test "a drive agrees with the chord between its ends" (a: Point, b: Point, speed: Speed) {
  (from, to) = (on_unit_sphere(a), on_unit_sphere(b))
  chord = (from[0] - to[0]).hypot(from[1] - to[1]).hypot(from[2] - to[2])
  km = 2.0 * 6371.0 * min(chord / 2.0, 1.0).asin()

  // Both formulas can be out by a fraction of a meter, on opposite sides of the earth.
  minutes = F64(drive_minutes(a, b, speed))
  expect ((km - 0.001) * 60.0 / F64(speed)).ceil() <= minutes
  expect minutes <= ((km + 0.001) * 60.0 / F64(speed)).ceil()
}
