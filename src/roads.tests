const london = Point { lat: 51.5074, lon: -0.1278 }
const paris = Point { lat: 48.8566, lon: 2.3522 }

// They're 343.6 km apart.
expect drive_minutes(london, paris, 60) == 344
expect drive_minutes(paris, london, 120) == 172
expect drive_minutes(paris, paris, 1) == 0

// A degree on the equator is 111.2 km, even across the date line.
expect drive_minutes(Point { lat: 0.0, lon: 179.5 }, Point { lat: 0.0, lon: -179.5 }, 60) == 112

test "opposite sides of the earth are half way around it" {
  lat = F64(each(0..=90))
  expect drive_minutes(Point { lat, lon: 0.0 }, Point { lat: -lat, lon: 180.0 }, 60) == 20_016
}
