test "the pressure is the standard atmosphere's" {
  expect pascals_at(40).is_near(287.0, 0.01)
  expect pascals_at(70).is_near(5.22, 0.01)
  expect pascals_at(90).is_near(0.184, 0.001)

  // The published figure for 55 km is 42.5 pascals.
  expect pascals_at(55).is_near(42.5, 1.0)
}

expect [60, 70, 90].map(km => pressure_text(km)) == ["22 Pa", "5.2 Pa", "0.18 Pa"]

test "every kilometer thins the gas" (altitude: Altitude) {
  higher = Altitude.of(altitude + 1) else return
  expect pascals_at(higher) < pascals_at(altitude)
  expect 0.0 <= thinness_at(altitude) < thinness_at(higher) <= 1.0
}

test "warm gas rises everywhere, whatever the eddies do" (
  x: i8,
  y: i8,
  time: u16,
  altitude: Altitude,
) {
  at = point(F64(x) / 200.0, F64(y) / 200.0, 0.0)
  expect flow(at, 12, thinness_at(altitude), F64(time)).y > 0.0
}
