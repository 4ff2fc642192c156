fn leads_to(shot: Shot, east: F64, north: F64, up: F64) -> Bool {
  (shot.offset() - vec3(east, north, up)).length() < 0.001
}

test "bearings run clockwise from north, and slopes up from level" {
  expect leads_to(Shot { tape: 10.0, compass: 0.0, slope: 0.0 }, 0.0, 10.0, 0.0)
  expect leads_to(Shot { tape: 10.0, compass: 90.0, slope: 30.0 }, 8.660, 0.0, 5.0)
  expect leads_to(Shot { tape: 10.0, compass: 210.0, slope: -60.0 }, -2.5, -4.330, -8.660)
}

test "a vertical shot ignores its bearing" {
  shot = Shot { tape: 7.0, compass: each(none, 45.0), slope: -90.0 }
  expect shot.offset() == vec3(0.0, 0.0, -7.0)
}

test "an easterly declination turns the bearing clockwise" {
  expect leads_to(Shot { tape: 10.0, compass: 80.0, slope: 0.0, declination: 10.0 }, 10.0, 0.0, 0.0)
}

test "a 10 m shot is expected to be about 20 cm out" {
  expect Shot { tape: 10.0, compass: 0.0, slope: 0.0 }.variance().sqrt().is_near(0.2012, 0.0001)
}
