import vectors { vec3 }

fn straight(length: F64, pitch: F64, radius: F64) -> Plan {
  Plan.new(track.trace([Vec3.zero(), vec3(0.0, 0.0, length)], pitch, 0.0), pitch, radius)
}

test "the radius is rounded down to whole pixels" {
  expect straight(1.0, 0.1, 0.3).reach == 3
  expect straight(1.0, 0.1, 0.39).reach == 3
  expect straight(1.0, 0.1, 0.01).row_size() == 1
}

test "sections are at the nearest stations, and don't drift" {
  plan = straight(3.0, 0.3, 1.0)
  expect plan.section_stations(1.0) == [0, 3, 7, 10]
  expect plan.section_stations(1e300) == [0]
  expect plan.section_stations(1e-300) == [0, 1, 2, 3, 4, 5, 6, 7, 8, 9, 10]
}

expect straight(230.0, 1.0, 1.0).usual_interval() == 20.0

test "pictures that are too large are refused" {
  expect straight(1.0, 1.0, 8191.0).row_size() == 16383
  expect straight(1.0, 1.0, 8192.0) fails Problem.too_large
  expect straight(20000.0, 1.0, 8000.0) fails Problem.too_large
}
