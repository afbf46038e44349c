import ./fixtures { straight }

test "the radius is rounded down to whole pixels" {
  expect straight(1.0, 0.1, 0.3).reach == 3
  expect straight(1.0, 0.1, 0.39).reach == 3
  expect straight(1.0, 0.1, 0.01).row_size() == 1
}

test "so is a distance along the path, which can be longer than any radius" {
  plan = straight(1000.0, 0.1, 0.1)
  expect [0.0, 0.09, 0.3, 0.39, 1000.09].map(mm => plan.columns_within(mm)) == [0, 0, 3, 3, 10000]
  expect plan.columns_within(each(1000.1, F64.max_value())) is none
}

test "sections are at the nearest stations, and don't drift" {
  plan = straight(3.0, 0.3, 1.0)
  expect plan.section_stations(1.0) == [0, 3, 7, 10]
  expect plan.section_stations(1e300) == [0]
  expect plan.section_stations(1e-300) == [0, 1, 2, 3, 4, 5, 6, 7, 8, 9, 10]
}

expect straight(230.0, 1.0, 1.0).usual_interval() == 20.0

test "pictures that are too large are refused" {
  expect straight(1.0, 1.0, 8191.0).row_size() == 16383
  expect straight(1.0, 1.0, 8192.0) fails Problem.too_large
  expect straight(20000.0, 1.0, 8000.0) fails Problem.too_large
}
