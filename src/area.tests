import ./samples { district_of, line }

test "a route can't pass through a village outside the area" {
  district = district_of([1, 1, 1, 1], line, [0])
  expect cut_off(district, [true, false, true, true], 0) == [2, 3]
  expect cut_off(district, [true, false, true, true], 3) == [0]
  expect cut_off(district, [true, false, true, true], 1) == [0, 2, 3]
}

test "a route can go the long way round" {
  ring = district_of([1, 1, 1, 1], line + [(3, 0)], [0])
  expect cut_off(ring, [true, false, true, true], 0).is_empty()
}
