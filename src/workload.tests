import ./samples { district_of, line }

test "the gap is the heaviest load less the lightest" {
  district = district_of([5, 20, 0, 7], line, [0, 2, 3])
  expect loads(district, [0, 0, 1, 2]) == [25, 0, 7]
  expect gap(district, [0, 0, 1, 2]) == 25
}

expect gap(district_of([5, 20, 0, 7], line, [0]), [0, 0, 0, 0]) == 0
