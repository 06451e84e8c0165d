import ./samples { district_of, fork }

test "a road makes neighbours of both its ends" {
  expect district_of([1, 1, 1, 1], fork, [0]).neighbours == [[1], [0, 2, 3], [1], [1]]
}

test "a village's group is its cooperative, or else itself" {
  district = district_of([1, 1, 1, 1], fork, [0], [[1, 3]])
  expect district.group(3) == [1, 3] and district.group(2) == [2]
}

test "a cooperative's anchor is its first village" {
  district = district_of([1, 1, 1, 1], fork, [0], [[2], [], [3, 1]])
  expect district.anchor(3) == 1 and district.anchor(0) == 0
  expect district.anchors() == [2, 1]
}
