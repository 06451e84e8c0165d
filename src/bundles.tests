import ./samples { district_of, fork }

fn fact(anchor: Size, village: Size, is_joined: Bool = true) -> Fact {
  Fact { link: Link { anchor, village }, is_joined }
}

test "a chain's links can face either way, but have to meet" {
  expect far_end(0, [fact(1, 0), fact(1, 2), fact(3, 2)]) == 3
  expect far_end(0, [fact(1, 0), fact(3, 2)]) is none
}

test "an area is closed in by the villages just outside it" {
  district = district_of([1, 1, 1, 1], fork, [0], [[0, 3]])
  expect closures_around(district, 0, [true, true, false, false])
    == [fact(0, 2, false), fact(0, 3, false)]
}
