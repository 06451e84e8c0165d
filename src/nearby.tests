import ./samples { district_of, grid }

// A square of 400 villages of one sack each, whose depot is the corner V0.
fn stranded_without(gone: [Size], floor: Int = 0) -> List<Size>? {
  remainder = List.filled_by(400, village => not gone.has(village))
  stranded(district_of([1; 400], grid(20), [0]), [true; 400], gone, remainder, 0, floor)
}

test "nothing is cut off if there's a way round" {
  expect stranded_without([each(1, 19, 210)]) == some([])
}

test "a far corner is cut off with its neighbours" {
  expect stranded_without([379, 398]) == some([399])
}

test "if the depot is shut in, the rest is only listed if that leaves more than the floor" {
  expect stranded_without([1, 20], floor: 0)?.size == 397
  expect stranded_without([1, 20], floor: 1) is none
}
