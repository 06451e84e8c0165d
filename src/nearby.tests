import ./samples { district_of, grid }

// A square of 400 villages of one sack each, whose depot is the corner V0.
fn survey_without(gone: [Size], floor: Int?) -> Condition {
  remainder = List.filled_by(400, village => not gone.has(village))
  survey_remainder(district_of([1; 400], grid(20), [0]), [true; 400], gone, remainder, 0, floor)
}

test "nothing is cut off if there's a way round" {
  expect survey_without([each(1, 19, 210)], floor: each(none, some(0))) is :connected
}

test "a far corner is cut off with its neighbours" {
  expect survey_without([379, 398], floor: each(none, some(0))) == :broken([399])
}

test "if the depot is shut in, the rest is only listed if that leaves more than the floor" {
  expect survey_without([1, 20], floor: each(none, some(0))) is :broken(villages)
    and villages.size == 397
  expect survey_without([1, 20], floor: 1) is :too_light
}
