import ./model
import ./samples { district_of, line, random_district }

test "each broken rule is named" {
  district = district_of([1, 1, 1, 1], line, [0, 3], [[1, 2]])
  expect first_fault(district, [0, 0, 0, 1]) is none
  expect first_fault(district, [0, 0, 0]) == :incomplete
  expect first_fault(district, [0, 2, 2, 1]) == :incomplete
  expect first_fault(district, [0, 0, 0, 0]) == :lost_depot(1)
  expect first_fault(district, [0, 1, 0, 1]) == :cut_off(2)
  expect first_fault(district, [0, 0, 1, 1]) == :split(1, 2)
}

test "the check agrees with the model on every plan of a small district" (seed: u64) {
  district = random_district(seed, max_villages: 6)
  for owners in model.all_plans(district) {
    expect (first_fault(district, owners) is none) == model.is_valid(district, owners)
  }
}
