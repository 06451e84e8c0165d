import ./bundles { NoValidPlan }
import ./model
import ./samples { district_of, fork, line, random_current, random_district }

// 0 - 1 - 2 - 3 - 4 - 5
const long_line: List<(Size, Size)> = line + [(3, 4), (4, 5)]

test "a new officer gets their depot and what lies behind it, and no more" {
  district = district_of([1; 6], long_line, [0, 4])
  expect repair_current(district, [0, 0, 0, 0, 0, 0]) == [0, 0, 0, 0, 1, 1]
}

test "villages that are cut off, or have no officer, join a neighbour" {
  district = district_of([1; 6], long_line, [0, 5])
  expect repair_current(district, [none, 1, 0, 1, none, 1]) == [0, 0, 0, 1, 1, 1]
}

test "a village with no officer goes to the one whose villages lie behind it" {
  district = district_of([1, 1, 1, 1], fork, [0, 3])
  officer: Size = each(0, 1)
  expect repair_current(district, [0, none, officer, 1]) == [0, officer, officer, 1]
}

test "any current plan is repaired, exactly when the district has a valid plan" (seed: u64) {
  district = random_district(seed, max_villages: 9)
  current = random_current(seed, district)
  if model.all_plans(district).any(owners => model.is_valid(district, owners)) {
    expect model.is_valid(district, repair_current(district, current))
  } else {
    expect repair_current(district, current) fails NoValidPlan { .. }
  }
}
