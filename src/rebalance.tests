import ./model
import ./samples { district_of, fork, line, random_district }

test "a cluster moves where no single village could" {
  expect rebalance(district_of([50, 5, 5, 5], fork, [0, 3]), [0, 0, 0, 1]) == [0, 1, 1, 1]
}

test "a border village with no sacks doesn't hold back the one behind it" {
  expect rebalance(district_of([10, 10, 0, 0], line, [0, 3]), [0, 0, 0, 1]) == [0, 1, 1, 1]
}

test "nothing moves if the officers would only swap loads" {
  expect rebalance(district_of([5, 5, 5, 5], fork, [0, 3]), [0, 0, 0, 1]) == [0, 0, 0, 1]
}

test "from any valid plan, it ends with a valid one that no move improves" (seed: u64) {
  district = random_district(seed)
  for start in model.all_plans(district).filter(owners => model.is_valid(district, owners)) {
    owners = rebalance(district, start)
    expect model.is_valid(district, owners)
    expect model.gap(district, owners) <= model.gap(district, start)
    expect not model.has_useful_move(district, owners)
  }
}
