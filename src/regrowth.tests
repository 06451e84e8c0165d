import random
import system { FakeLog }
import ./bundles { NoValidPlan }
import ./model
import ./samples { district_of, fork, grid, line, random_district }

test "a scattered cooperative gets the villages that join it up" {
  expect mend_growth(district_of([1, 1, 1, 1], line, [0, 3], [[0, 2]]), [0, 1, 1, 1])
    == [0, 0, 0, 1]
}

test "a village keeps its officer if it can, even where another depot is nearer" {
  district = district_of([1; 6], line + [(3, 4), (4, 5), (5, 0)], [0, 3], [[0, 2]])
  expect mend_growth(district, [0, 1, 1, 1, 1, 1]) == [0, 0, 0, 1, 1, 1]
}

test "there's no plan if a cooperative has two depots" {
  expect mend_growth(district_of([1, 1, 1, 1], line, [0, 3], [[0, 3]]), [
    0, 0, 1, 1,
  ]) fails NoValidPlan { village: 0 }
}

test "two officers can't both use one crossroads, but one of them can take a detour" {
  crossroads = fork + [(1, 4)]
  blocked = district_of([1, 1, 1, 1, 1], crossroads, [0, 3], [[0, 2], [3, 4]])
  expect mend_growth(blocked, [0, 0, 0, 1, 0]) fails NoValidPlan { .. }

  detour = district_of([1; 7], crossroads + [(3, 5), (5, 6), (6, 4)], [0, 3], [[0, 2], [3, 4]])
  expect mend_growth(detour, [0, 1, 1, 1, 1, 1, 1]) == [0, 0, 0, 1, 1, 1, 1]
}

test "a refusal names a cooperative that's in the tangle" {
  // V5 and V7 are scattered too, but on a side road of their own.
  roads = fork + [(1, 4), (0, 5), (5, 6), (6, 7)]
  var cooperatives: List<List<Size>> = [[0, 2], [3, 4]]
  cooperatives.insert(each(0..3), [5, 7])
  district = district_of([1; 8], roads, [0, 3], cooperatives)
  expect mend_growth(district, List.filled(8, 0)) fails NoValidPlan { village: 0 | 3 }
}

test "it finds a plan exactly when there is one, and leaves a valid plan alone" (
  seed: u64,
  pick: u16,
) {
  district = random_district(seed, max_villages: 9)
  plans = model.all_plans(district)
  start = plans[Int(pick) % plans.size]
  if model.is_valid(district, start) {
    expect mend_growth(district, start) == start
  } else if plans.any(owners => model.is_valid(district, owners)) {
    expect model.is_valid(district, mend_growth(district, start))
  } else {
    expect mend_growth(district, start) fails NoValidPlan { .. }
  }
}

test "there's no plan if two officers' cooperatives would have to cross" {
  district = district_of([1; 25], grid(5), [0, 4], [[0, 24], [4, 20]])
  expect mend_growth(district, List.filled(25, 0)) fails NoValidPlan { .. }
}

test "a long search says where the trouble is, and still finishes" with Log = FakeLog.new() {
  set_time_limit(120s)
  district = district_of([1; 36], grid(6), [0, 5], [[0, 35], [5, 30]])
  expect mend_growth(district, List.filled(36, 0)) fails NoValidPlan { .. }
  expect Log.lines
    == ["this search may take very long: the cooperatives near V0 are hard to join up"]
}

test "it's right about tangles, which take many dead ends to settle" (seed: u64) {
  var rng = random.new(seed)
  var places: List<Size> = List.filled_by(12, village => village)
  rng.shuffle(edit places)
  roads = grid(4).filter(((_, to)) => to < 12)
  pairs = List.filled_by(4, pair => copy places[2 * pair..2 * pair + 2])
  district = district_of([1; 12], roads, [places[0], places[2]], pairs)
  start: List<Size> = List.filled(12, 0)
  if model.all_plans(district).any(owners => model.is_valid(district, owners)) {
    expect model.is_valid(district, mend_growth(district, start))
  } else {
    expect mend_growth(district, start) fails NoValidPlan { .. }
  }
}
