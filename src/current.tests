import random
import system { FakeLog }
import ./bundles { NoValidPlan }
import ./model
import ./partial { as_partial }
import ./samples {
  district_of, fork, grid, line, open_to_all, planted_district, random_current, random_district,
  random_held, slipped_district,
}

// 0 - 1 - 2 - 3 - 4 - 5
const long_line: List<(Size, Size)> = line + [(3, 4), (4, 5)]

test "a new officer gets their depot and what lies behind it, and no more" {
  district = district_of([1; 6], long_line, [0, 4])
  expect repair_current(district, [0, 0, 0, 0, 0, 0]) == [0, 0, 0, 0, 1, 1]
}

test "villages that are cut off, or have no officer, join a neighbour" {
  district = district_of([1; 6], long_line, [0, 5])
  expect repair_current(district, [none, 1, 0, 1, none, 1]) == [0, 0, 0, 1, 1, 1]
}

test "a village with no officer goes to the one whose villages lie behind it" {
  district = district_of([1, 1, 1, 1], fork, [0, 3])
  officer: Size = each(0, 1)
  expect repair_current(district, [0, none, officer, 1]) == [0, officer, officer, 1]
}

test "any current plan is repaired, exactly when the district has a valid plan" (seed: u64) {
  district = random_district(seed, max_villages: 9)
  current = random_current(seed, district)
  if model.all_plans(district).any(owners => model.is_valid(district, owners)) {
    expect model.is_valid(district, repair_current(district, current))
  } else {
    expect repair_current(district, current) fails NoValidPlan { .. }
  }
}

test "a split cooperative goes to the officer with most of it, or else the first listed" {
  expect repair_current(district_of([1; 6], long_line, [0, 5], [[1, 2, 3]]), [0, 0, 1, 1, 1, 1])
    == [0, 1, 1, 1, 1, 1]
  expect repair_current(district_of([1; 6], long_line, [5, 0], [[2, 3]]), [1, 1, 1, 0, 0, 0])
    == [1, 1, 0, 0, 0, 0]
}

test "a cooperative goes with its depot, whoever has most of it" {
  district = district_of([1; 6], long_line, [0, 5], [[0, 1, 2]])
  expect repair_current(district, [0, 1, 1, 1, 1, 1]) == [0, 0, 0, 1, 1, 1]
}

test "a cooperative goes to another officer if the one with most of it can't reach the rest" {
  district = district_of([1; 6], long_line, [0, 4], [[2, 3, 5]])
  expect repair_current(district, [0, 0, 0, 0, 1, 1]) == [0, 0, 1, 1, 1, 1]
}

test "a cooperative takes the villages that join it up, and those that it cuts off" {
  district = district_of([1; 7], long_line + [(2, 6)], [0, 5], [[1, 3]])
  expect usual_repair(district, [0, 0, 1, 1, 1, 1, 1]) == [0, 0, 0, 0, 1, 1, 0]

  // Giving it to the other officer is one handover.
  expect repair_current(district, [0, 0, 1, 1, 1, 1, 1]) == [0, 1, 1, 1, 1, 1, 1]
}

test "a stray row doesn't win its officer a road through villages that could stay" {
  district = district_of([1; 6], line + [(3, 4), (2, 5)], [0, 5], [[3, 4]])
  expect repair_current(district, [0, 1, 1, 1, 0, 1]) == [0, 1, 1, 1, 1, 1]
}

test "villages that are cut off still count toward who has most of a cooperative" {
  district = district_of([1; 6], fork + [(2, 4), (3, 5)], [0, 5], [[1, 2, 4]])
  expect repair_current(district, [0, 0, 1, each(some(0), none), 1, 1]) == [0, 1, 1, 1, 1, 1]
}

test "a cooperative keeps its officer when a new village joins it" {
  district = district_of([1; 7], long_line + [(4, 6)], [0, 5], [[1, 2, 3, 6]])
  expect repair_current(district, [0, 0, 0, 0, 1, 1, none]) == [0, 0, 0, 0, 0, 1, 0]
}

test "a cooperative takes no short cut through a village that could stay" {
  // V1 and V5 are joined the long way round, and also by O1's V6.
  district = district_of([1; 8], long_line + [(1, 6), (6, 5), (6, 7)], [0, 7], [[1, 5]])
  expect repair_current(district, [0, 0, 0, none, 0, 0, 1, 1]) == [0, 0, 0, 0, 0, 0, 1, 1]
}

test "preferences that would have to cross don't make for a long search" with Log = FakeLog.new() {
  // Each officer has most of a cooperative that ends in the opposite corner.
  district = district_of([1; 100], grid(10), [0, 9], [[10, 20, 99], [19, 29, 90]])
  owners = repair_current(district, List.filled_by(100, village => some(Size(village % 10 / 5))))
  expect model.is_valid(district, owners) and owners[10] == 0 and owners[19] == 0
  expect Log.lines.is_empty()
}

// These seeds are fixed, since the search for a valid plan has no time limit.
test "in a large district, rows that are missing cost no village that's still served" {
  seed = u64(each(0..60))
  (district, planted) = planted_district(seed, side: 11)
  var rng = random.new(seed), current = as_partial(planted)
  for _ in 0..12 { current[rng.below(current.size)] = none }
  repaired = repair_current(district, current)
  expect model.is_valid(district, repaired)
  expect model.still_served(district, current).all(at => repaired[at] == planted[at])
}

test "a large district's plan is repaired, however scrambled it is" {
  seed = u64(each(0..20))
  (district, _) = planted_district(seed, side: 10)
  expect model.is_valid(district, repair_current(district, random_current(seed, district)))
}

test "a held village brings its cooperative with it, whoever has most of that" {
  district = district_of([1; 6], long_line, [0, 5], [[1, 2, 3]])
  expect repair_current(district, [0, 0, 1, 1, 1, 1], held: [1]) == [0, 0, 0, 0, 1, 1]
}

test "a held village keeps the cooperative that it lies behind" {
  district = district_of([1; 7], long_line + [(1, 6)], [0, 5], [[1, 2, 3]])
  expect repair_current(district, [0, 0, 1, 1, 1, 1, 0], held: [6]) == [0, 0, 0, 0, 1, 1, 0]
}

test "a held village isn't taken to join up another officer's cooperative" {
  district = district_of([1; 7], long_line + [(2, 6)], [0, 5], [[1, 3]])
  expect repair_current(district, [0, 0, 1, 1, 1, 1, 1], held: [2]) == [0, 1, 1, 1, 1, 1, 1]
}

test "a held village that's cut off gets a road back to its depot" {
  district = district_of([1; 6], long_line, [0, 5])
  expect repair_current(district, [0, 1, 1, 0, 1, 1], held: [3]) == [0, 0, 0, 0, 1, 1]
}

test "a village with no officer joins up those that lie beyond a held village's cooperative" {
  district = district_of([1; 8], long_line + [(3, 6), (6, 7), (5, 6)], [0, 5], [[1, 2, 3]])
  expect repair_current(district, [0, 0, 1, 1, 1, 1, none, 0], held: [1])
    == [0, 0, 0, 0, 1, 1, 0, 0]
}

test "another officer's depot can't be held, nor what lies behind it, but other holds stand" {
  district = district_of([1; 6], long_line, [4, 0], [[2, 3]])
  current: List<Size?> = [1, 1, 1, 0, 1, 1]
  expect repair_current(district, current, held: [4, 5]) == [1, 1, 0, 0, 0, 0]
  expect repair_current(district, current, held: [2, 4, 5]) == [1, 1, 1, 1, 0, 0]
}

test "a cooperative that's held on both sides goes to the officer with most of it" {
  district = district_of([1; 6], long_line, [0, 5], [[1, 2, 3]])
  expect repair_current(district, [0, 0, 1, 1, 1, 1], held: [1, 2]) == [0, 1, 1, 1, 1, 1]
}

test "of two held villages that are cut off by each other, the one that would anyway stays" {
  district = district_of([1; 4], line, [0, 3])
  expect repair_current(district, [0, 1, 0, 1]) == [0, 0, 0, 1]
  expect repair_current(district, [0, 1, 0, 1], held: [1, 2]) == [0, 0, 0, 1]
}

test "of two held villages that need a third officer's junction, the first stays" {
  district = district_of([1; 6], open_to_all(3, 4) + [(3, 4), (3, 5)], [0, 1, 2])
  expect repair_current(district, [0, 1, 2, 2, 1, 0], held: [4, 5]) == [0, 1, 2, 1, 1, 1]
}

test "a hold that the usual repair keeps doesn't alter it, and isn't lost to another" (seed: u64) {
  district = random_district(seed, max_villages: 24, max_officers: 5)
  current = random_current(seed, district)
  usual = usual_repair(district, current) catch _ { return }
  held = random_held(seed, current)
  kept = held.filter(at => current[at] == usual[at])
  expect usual_repair(district, current, kept) == usual

  repaired = repair_current(district, current, held)
  expect kept.all(at => current[at] == repaired[at])
}

// These seeds are fixed, since the search to keep a hold has no time limit.
test "in a large district, a scrambled sheet loses no holds that one valid plan keeps" {
  seed = u64(each(0..20))
  (district, planted) = planted_district(seed, side: 10)
  var current = random_current(seed, district)
  held = random_held(seed, current)
  for village in held { current[village] = planted[village] }
  repaired = repair_current(district, current, held)
  expect model.is_valid(district, repaired) and held.all(at => repaired[at] == planted[at])
}

test "a long search to keep a hold names it, and still finishes" with Log = FakeLog.new() {
  set_time_limit(120s)

  // Each officer's held village is in the opposite corner.
  district = district_of([1; 36], grid(6), [0, 5])
  var current = List.filled_by(36, village => some(Size(village % 6 / 3)))
  current.swap(30, 35)
  owners = repair_current(district, current, held: [30, 35])
  expect model.is_valid(district, owners) and owners[30] == 1
  expect Log.lines == ["this search may take very long: the hold on V35 is hard to keep"]
}

test "a repair hands over no more villages than any whole handover" (seed: u64, has_holds: Bool) {
  (district, current) = slipped_district(seed)
  held: List<Size> = if has_holds { random_held(seed, current) } else { [] }
  for owners in model.whole_handovers(district, current, held) {
    repaired = repair_current(district, current, held)
    expect model.change_count(current, repaired) <= model.change_count(current, owners)
  }
}

test "the first of the smallest whole handovers is the repair, unless the usual one is as small" (
  seed: u64,
  has_holds: Bool,
) {
  scrambled = random_district(seed, max_villages: 9)
  (district, current) = each(slipped_district(seed), (scrambled, random_current(seed, scrambled)))
  held: List<Size> = if has_holds { random_held(seed, current) } else { [] }
  usual = usual_repair(district, current, held) catch _ { return }
  repairs = [usual] + model.whole_handovers(district, current, held)
  expect repair_current(district, current, held)
    == repairs.sorted_by(owners => model.change_count(current, owners))[0]
}

test "in a tie, a cooperative's place is that of its first village, on the border or not" {
  // O0 can get to V6, V7 and V8 through either of O1's cooperatives.
  roads: List<(Size, Size)> = [
    (0, 3),
    (0, 5),
    (1, 2),
    (1, 4),
    (2, 5),
    (3, 4),
    (3, 6),
    (5, 6),
    (6, 7),
    (7, 8),
  ]
  district = district_of([1; 9], roads, [0, 1], [[2, 5], [3, 4]])
  expect repair_current(district, [0, 1, 1, 1, 1, 1, 0, 0, 0]) == [0, 1, 0, 1, 1, 0, 0, 0, 0]
}

test "a new village's cooperative goes where that takes the fewest from their officers" {
  // V2 and V3 are new, and O0 could only get to them through O1's V4.
  district =
    district_of([1; 7], [(0, 1), (1, 4), (4, 2), (2, 3), (4, 5), (4, 6)], [0, 5], [[1, 2, 3]])
  expect repair_current(district, [0, 0, none, none, 1, 1, 1]) == [0, 1, 1, 1, 1, 1, 1]
}
