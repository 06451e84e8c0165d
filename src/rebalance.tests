import ./district { Village }
import ./model
import ./samples {
  district_of, fork, line, open_to_all, planted_district, random_current, random_district,
  random_held,
}

test "a cluster moves where no single village could" {
  expect rebalance(district_of([50, 5, 5, 5], fork, [0, 3]), [0, 0, 0, 1]) == [0, 1, 1, 1]
}

test "a border village with no sacks doesn't hold back the one behind it" {
  expect rebalance(district_of([10, 10, 0, 0], line, [0, 3]), [0, 0, 0, 1]) == [0, 1, 1, 1]
}

test "nothing moves if the officers would only swap loads" {
  expect rebalance(district_of([5, 5, 5, 5], fork, [0, 3]), [0, 0, 0, 1]) == [0, 0, 0, 1]
}

test "the move that gives the most relief comes first" {
  // Moving V2's 3 sacks first would leave a gap that no move narrows.
  district = district_of([2, 0, 3, 5], open_to_all(2, 4), [0, 1])
  expect rebalance(district, [0, 1, 0, 0]) == [0, 1, 0, 1]
}

test "a move that overshoots gives less relief, and the earlier village wins a tie" {
  // The loads are 20 apart, so the reliefs are 2, 6, 7 and 6.
  district = district_of([0, 9, 2, 14, 7, 6], open_to_all(2, 6), [0, 1])
  expect worth_moving(district, [0, 1, 0, 0, 0, 0], none, []) == [4, 3, 5, 2]
}

test "a cluster goes to the lightest officer, or in a tie, along the earlier road" {
  roads = open_to_all(3, 4)
  expect rebalance(district_of([9, 2, 1, 5], roads, [0, 1, 2]), [0, 1, 2, 0])[3] == 2
  expect rebalance(district_of([9, 1, 1, 5], roads, [0, 1, 2]), [0, 1, 2, 0])[3] == 1
  expect rebalance(district_of([9, 1, 1, 5], roads.reversed(), [0, 1, 2]), [0, 1, 2, 0])[3] == 2
}

test "a lighter officer who can't reach all of a cluster doesn't keep it from the next" {
  roads: List<(Size, Size)> = [(0, 3), (0, 4), (1, 3), (2, 3), (2, 4)]
  district = district_of([9, 0, 1, 2, 2], roads, [0, 1, 2], [[3, 4]])
  expect rebalance(district, [0, 1, 2, 0, 0]) == [0, 1, 2, 2, 2]
}

test "from any valid plan, it ends with a valid one that no move improves" (seed: u64) {
  district = random_district(seed)
  for start in model.all_plans(district).filter(owners => model.is_valid(district, owners)) {
    owners = rebalance(district, start)
    expect model.is_valid(district, owners)
    expect model.gap(district, owners) <= model.gap(district, start)
    expect not model.has_useful_move(district, owners)
    expect owners == model.rebalanced(district, start)
  }
}

test "a small cluster moves where the limit stops a large one" {
  district = district_of([20, 0, 5, 5, 1], open_to_all(2, 5), [0, 1], [[2, 3]])
  outcomes: List<List<Size>> = [[0, 1, 0, 0, 0], [0, 1, 0, 0, 1], [0, 1, 1, 1, 0], [0, 1, 1, 1, 1]]
  limit = Limit { current: [0, 1, 0, 0, 0], max_changes: each(0..4) }
  expect rebalance(district, [0, 1, 0, 0, 0], limit) == outcomes[limit.max_changes]
}

test "a village moves for free if it had no officer, or has already left them" {
  district = district_of([9, 2, 1, 5], open_to_all(3, 4), [0, 1, 2])
  limit = each(
    Limit { current: [0, 1, 2, none], max_changes: 0 },
    Limit { current: [0, 1, 2, 1], max_changes: 1 },
  )
  expect rebalance(district, [0, 1, 2, 0], limit) == [0, 1, 2, 2]
}

test "a village that goes back makes room for another" {
  district = district_of([20, 0, 1, 5], open_to_all(2, 4), [0, 1])
  limit = Limit { current: [0, 1, 1, 0], max_changes: 1 }
  expect rebalance(district, [0, 1, 0, 0], limit) == [0, 1, 1, 1]
}

test "a cluster goes to a heavier officer if the limit only allows that" {
  district = district_of([20, 0, 1, 2, 2], open_to_all(3, 5), [0, 1, 2], [[3, 4]])
  limit = Limit { current: [0, 1, 2, 0, 2], max_changes: 1 }
  expect rebalance(district, [0, 1, 2, 0, 0], limit) == [0, 1, 2, 2, 2]
}

test "under a limit, the moves are the model's" (seed: u64, room: u8) {
  district = random_district(seed)
  current = random_current(seed, district)
  for start in model.all_plans(district).filter(owners => model.is_valid(district, owners)) {
    limit = Limit { current, max_changes: model.change_count(current, start) + room % 3 }
    owners = rebalance(district, start, limit)
    expect model.change_count(current, owners) <= limit.max_changes
    expect owners == model.rebalanced(district, start, limit)
  }
}

test "a cluster stays if any village in it is held" {
  // V2 lies behind V1, or else is in its cooperative.
  district = each(
    district_of([50, 5, 5, 5], fork, [0, 3]),
    district_of([50, 5, 5, 5], line, [0, 3], [[1, 2]]),
  )
  expect rebalance(district, [0, 0, 0, 1], held: [each(1, 2)]) == [0, 0, 0, 1]
  expect rebalance(district, [0, 0, 0, 1], held: [0, 3]) == [0, 1, 1, 1]
}

test "a held village's sacks still count, so others move in its place" {
  district = district_of([0, 3, 6, 2, 2], open_to_all(2, 5), [0, 1])
  expect rebalance(district, [0, 1, 0, 0, 0], held: [2]) == [0, 1, 0, 1, 1]
}

test "with holds, the moves are the model's, under a limit or not" (seed: u64, room: u8?) {
  district = random_district(seed)
  current = random_current(seed, district)
  held = random_held(seed, current)
  for start in model.all_plans(district).filter(owners => model.is_valid(district, owners)) {
    used = model.change_count(current, start)
    limit = room.map(spare => Limit { current, max_changes: used + spare % 3 })
    owners = rebalance(district, start, limit, held)
    expect held.all(village => owners[village] == start[village])
    expect owners == model.rebalanced(district, start, limit, held)
  }
}

// A small district is always searched whole, so these have 169 villages.
test "where clusters are found from nearby roads, the moves are still the model's" {
  set_time_limit(120s)
  seed = each(0..12)
  (planted, start) = planted_district(u64(seed), side: 13)
  villages = planted.villages.map(village => Village {
    ..village,
    cooperative: if village.sacks < 40 * (seed % 3) { village.cooperative } else { none },
  })

  district = District(villages, planted.roads, planted.officers, planted.cooperatives)
  expect rebalance(district, start) == model.rebalanced(district, start)
}
