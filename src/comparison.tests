import system { FakeLog }
import ./model
import ./old_planner
import ./bundles { NoValidPlan }
import ./district { Road, Village }
import ./samples {
  district_of, fork, line, mingled_district, open_to_all, planted_district, random_current,
  random_district, random_held,
}

test "a cluster move narrows the old plan's gap" {
  district = district_of([50, 5, 5, 5], fork, [0, 3])
  comparison = Comparison(district, OldPlans { grown: [0, 0, 0, 1], traded: [0, 0, 0, 1] })
  expect comparison.old_plan == [0, 0, 0, 1]
  expect comparison.old_workloads == Workloads { loads: [60, 5], gap: 55 }
  expect comparison.new_plan == [0, 1, 1, 1]
  expect comparison.new_workloads == Workloads { loads: [50, 15], gap: 35 }
  expect comparison.changed_villages() == [1, 2]
}

test "the better of the two starting points wins" {
  // Either officer can have any of V2 to V5. No one move improves 5 + 5 against 4 + 4.
  roads: List<(Size, Size)> = [(0, 2), (0, 3), (0, 4), (0, 5), (1, 2), (1, 3), (1, 4), (1, 5)]
  district = district_of([0, 0, 5, 5, 4, 4], roads, [0, 1])
  stuck: List<Size> = [0, 1, 0, 0, 1, 1]
  even: List<Size> = [0, 1, 0, 1, 0, 1]
  old_plans = each(OldPlans { grown: stuck, traded: even }, OldPlans { grown: even, traded: stuck })
  expect Comparison(district, old_plans).new_plan == even
}

test "a tie goes to the old plan, so that nobody is reassigned for nothing" {
  district = district_of([0, 0, 5, 5], open_to_all(2, 4), [0, 1])
  comparison = Comparison(district, OldPlans { grown: [0, 1, 0, 1], traded: [0, 1, 1, 0] })
  expect comparison.changed_villages().is_empty()
}

test "a growth that isn't valid is passed over, however even it is" {
  district = district_of([1, 1, 1, 1], line, [0, 3], [[1, 2]])
  comparison = Comparison(district, OldPlans { grown: [0, 0, 1, 1], traded: [0, 1, 1, 1] })
  expect comparison.new_plan == [0, 1, 1, 1]
}

test "if the old plan isn't valid, the new one starts from the growth" {
  district = district_of([1, 1, 1, 1], line, [0, 3], [[1, 2]])
  middle: Size = each(0, 1)
  grown: List<Size> = [0, middle, middle, 1]
  expect Comparison(district, OldPlans { grown, traded: [0, 0, 1, 1] }).new_plan == grown
}

test "a cooperative is made whole, even if an invalid old plan had a narrower gap" {
  district = district_of([1, 1, 1, 1], line, [0, 3], [[0, 2]])
  comparison = Comparison(district, old_planner.run(district))
  expect comparison.old_fault == :split(0, 2) and comparison.old_workloads.gap == 0
  expect comparison.new_plan == [0, 0, 0, 1]
  expect comparison.new_workloads == Workloads { loads: [3, 1], gap: 2 }
}

test "with the real Python module, the result keeps the model's rules" (seed: u64) {
  district = random_district(seed, max_villages: 9)
  old_plans = old_planner.run(district)
  if not model.all_plans(district).any(owners => model.is_valid(district, owners)) {
    expect Comparison(district, old_plans) fails NoValidPlan { .. }
    return
  }

  comparison = Comparison(district, old_plans)
  new_plan = comparison.new_plan
  expect model.is_valid(district, new_plan)
  expect not model.has_useful_move(district, new_plan)
  expect comparison.new_workloads.gap == model.gap(district, new_plan)
  expect comparison.old_workloads.gap == model.gap(district, old_plans.traded)
  if model.is_valid(district, old_plans.traded) {
    expect comparison.new_workloads.gap <= comparison.old_workloads.gap
  }
}

test "from a valid old plan, the new one is exactly the model's" (seed: u64) {
  district = random_district(seed, max_villages: 24, max_officers: 8)
  old_plans = old_planner.run(district)
  if not model.is_valid(district, old_plans.traded) { return }

  starts = [old_plans.traded, old_plans.grown].filter(owners => model.is_valid(district, owners))
  ends = starts.map(start => model.rebalanced(district, start))
  best = ends.sorted_by(owners => model.gap(district, owners))[0]
  expect Comparison(district, old_plans).new_plan == best
}

// These seeds are fixed, since the search has no time limit. One in five meets dead ends.
test "a district of 100 to 225 villages that's built around a valid plan isn't refused" {
  seed = each(0..150)
  (district, planted) = planted_district(u64(seed), side: 10 + seed % 6)
  expect model.is_valid(district, planted)
  expect model.is_valid(district, Comparison(district, old_planner.run(district)).new_plan)
}

test "a large district is refused if two officers need one junction, but not if it has a bypass" {
  (square, _) = planted_district(u64(each(0..20)), side: 10)
  (first, second) = (square.officers[0].depot, square.officers[1].depot)

  // V101 and V102 lie beyond the junction, V100. Each is in a cooperative with one of those depots.
  villages = square.villages + [
    Village { name: "V100", sacks: 0 },
    Village { ..square.villages[first], name: "V101" },
    Village { ..square.villages[second], name: "V102" },
  ]
  roads = square.roads + [first, second, 101, 102].map(to => Road { from: 100, to })
  blocked = District(villages, roads, square.officers, square.cooperatives)
  expect Comparison(blocked, old_planner.run(blocked)) fails NoValidPlan { .. }

  bypassed = District(
    villages,
    roads + [Road { from: second, to: 102 }],
    square.officers,
    square.cooperatives,
  )
  expect model.is_valid(bypassed, Comparison(bypassed, old_planner.run(bypassed)).new_plan)
}

test "two officers whose cooperatives overlap get their plan without a long search"
    with Log = FakeLog.new() {
  district = mingled_district(each(309, 437, 1260))
  expect model.is_valid(district, Comparison(district, old_planner.run(district)).new_plan)
  expect Log.lines.is_empty()
}

test "a village with no officer is in nobody's old sacks, and has changed" {
  comparison = Comparison.from_current(district_of([5, 2, 1, 4], line, [0, 3]), [0, none, 0, 1])
  expect comparison.old_plan == [0, none, 0, 1]
  expect comparison.old_workloads == Workloads { loads: [6, 4], gap: 2 }
  expect comparison.old_fault == :incomplete
  expect comparison.changed_villages() == [1, 2]
}

test "clusters move from a valid current plan alone" (seed: u64) {
  district = random_district(seed)
  for current in model.all_plans(district).filter(owners => model.is_valid(district, owners)) {
    comparison = Comparison.from_current(district, as_partial(current))
    expect comparison.old_fault is none
      and comparison.old_workloads.gap == model.gap(district, current)
    expect comparison.new_plan == model.rebalanced(district, current)
  }
}

test "only a repair can be refused for the limit, and it doesn't depend on the limit" (seed: u64) {
  district = random_district(seed, max_villages: 24, max_officers: 5)
  current = random_current(seed, district)
  repaired = repair_current(district, current) catch _ {
    expect Comparison.from_current(district, current, 0) fails NoValidPlan { .. }
    return
  }

  count = model.change_count(current, repaired)
  unlimited = model.rebalanced(district, repaired)
  for max_changes in 0..count + 3 {
    if count <= max_changes {
      expect Comparison.from_current(district, current, max_changes).new_plan
        == model.rebalanced(district, repaired, Limit { current, max_changes })
    } else if model.change_count(current, unlimited) <= max_changes {
      expect Comparison.from_current(district, current, max_changes).new_plan == unlimited
    } else {
      expect Comparison.from_current(district, current, max_changes) fails TooManyChanges { .. }
    }
  }
}

test "every held village ends with its officer, if any valid plan has that" (seed: u64) {
  district = random_district(seed, max_villages: 9)
  current = random_current(seed, district)
  held = random_held(seed, current)
  if model.plans_keeping(district, current, held).is_empty() { return }

  owners = Comparison.from_current(district, current, none, held).new_plan
  expect model.is_valid(district, owners) and held.all(at => current[at] == owners[at])
}

// These seeds are fixed, since few districts have villages that go back after a repair.
test "a limit is never refused when the plan that's made without it is within it" {
  var given_back = 0
  for seed in 0..u64(1000) {
    district = random_district(seed, max_villages: 24, max_officers: 5)
    current = random_current(seed, district)
    held: List<Size> = if seed % 4 == 0 { random_held(seed, current) } else { [] }
    free = (Comparison.from_current(district, current, none, held) catch _ { continue }).new_plan
    count = model.change_count(current, free)
    limited = Comparison.from_current(district, current, count, held).new_plan
    expect model.change_count(current, limited) <= count
    if model.change_count(current, repair_current(district, current, held)) > count {
      expect limited == free
      given_back += 1
    }
  }

  expect given_back > 0
}
