import ./samples { district_of, line, random_district }

test "the real module grows territories, and then trades a border village" {
  // O0 takes V2, and is still no heavier than O1 when it takes V1 too.
  district = district_of([0, 20, 5, 5], [(0, 2), (0, 1), (2, 3)], [0, 3])
  expect run(district) == OldPlans { grown: [0, 0, 0, 1], traded: [0, 0, 1, 1] }
}

test "the module is given the district as it is" {
  _ = run(district_of([4, 5, 6, 7], line, [3, 0], [[2], [0, 1]]))
  given = OldPlanner.plan.calls[0].args
  expect given.sacks == [4, 5, 6, 7] and given.depots == [3, 0]
  expect given.neighbours == [[1], [0, 2], [1, 3], [2]]
  expect given.cooperatives == [1, 1, 0, none]
}

test "a split cooperative is the only fault that its plans have" (seed: u64) {
  district = random_district(seed, max_villages: 20)
  plans = run(district)
  expect first_fault(district, plans.grown) is none | some(:split(_, _))
  expect first_fault(district, plans.traded) is none | some(:split(_, _))
}

test "an exception in Python is a failure" {
  expect run(district_of([1, 1], [], [0])) fails Failure { .. }
}

test "an answer that misses a village or invents an officer is refused" {
  OldPlanner.plan.answer_next(
    each(
      OldPlans { grown: [0, 0, 1], traded: [0, 0, 1, 1] },
      OldPlans { grown: [0, 0, 1, 1], traded: [0, 0, 2, 1] },
    )
  )
  expect run(district_of([1, 1, 1, 1], line, [0, 3])) fails Failure { .. }
}
