// A whole handover gives one cooperative, or one village that has none, to one officer, and changes
// nothing else. That's often all that a current plan needs. A handover is written as the assignment
// of any one of its villages.
import ./area { cut_off, reachable, route_crosses }
import ./district { District, has_road }
import ./hold { keeps_holds }
import ./limit { changes_of, count_changes }
import ./partial { Assignment, assigned, give }
import ./plan { Fault, first_fault, is_valid, mark_territory, territory_of }

// Whether `owners` is valid, keeps every hold, and only differs from the current plan in a village
// and its cooperative.
spec fn is_whole_repair(
  district: District,
  current: [Size?],
  held: [Size],
  village: Int,
  owners: [Size],
) -> Bool {
  is_valid(district, owners)
    and keeps_holds(current, held, owners)
    and 0 <= village < owners.size
    and current.size == owners.size
    and every other in 0..owners.size {
      other == village
        or district.share_cooperative(village, other)
        or current[other] == owners[other]
    }
}

// Whether no whole handover repairs the current plan with fewer changes than `count`.
pub spec fn has_none_smaller(
  district: District,
  current: [Size?],
  held: [Size],
  count: Int,
) -> Bool {
  every village in 0..current.size {
    every owners: List<Size> {
      if is_whole_repair(district, current, held, village, owners) {
        count <= changes_of(current, owners)
      }
    }
  }
}

// The plan after the whole handover that repairs the current plan with the fewest changes, if
// that's fewer than `count`. A tie goes by the villages sheet, and then the officers sheet.
pub fn smaller_repair(
  district: District,
  current: [Size?],
  held: [Size],
  count: Int,
) -> List<Size>? {
  require current.size == district.villages.size
  claim if result is some(owners) {
    is_valid(district, owners)
      and keeps_holds(current, held, owners)
      and changes_of(current, owners) < count
      and has_none_smaller(district, current, held, changes_of(current, owners))
  }

  claim if result is none { has_none_smaller(district, current, held, count) }

  // The plan may then be valid, and have no fault to mend.
  if count == 0 { return none }

  var best: List<Size>? = none, fewest = count
  handovers = worth_trying(district, current)
  for at, handover in handovers {
    invariant if best is some(owners) {
      is_valid(district, owners)
        and keeps_holds(current, held, owners)
        and fewest == changes_of(current, owners)
        and fewest < count
    } else {
      fewest == count
    }

    invariant every earlier in handovers[..at] {
      every owners: List<Size> {
        if is_repaired_by(district, current, held, earlier, owners) {
          fewest <= changes_of(current, owners)
        }
      }
    }

    owners = hand_over(district, current, held, handover) else continue
    changes = count_changes(current, owners)
    if changes < fewest { (best, fewest) = (owners, changes) }
  }

  best
}

spec fn is_repaired_by(
  district: District,
  current: [Size?],
  held: [Size],
  handover: Assignment,
  owners: [Size],
) -> Bool {
  is_whole_repair(district, current, held, handover.village, owners)
    and owners[handover.village] == handover.officer
}

// The plan after the handover, if that's valid and keeps every hold.
fn hand_over(
  district: District,
  current: [Size?],
  held: [Size],
  handover: Assignment,
) -> List<Size>? {
  claim if result is some(owners) {
    is_valid(district, owners) and keeps_holds(current, held, owners)
  }

  claim every owners: List<Size> {
    if is_repaired_by(district, current, held, handover, owners) { result == owners }
  }

  var next = copy current
  give(district, edit next, handover.village, handover.officer)
  if next.has(none) or held.any(village => next[village] != current[village]) { return none }
  owners = assigned(next)
  prove every other: List<Size> {
    if is_repaired_by(district, current, held, handover, other) { other == owners }
  }

  // Most handovers fail here, and that saves going through every officer's territory.
  depot = district.officers[handover.officer].depot
  if not cut_off(district, mark_territory(owners, handover.officer), depot).is_empty() {
    return none
  }

  if first_fault(district, owners) is none { owners } else { none }
}

// The handovers that might mend the plan's first fault, in the order of the sheets.
fn worth_trying(district: District, current: [Size?]) -> List<Assignment> {
  require current.size == district.villages.size
  claim every held: List<Size> {
    every village in 0..current.size {
      every owners: List<Size> {
        if is_whole_repair(district, current, held, village, owners) {
          any handover in result { is_repaired_by(district, current, held, handover, owners) }
        }
      }
    }
  }

  var handovers = mends(district, current)
    .map(each => Assignment { ..each, village: district.anchor(each.village) })
  handovers.sort_by(each => (each.village, each.officer))
  handovers.dedup()
  handovers
}

// Whether a plan makes one of these assignments, which the current plan lacks.
spec fn makes_any(current: [Size?], owners: [Size], assignments: [Assignment]) -> Bool {
  any each in assignments {
    each.village < owners.size
      and each.village < current.size
      and owners[each.village] == each.officer
      and current[each.village] != each.officer
  }
}

// Every valid plan makes at least one of these assignments.
fn mends(district: District, current: [Size?]) -> List<Assignment> {
  require current.size == district.villages.size
  claim every owners: List<Size> {
    if is_valid(district, owners) { makes_any(current, owners, result) }
  }

  if current.find(none) is some(village) { return to_anyone(district, current, village) }
  owners = assigned(current)
  match first_fault(district, owners) else panic("only an invalid plan is repaired") {
    :incomplete => panic("every village has an officer")
    :lost_depot(officer) => to_anyone(district, current, district.officers[officer].depot)
    :split(a, b) => to_anyone(district, current, a) + to_anyone(district, current, b)
    :cut_off(village) =>
      to_anyone(district, current, village) + ways_out(district, current, village)
  }
}

fn to_anyone(district: District, current: [Size?], village: Size) -> List<Assignment> {
  require current.size == district.villages.size, village < current.size
  claim every owners: List<Size> {
    if is_valid(district, owners) and current[village] != owners[village] {
      makes_any(current, owners, result)
    }
  }

  assignments = List.filled_by(district.officers.size, officer => Assignment { village, officer })
  prove every owners: List<Size> {
    if is_valid(district, owners) { assignments[owners[village]].officer == owners[village] }
  }

  assignments
}

// If a village that's cut off is to stay, its officer needs one that borders those they can reach.
fn ways_out(district: District, current: [Size?], stranded: Size) -> List<Assignment> {
  require current.size == district.villages.size
  proved require not current.has(none)
    and Fault.cut_off(stranded).is_true(district, assigned(current))
  claim every next: List<Size> {
    if is_valid(district, next) and current.get(stranded) == some(next.get(stranded)) {
      makes_any(current, next, result)
    }
  }

  owners = assigned(current)
  officer = owners[stranded]
  depot = district.officers[officer].depot
  if owners[depot] != officer { return to_anyone(district, current, depot) }

  is_reached = reachable(district, mark_territory(owners, officer), depot)
  var assignments = List<Assignment>()
  for village, owner in owners {
    invariant every earlier in 0..village {
      if owners[earlier] != officer and is_next_to(district, is_reached, earlier) {
        assignments.has(Assignment { village: earlier, officer })
      }
    }

    if owner != officer and district.neighbours[village].any(each => is_reached[each]) {
      assignments.push(Assignment { village, officer })
    }
  }

  prove every next: List<Size> {
    if is_valid(district, next) and next.get(stranded) == officer {
      any village in 0..owners.size {
        next[village] == officer
          and owners[village] != officer
          and is_next_to(district, is_reached, village)
      }
    }
  } by {
    route_crosses(district, territory_of(next, officer), is_reached, depot, stranded)
  }

  assignments
}

spec fn is_next_to(district: District, area: [Bool], village: Int) -> Bool {
  any from in 0..area.size { area[from] and has_road(district.roads, village, from) }
}
