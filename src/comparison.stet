// A district's old plan and its new one. The report is made from a Comparison alone, so the claims
// below cover every plan that's printed.
import ./bundles { NoValidPlan }
import ./current { repair_current }
import ./district { District }
import ./hold { can_keep_holds, keeps_holds, moves_none_of }
import ./limit { Count, Limit, TooManyChanges, changes_of, excess, is_allowed }
import ./old_planner { OldPlans }
import ./partial { as_partial, assigned, is_same_plan }
import ./plan { Fault, first_fault, has_valid_plan, is_valid }
import ./rebalance { is_settled, rebalance }
import ./regrowth { mend_growth }
import ./workload { Workloads, are_loads, are_partial_loads, gap, is_gap, is_narrower, is_spread }

pub type Comparison {
  pub readonly district: District,
  pub readonly old_plan: List<Size?>,  // A current plan may give a village no officer.
  pub readonly old_workloads: Workloads,
  pub readonly old_fault: Fault?,
  pub readonly new_plan: List<Size>,
  pub readonly new_workloads: Workloads,
  pub readonly limit: Limit?,
  pub readonly held: List<Size>,
}
  // Rules 1 to 3.
  claim is_valid(@district, @new_plan)

  // Rule 4.
  claim if is_valid(@district, assigned(@old_plan)) { @new_workloads.gap <= @old_workloads.gap }

  // Rule 6.
  claim are_partial_loads(@district, @old_plan, @old_workloads.loads)
  claim is_spread(@old_workloads.loads, @old_workloads.gap)
  claim are_loads(@district, @new_plan, @new_workloads.loads)
  claim is_gap(@district, @new_plan, @new_workloads.gap)
  claim (@old_fault is none) == is_valid(@district, assigned(@old_plan))
  claim if @old_fault is some(fault) { fault.is_true(@district, assigned(@old_plan)) }

  // Rule 9.
  claim is_allowed(@limit, @new_plan)

  // Rule 11.
  claim if can_keep_holds(@district, @old_plan, @held) { keeps_holds(@old_plan, @held, @new_plan) }

  // No cluster is left whose move would bring two officers' loads closer, within the limit and
  // holds.
  claim is_settled(@district, @new_plan, @limit, @held)

  // If the old plan is valid and has no such move, villages are only reassigned for a narrower gap.
  claim if @old_fault is none and is_settled(@district, assigned(@old_plan), @limit, @held) {
    @new_plan == assigned(@old_plan) or @new_workloads.gap < @old_workloads.gap
  }

pub fn Comparison.new(district: District, old_plans: OldPlans) -> Comparison {
  claim if succeeds {
    identical(result.district, district) and is_same_plan(result.old_plan, old_plans.traded)
  }

  claim if succeeds { result.limit is none and result.held.is_empty() }

  // Rule 5.
  claim succeeds == has_valid_plan(district)

  // The new plan is what comes of the growth, and of the old plan if that's valid.
  claim if succeeds and is_valid(district, old_plans.traded) {
    any improve_on(_, traded, grown) returned best {
      traded == old_plans.traded and grown == old_plans.grown and result.new_plan == best
    }
  }

  claim if succeeds and not is_valid(district, old_plans.traded) {
    any mend_growth(_, grown) returned repaired {
      grown == old_plans.grown and any rebalance(_, start) returned owners {
        start == repaired and result.new_plan == owners
      }
    }
  }

  old_plan = as_partial(old_plans.traded)
  old_fault = first_fault(district, old_plans.traded)
  new_plan = if old_fault is none {
    improve_on(district, old_plans.traded, old_plans.grown)
  } else {
    rebalance(district, mend_growth(district, old_plans.grown))
  }

  Comparison {
    district,
    old_plan,
    old_workloads: Workloads(district, old_plan),
    old_fault,
    new_plan,
    new_workloads: Workloads(district, as_partial(new_plan)),
    limit: none,
    held: [],
  }
}

// Starts from the plan that's in use today, in place of the old module's.
pub fn Comparison.from_current(
  district: District,
  current: [Size?],
  max_changes: Count? = none,
  held: [Size] = [],
) -> Comparison {
  require current.size == district.villages.size
  claim if succeeds {
    identical(result.district, district) and result.old_plan == current
  }

  // Rule 5.
  claim (fails NoValidPlan) == not has_valid_plan(district)

  // Rule 9.
  claim if succeeds and max_changes is some(most) { changes_of(current, result.new_plan) <= most }

  claim if is_valid(district, assigned(current)) { succeeds }

  // Rule 11, even where some holds can't be kept.
  claim if succeeds {
    if is_valid(district, assigned(current)) {
      moves_none_of(held, assigned(current), result.new_plan)
    } else {
      any repair_current(_, _) returned repaired { moves_none_of(held, repaired, result.new_plan) }
    }
  }

  // Only the limit and the holds that were given hold back a move.
  claim if succeeds { result.held == held }
  claim if succeeds and result.limit is some(limit) {
    limit.current == current and max_changes == limit.max_changes
  }

  // A refusal for the limit gives the repair's true count, which passes it.
  claim if fails TooManyChanges { count, max_changes: most } {
    max_changes == most and count > most and any repair_current(_, given) returned repaired {
      given == current and count == changes_of(current, repaired)
    }
  }

  // Rule 9. A limit is only refused if it's passed by the plan that's made when there's no limit.
  claim if succeeds and max_changes is none and not is_valid(district, assigned(current)) {
    any repair_current(_, given, kept) returned repaired {
      given == current
        and kept == held
        and result.new_plan == rebalance(district, repaired, none, held)
    }
  }

  claim if fails TooManyChanges { max_changes: most, .. } {
    any repair_current(_, given, kept) returned repaired {
      given == current
        and kept == held
        and changes_of(current, rebalance(district, repaired, none, held)) > most
    }
  }

  old_fault = first_fault(district, assigned(current))
  start = if old_fault is none {
    assigned(current)
  } else {
    repair_current(district, current, held)
  }

  limit = max_changes.map(most => Limit { current, max_changes: most })
  new_plan = if excess(limit, start) is some(refusal) {
    // Evening out may give enough villages back.
    unlimited = rebalance(district, start, none, held)
    if excess(limit, unlimited) is not none { fail refusal }
    unlimited
  } else {
    rebalance(district, start, limit, held)
  }

  Comparison {
    district,
    old_plan: current,
    old_workloads: Workloads(district, current),
    old_fault,
    new_plan,
    new_workloads: Workloads(district, as_partial(new_plan)),
    limit,
    held,
  }
}

// Cluster moves from the growth can get stuck at a wider gap than the old module's trades did. So
// they're made from the old plan too, and the better result wins.
fn improve_on(district: District, old_plan: [Size], grown: [Size]) -> List<Size> {
  proved require is_valid(district, old_plan)
  claim is_valid(district, result) and is_settled(district, result, none, [])
  claim not is_narrower(district, old_plan, result)
  claim if is_settled(district, old_plan, none, []) {
    result == old_plan or is_narrower(district, result, old_plan)
  }

  // The narrower gap wins, and a tie goes to the plan that began from the old one.
  claim result == rebalance(district, old_plan)
    or (is_valid(district, grown)
      and result == rebalance(district, grown)
      and is_narrower(district, result, rebalance(district, old_plan)))
  claim if is_valid(district, grown) {
    not is_narrower(district, rebalance(district, grown), result)
  }

  from_old = rebalance(district, old_plan)
  if first_fault(district, grown) is not none { return from_old }

  from_growth = rebalance(district, grown)
  if gap(district, from_growth) < gap(district, from_old) { from_growth } else { from_old }
}

// The villages whose officer isn't the same in both plans.
pub fn Comparison.changed_villages(self) -> List<Size> {
  claim every village: Size {
    result.has(village)
      == (village < @new_plan.size and @new_plan.get(village) != (@old_plan.get(village) else none))
  }

  claim every at in 1..result.size { result[at - 1] < result[at] }

  var changed = List<Size>()
  for village, owner in @new_plan {
    if owner != @old_plan[village] { changed.push(village) }
  }

  changed
}

// The held villages that the repair had to hand over.
pub fn Comparison.lost_holds(self) -> List<Size> {
  // Rule 11.
  claim every village: Size {
    result.has(village)
      == (@held.has(village)
        and village < @new_plan.size
        and @new_plan.get(village) != (@old_plan.get(village) else none))
  }

  claim every at in 1..result.size { result[at - 1] < result[at] }

  @changed_villages().filter(village => @held.has(village))
}
