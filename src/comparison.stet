// A district's old plan and its new one. The report is made from a Comparison alone, so the claims
// below cover every plan that's printed.
import ./bundles { NoValidPlan }
import ./current { repair_current }
import ./district { District }
import ./hold { can_keep_holds, keeps_holds, moves_none_of }
import ./limit { Count, Limit, TooManyChanges, changes_of, excess, is_allowed }
import ./old_planner { OldPlans }
import ./partial { as_partial, assigned, is_same_plan }
import ./plan { Fault, first_fault, has_valid_plan, is_valid }
import ./rebalance { is_settled, rebalance }
import ./regrowth { mend_growth }
import ./workload {
  are_loads, are_partial_loads, gap, is_gap, is_spread, loads, partial_loads, spread,
}

pub data Measured { owners: List<Size>, loads: List<Int>, gap: Int }

// A current plan may leave a village with no officer.
pub data OldPlan { owners: List<Size?>, loads: List<Int>, gap: Int }

pub type Comparison {
  pub readonly district: District,
  pub readonly old_plan: OldPlan,
  pub readonly old_fault: Fault?,
  pub readonly new_plan: Measured,
  pub readonly limit: Limit?,
  pub readonly held: List<Size>,
}
  // Rules 1 to 3.
  claim is_valid(@district, @new_plan.owners)

  // Rule 4.
  claim if is_valid(@district, assigned(@old_plan.owners)) { @new_plan.gap <= @old_plan.gap }

  // Rule 6.
  claim @old_plan.is_accurate(@district) and @new_plan.is_accurate(@district)
  claim (@old_fault is none) == is_valid(@district, assigned(@old_plan.owners))
  claim if @old_fault is some(fault) { fault.is_true(@district, assigned(@old_plan.owners)) }

  // Rule 9.
  claim is_allowed(@limit, @new_plan.owners)

  // Rule 11.
  claim if can_keep_holds(@district, @old_plan.owners, @held) {
    keeps_holds(@old_plan.owners, @held, @new_plan.owners)
  }

  // No cluster is left whose move would bring two officers' loads closer, within the limit and
  // holds.
  claim is_settled(@district, @new_plan.owners, @limit, @held)

  // If the old plan is valid and has no such move, villages are only reassigned for a narrower gap.
  claim if @old_fault is none and is_settled(@district, assigned(@old_plan.owners), @limit, @held) {
    @new_plan.owners == assigned(@old_plan.owners) or @new_plan.gap < @old_plan.gap
  }

spec fn Measured.is_accurate(self, district: District) -> Bool {
  are_loads(district, @owners, @loads) and is_gap(district, @owners, @gap)
}

fn Measured.new(district: District, owners: [Size]) -> Measured {
  claim result.owners == owners and result.is_accurate(district)

  Measured { owners, loads: loads(district, owners), gap: gap(district, owners) }
}

spec fn OldPlan.is_accurate(self, district: District) -> Bool {
  are_partial_loads(district, @owners, @loads) and is_spread(@loads, @gap)
}

fn OldPlan.new(district: District, owners: [Size?]) -> OldPlan {
  claim result.owners == owners and result.is_accurate(district)
  claim if not owners.has(none) { is_gap(district, assigned(owners), result.gap) }

  totals = partial_loads(district, owners)
  prove if not owners.has(none) { are_loads(district, assigned(owners), totals) }
  OldPlan { owners, gap: spread(totals), loads: totals }
}

pub fn Comparison.new(district: District, old_plans: OldPlans) -> Comparison {
  claim if succeeds {
    identical(result.district, district) and is_same_plan(result.old_plan.owners, old_plans.traded)
  }

  claim if succeeds { result.limit is none and result.held.is_empty() }
  claim if is_valid(district, old_plans.traded) { succeeds }

  // Rule 5.
  claim succeeds == has_valid_plan(district)

  // The new plan is what comes of the growth, and of the old plan if that's valid.
  claim if succeeds and is_valid(district, old_plans.traded) {
    any improve_on(_, traded, grown) returned best {
      traded.owners == old_plans.traded and grown == old_plans.grown and result.new_plan == best
    }
  }

  claim if succeeds and not is_valid(district, old_plans.traded) {
    any mend_growth(_, grown) returned repaired {
      grown == old_plans.grown and any rebalance(_, start) returned owners {
        start == repaired and result.new_plan.owners == owners
      }
    }
  }

  old_plan = OldPlan(district, as_partial(old_plans.traded))
  old_fault = first_fault(district, old_plans.traded)
  new_plan = if old_fault is none {
    improve_on(district, Measured(district, old_plans.traded), old_plans.grown)
  } else {
    Measured(district, rebalance(district, mend_growth(district, old_plans.grown)))
  }

  Comparison { district, old_plan, old_fault, new_plan, limit: none, held: [] }
}

// Starts from the plan that's in use today, in place of the old module's.
pub fn Comparison.from_current(
  district: District,
  current: [Size?],
  max_changes: Count? = none,
  held: [Size] = [],
) -> Comparison {
  require current.size == district.villages.size
  claim if succeeds {
    identical(result.district, district) and result.old_plan.owners == current
  }

  // Rule 5.
  claim (fails NoValidPlan) == not has_valid_plan(district)

  // Rule 9.
  claim if succeeds and max_changes is some(most) {
    changes_of(current, result.new_plan.owners) <= most
  }

  claim if is_valid(district, assigned(current)) { succeeds }

  // Rule 11, even where some holds can't be kept.
  claim if succeeds {
    if is_valid(district, assigned(current)) {
      moves_none_of(held, assigned(current), result.new_plan.owners)
    } else {
      any repair_current(_, _) returned repaired {
        moves_none_of(held, repaired, result.new_plan.owners)
      }
    }
  }

  // Only the limit and the holds that were given hold back a move.
  claim if succeeds { result.held == held }
  claim if succeeds and result.limit is some(limit) {
    limit.current == current and max_changes == limit.max_changes
  }

  // A refusal for the limit gives the repair's true count, which passes it.
  claim if fails TooManyChanges { count, max_changes: most } {
    max_changes == most and count > most and any repair_current(_, given) returned repaired {
      given == current and count == changes_of(current, repaired)
    }
  }

  // Rule 9. A limit is only refused if it's passed by the plan that's made when there's no limit.
  claim if succeeds and max_changes is none and not is_valid(district, assigned(current)) {
    any repair_current(_, given, kept) returned repaired {
      given == current
        and kept == held
        and result.new_plan.owners == rebalance(district, repaired, none, held)
    }
  }

  claim if fails TooManyChanges { max_changes: most, .. } {
    any repair_current(_, given, kept) returned repaired {
      given == current
        and kept == held
        and changes_of(current, rebalance(district, repaired, none, held)) > most
    }
  }

  old_fault = first_fault(district, assigned(current))
  start = if old_fault is none {
    assigned(current)
  } else {
    repair_current(district, current, held)
  }

  limit = max_changes.map(most => Limit { current, max_changes: most })
  owners = if excess(limit, start) is some(refusal) {
    // Evening out may give enough villages back.
    unlimited = rebalance(district, start, none, held)
    if excess(limit, unlimited) is not none { fail refusal }
    unlimited
  } else {
    rebalance(district, start, limit, held)
  }

  new_plan = Measured(district, owners)
  Comparison { district, old_plan: OldPlan(district, current), old_fault, new_plan, limit, held }
}

// Cluster moves from the growth can get stuck at a wider gap than the old module's trades did. So
// they're made from the old plan too, and the better result wins.
fn improve_on(district: District, old_plan: Measured, grown: [Size]) -> Measured {
  proved require is_valid(district, old_plan.owners) and old_plan.is_accurate(district)
  claim is_valid(district, result.owners) and result.is_accurate(district)
  claim result.gap <= old_plan.gap and is_settled(district, result.owners, none, [])
  claim if is_settled(district, old_plan.owners, none, []) {
    result.owners == old_plan.owners or result.gap < old_plan.gap
  }

  // The narrower gap wins, and a tie goes to the plan that began from the old one.
  claim result.owners == rebalance(district, old_plan.owners)
    or (is_valid(district, grown)
      and result.owners == rebalance(district, grown)
      and result.gap < gap(district, rebalance(district, old_plan.owners)))
  claim if is_valid(district, grown) { result.gap <= gap(district, rebalance(district, grown)) }

  from_old = Measured(district, rebalance(district, old_plan.owners))
  if first_fault(district, grown) is not none { return from_old }

  from_growth = Measured(district, rebalance(district, grown))
  if from_growth.gap < from_old.gap { from_growth } else { from_old }
}

// The villages whose officer isn't the same in both plans.
pub fn Comparison.changed_villages(self) -> List<Size> {
  claim every village: Size {
    result.has(village)
      == (village < @new_plan.owners.size
        and @new_plan.owners.get(village) != (@old_plan.owners.get(village) else none))
  }

  claim every at in 1..result.size { result[at - 1] < result[at] }

  var changed = List<Size>()
  for village, owner in @new_plan.owners {
    if owner != @old_plan.owners[village] { changed.push(village) }
  }

  changed
}

// The held villages that the repair had to hand over.
pub fn Comparison.lost_holds(self) -> List<Size> {
  // Rule 11.
  claim every village: Size {
    result.has(village)
      == (@held.has(village)
        and village < @new_plan.owners.size
        and @new_plan.owners.get(village) != (@old_plan.owners.get(village) else none))
  }

  claim every at in 1..result.size { result[at - 1] < result[at] }

  @changed_villages().filter(village => @held.has(village))
}
