// The usual repair of a current plan. It finds some valid plan, and then goes through what it would
// prefer, most important first. A village is promised to an officer if there's a valid plan that
// keeps that promise along with all the earlier ones. If that would hand over a held village, it
// starts again with the holds.
import ./area { has_route, is_part_of, reachable, routes_remain }
import ./bundles { Goal }
import ./district { District }
import ./hold { can_keep_holds, keeps_holds }
import ./partial { Assignment, claimants, connected_part, give, without }
import ./plan { first_fault, has_valid_plan, is_valid, territory_of }
import ./regrowth { fulfils, plan_keeping, plan_near }
import ./ways { Access, Ways }

part repair/holds, repair/obstacles, repair/preferences

type Repair {
  target: List<Size?>,               // What the searches steer toward. It needn't be valid.
  promises: List<Size?>,             // What has been decided so far.
  owners: List<Size>,                // A valid plan that keeps the promises.
  ruled_out: List<Assignment> = [],  // No valid plan has one of these and keeps the promises.
  is_tangled: Bool = false,          // Whether a search to keep the promises has given up.
}

// Whether a plan is valid, keeps the promises, and has nothing that's been ruled out.
spec fn Repair.allows(self, district: District, owners: [Size]) -> Bool {
  fulfils(district, @promises, owners)
    and every each in @ruled_out { owners.get(each.village) != each.officer }
}

pub fn usual_repair(district: District, current: [Size?], held: [Size] = []) -> List<Size> {
  claim if succeeds { is_valid(district, result) }
  claim succeeds == has_valid_plan(district)
  claim if succeeds and can_keep_holds(district, current, held) {
    keeps_holds(current, held, result)
  }

  baseline = Baseline(district, current)
  var repair = Repair(district, baseline)
  repair.follow_preferences(district, baseline)
  if repair.loses_any(current, held) { repair.redo_with_holds(district, baseline, current, held) }
  if first_fault(district, repair.owners) is not none { panic("a repaired plan is valid") }
  repair.owners
}

fn depot_promises(district: District) -> List<Size?> {
  claim every owners: List<Size> {
    if is_valid(district, owners) { fulfils(district, result, owners) }
  }

  var promises: List<Size?> = List.filled(district.villages.size, none)
  for at, officer in district.officers { give(district, edit promises, officer.depot, at) }
  promises
}

// Starts with only the depots promised. Fails if the district has no valid plan.
fn Repair.new(district: District, baseline: Baseline) -> Repair {
  claim if has_valid_plan(district) { succeeds }

  promises = depot_promises(district)
  target = baseline.target(district, promises)
  owners = first_plan(district, target, promises)
  Repair { target, promises, owners }
}

// Usually nothing stands in the target's way. So one short search tries for all of it that's
// connected, as if that had been promised too.
fn first_plan(district: District, target: [Size?], promises: [Size?]) -> List<Size> {
  claim if has_valid_plan(district) { succeeds }

  var trial_promises = copy promises
  for village, owner in connected_part(district, target) {
    if owner is some(officer) and trial_promises[village] is none {
      give(district, edit trial_promises, village, officer)
    }
  }

  (plan_keeping(district, target, trial_promises, :preference) catch _ { none })
    else plan_near(district, target)
}

// Takes back all promises but the depots, and forgets what was learned while keeping them.
fn Repair.start_over(edit self, district: District) {
  claim every owners: List<Size> {
    if is_valid(district, owners) { @allows(district, owners) }
  }

  @promises = depot_promises(district)
  @ruled_out.clear()
  @is_tangled = false
}

// Promises a village and its cooperative to an officer, unless earlier promises rule that out.
fn Repair.prefer(
  edit self,
  district: District,
  village: Size,
  officer: Size,
  goal: Goal = :preference,
) {
  // A hold is granted if any plan keeps it along with the earlier promises.
  claim if goal is :hold(_) { @grants(old self, district, village, officer) }

  if @promises[village] is not none { return }
  if @owners[village] != officer {
    found = @plan_with(district, village, officer, goal) catch _ { return }
    @owners = found else {
      @is_tangled = true
      return
    }
  }

  give(district, edit @promises, village, officer)
}

// Whether a village has been promised, if an earlier state allowed a plan that gives it to this
// officer. All such plans are still allowed, and no promise has been dropped.
spec fn Repair.grants(
  self,
  earlier: Repair,
  district: District,
  village: Int,
  officer: Int,
) -> Bool {
  every owners: List<Size> {
    if earlier.allows(district, owners) and owners.get(village) == officer {
      @allows(district, owners)
        and @promises[village] is not none
        and every other in 0..owners.size {
          if earlier.promises[other] is not none { @promises[other] is not none }
        }
    }
  }
}

// Searches for a plan that keeps one more promise. If there's no such plan, it notes that and
// fails.
fn Repair.plan_with(
  edit self,
  district: District,
  village: Size,
  officer: Size,
  goal: Goal,
) -> List<Size>? {
  claim @promises == old @promises
  claim if succeeds and result is none { goal is :preference }
  claim every owners: List<Size> {
    if (old self).allows(district, owners) {
      @allows(district, owners) and (succeeds or owners.get(village) != officer)
    }
  }

  var promises = copy @promises
  give(district, edit promises, village, officer)
  prove every owners: List<Size> {
    if fulfils(district, @promises, owners) and owners.get(village) == officer {
      fulfils(district, promises, owners)
    }
  }

  plan_keeping(district, @target, promises, goal) catch e {
    @ruled_out.push(Assignment { village, officer })
    fail e
  }
}
