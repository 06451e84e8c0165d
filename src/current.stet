// Repairs the plan that's in use today. Unlike other plans, it may leave villages with no officer.
//
// The usual repair finds some valid plan, and then goes through what it would prefer, most
// important first. A village is promised to an officer if there's a valid plan that keeps that
// promise along with all the earlier ones. If that would hand over a held village, it starts again
// with the holds. A whole handover takes its place if that changes fewer villages.
import graph
import ./area { reachable }
import ./bundles { Goal }
import ./district { District }
import ./handover { has_none_smaller, smaller_repair }
import ./hold { can_keep_holds, keeps_holds }
import ./limit { changes_of, count_changes }
import ./plan { first_fault, give, has_valid_plan, is_valid }
import ./repair { fulfils, plan_keeping, plan_near }

type Repair {
  wanted: List<Size?>,  // Guides the search, and needn't be valid.
  owners: List<Size>,   // A valid plan that keeps the promises.
  promises: List<Size?>,
  is_tangled: Bool = false,  // Whether a search to keep the promises has given up.
}

// Fails if the district has no valid plan. Every village needs a route to some depot, and each held
// one an officer.
pub fn repair_current(district: District, current: [Size?], held: [Size] = []) -> List<Size> {
  claim if succeeds { is_valid(district, result) }
  claim succeeds == has_valid_plan(district)

  // Rule 15.
  claim if succeeds and can_keep_holds(district, current, held) {
    keeps_holds(current, held, result)
  }

  // Rule 16.
  claim if succeeds {
    has_none_smaller(district, current, held, changes_of(current, result))
  }

  usual = usual_repair(district, current, held)
  smaller_repair(district, current, held, count_changes(current, usual)) else usual
}

fn usual_repair(district: District, current: [Size?], held: [Size] = []) -> List<Size> {
  claim if succeeds { is_valid(district, result) }
  claim succeeds == has_valid_plan(district)
  claim if succeeds and can_keep_holds(district, current, held) {
    keeps_holds(current, held, result)
  }

  var seated = copy current  // With each officer at their own depot.
  for at, officer in district.officers { seated[officer.depot] = at }
  served = connected_part(district, seated)
  promises = depot_promises(district)
  var repair = Repair(district, wanted_plan(district, seated, served, promises), promises)
  repair.follow_preferences(district, seated, served)
  if held.any(village => current[village] != repair.owners[village]) {
    repair = Repair { wanted: repair.wanted, owners: repair.owners, promises }
    promised = repair.hold(district, current, held)
    repair.wanted = wanted_plan(district, seated, served, repair.promises)
    repair.follow_preferences(district, seated, served)
    if promised.any(village => current[village] != repair.owners[village]) {
      panic("a repair keeps its promises")
    }
  }

  if first_fault(district, repair.owners) is not none { panic("a repaired plan is valid") }
  repair.owners
}

fn depot_promises(district: District) -> List<Size?> {
  claim every owners: List<Size> {
    if is_valid(district, owners) { fulfils(district, result, owners) }
  }

  var promises: List<Size?> = List.filled(district.villages.size, none)
  for at, officer in district.officers { give(district, edit promises, officer.depot, at) }
  promises
}

fn Repair.new(district: District, take wanted: List<Size?>, take promises: List<Size?>) -> Repair {
  claim if has_valid_plan(district) { succeeds }

  // Usually nothing stands in the way of the wanted plan, and one short search finds that out.
  var hopes = copy promises
  for village, owner in connected_part(district, wanted) {
    if owner is some(officer) and hopes[village] is none {
      give(district, edit hopes, village, officer)
    }
  }

  owners = (plan_keeping(district, wanted, hopes, :preference) catch _ { none })
    else plan_near(district, wanted)
  Repair { wanted, owners, promises }
}

// Promises each held village that can stay, and returns those. The ones that already do come first,
// so that where holds clash, the usual preferences decide.
fn Repair.hold(edit self, district: District, current: [Size?], held: [Size]) -> List<Size> {
  claim every owners: List<Size> {
    if fulfils(district, old @promises, owners) and keeps_holds(current, held, owners) {
      every village in held { result.has(village) }
    }
  }

  queue = held.sorted_by(village => current[village] != @owners[village])
  for at, village in queue {
    invariant every owners: List<Size> {
      if fulfils(district, old @promises, owners) and keeps_holds(current, held, owners) {
        fulfils(district, @promises, owners)
          and every earlier in queue[..at] { @promises.get(earlier) is some(some(_)) }
      }
    }

    officer = current[village] else panic("a held village has an officer")
    @prefer(district, village, officer, :hold(village))
  }

  held.filter(village => @promises[village] == current[village])
}

fn Repair.follow_preferences(edit self, district: District, seated: [Size?], served: [Size?]) {
  for members in district.members {
    if claimants(seated, members).size > 1 { @settle_split(district, seated, members) }
  }

  // A cooperative with one officer isn't lost for a village that's cut off, or has only just
  // joined.
  for members in district.members {
    officer = claimants(served, members).first() else continue
    if members.any(village => served[village] is none) { @prefer(district, members[0], officer) }
  }

  @keep(district, served)
  @keep(district, connected_part(district, @wanted))
}

fn Repair.settle_split(edit self, district: District, seated: [Size?], members: [Size]) {
  // A scrambled sheet leaves few villages connected, and would send every officer across the
  // district. So once there's a tangle, the villages that are cut off bar the way too.
  others = without(seated, members)
  barriers = if @is_tangled { others } else { connected_part(district, others) }
  for officer in contenders(district, seated, barriers, members) {
    @prefer(district, members[0], officer)
  }
}

// Promises a village and its cooperative to an officer, unless earlier promises rule that out.
fn Repair.prefer(
  edit self,
  district: District,
  village: Size,
  officer: Size,
  goal: Goal = :preference,
) {
  // A hold is granted if any plan keeps it along with the earlier promises.
  claim every owners: List<Size> {
    if goal is :hold(_)
        and fulfils(district, old @promises, owners)
        and owners.get(village) == officer {
      fulfils(district, @promises, owners)
        and @promises[village] is not none
        and every other in 0..owners.size {
          if (old @promises)[other] is not none { @promises[other] is not none }
        }
    }
  }

  if @promises[village] is not none { return }
  if @owners[village] != officer {
    var promises = copy @promises
    give(district, edit promises, village, officer)
    prove every owners: List<Size> {
      if fulfils(district, @promises, owners) and owners.get(village) == officer {
        fulfils(district, promises, owners)
      }
    }

    found = plan_keeping(district, @wanted, promises, goal) catch _ { return }
    @owners = found else {
      @is_tangled = true
      return
    }
  }

  give(district, edit @promises, village, officer)
}

// Prefers each of a partial plan's assignments. Those that are already met come first, so that no
// village is won back at the cost of others.
fn Repair.keep(edit self, district: District, partial: [Size?]) {
  for village, owner in partial {
    if owner == @owners[village] { @prefer(district, village, @owners[village]) }
  }

  for village, owner in partial {
    if owner is some(officer) { @prefer(district, village, officer) }
  }
}

// The officers who have any of these villages: most first, and in a tie, as they're listed.
fn claimants(partial: [Size?], villages: [Size]) -> List<Size> {
  var counts = Map<Size, Int>()
  for officer in villages.filter_map(village => partial[village]) { counts.increment(officer) }
  counts.entry_list().sorted_by(entry => (-entry.value, entry.key)).map(entry => entry.key)
}

// The claimants who can get to a cooperative without crossing another officer's `barriers`. Taking
// those wouldn't be for keeping it whole, and one mistyped row could cut through the district.
fn contenders(
  district: District,
  seated: [Size?],
  barriers: [Size?],
  members: [Size],
) -> List<Size> {
  claimants(seated, members).filter(officer => {
    is_open =
      List.filled_by(district.villages.size, at => barriers[at] is none or barriers[at] == officer)
    is_reached = reachable(district, is_open, district.officers[officer].depot)
    members.any(village => is_reached[village])
  })
}

fn without(partial: [Size?], villages: [Size]) -> List<Size?> {
  var rest = copy partial
  for village in villages { rest[village] = none }
  rest
}

// Takes the officer from each village that doesn't reach their depot within the territory.
fn connected_part(district: District, partial: [Size?]) -> List<Size?> {
  reached = graph.reachable(
    district.officers.map(officer => officer.depot),
    from => district.neighbours[from].filter(to => partial[to] == partial[from]),
  )
  List.filled_by(partial.size, village => if reached.has(village) {
    partial[village]
  } else {
    none
  })
}

// Gives each cooperative to the officer who is promised it, or else who has most of it, of those
// who still serve any.
fn wanted_plan(
  district: District,
  seated: [Size?],
  served: [Size?],
  promises: [Size?],
) -> List<Size?> {
  var wanted = copy seated
  for members in district.members {
    serving = claimants(served, members)
    officer = claimants(seated, members).first_where(each => serving.has(each)) else continue
    give(district, edit wanted, members[0], officer)
  }

  for village, promise in promises { wanted[village] = promise else wanted[village] }
  for officer in 0..district.officers.size { bridge_gaps(district, edit wanted, officer) }
  wanted
}

// Gives an officer the villages with no officer that lead to their own, so that a row that's
// missing from the sheet doesn't cost them all that lies behind it.
fn bridge_gaps(district: District, edit owners: [Size?], officer: Size) {
  var search = graph.Search(owners.size)

  // allow(slow-guard): the list has one item
  search.start([graph.Step { to: district.officers[officer].depot, cost: 0 }])
  while search.next() is some((from, gap_count)) {
    if gap_count > 0 and owners[from] == officer {
      path = search.paths.path(from) else panic("the search has reached this village")
      for village in path.nodes { owners[village] = officer }
    }

    for to in district.neighbours[from] {
      if owners[to] is some(other) and other != officer { continue }
      _ = search.relax(graph.Step { to, cost: if owners[to] is none { 1 } else { 0 } })
    }
  }
}
