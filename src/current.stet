// Repairs the plan that's in use today. Unlike other plans, it may leave villages with no officer.
//
// The usual repair finds some valid plan, and then goes through what it would prefer, most
// important first. A village is promised to an officer if there's a valid plan that keeps that
// promise along with all the earlier ones. If that would hand over a held village, it starts again
// with the holds. A whole handover takes its place if that changes fewer villages.
import graph
import ./area { has_route, is_part_of, reachable, routes_remain }
import ./bundles { Goal }
import ./district { District }
import ./handover { has_none_smaller, smaller_repair }
import ./hold { can_keep_holds, keeps_holds }
import ./limit { changes_of, count_changes }
import ./partial { Assignment, claimants, connected_part, give, without }
import ./plan { first_fault, has_valid_plan, is_valid, territory_of }
import ./regrowth { fulfils, plan_keeping, plan_near }

type Repair {
  wanted: List<Size?>,  // Guides the search, and needn't be valid.
  owners: List<Size>,   // A valid plan that keeps the promises.
  promises: List<Size?>,
  ruled_out: List<Assignment> = [],  // No valid plan has one of these and keeps the promises.
  is_tangled: Bool = false,          // Whether a search to keep the promises has given up.
}

// Whether a plan is valid, keeps the promises, and has nothing that's been ruled out.
spec fn Repair.allows(self, district: District, owners: [Size]) -> Bool {
  fulfils(district, @promises, owners)
    and every each in @ruled_out { owners.get(each.village) != each.officer }
}

// Fails if the district has no valid plan. Every village needs a route to some depot, and each held
// one an officer.
pub fn repair_current(district: District, current: [Size?], held: [Size] = []) -> List<Size> {
  claim if succeeds { is_valid(district, result) }
  claim succeeds == has_valid_plan(district)

  // Rule 11.
  claim if succeeds and can_keep_holds(district, current, held) {
    keeps_holds(current, held, result)
  }

  // Rule 12.
  claim if succeeds {
    has_none_smaller(district, current, held, changes_of(current, result))
  }

  usual = usual_repair(district, current, held)
  smaller_repair(district, current, held, count_changes(current, usual)) else usual
}

fn usual_repair(district: District, current: [Size?], held: [Size] = []) -> List<Size> {
  claim if succeeds { is_valid(district, result) }
  claim succeeds == has_valid_plan(district)
  claim if succeeds and can_keep_holds(district, current, held) {
    keeps_holds(current, held, result)
  }

  var seated = copy current  // With each officer at their own depot.
  for at, officer in district.officers { seated[officer.depot] = at }
  served = connected_part(district, seated)
  promises = depot_promises(district)
  var repair = Repair(district, wanted_plan(district, seated, served, promises), promises)
  repair.follow_preferences(district, seated, served)
  if held.any(village => current[village] != repair.owners[village]) {
    repair = Repair { wanted: repair.wanted, owners: repair.owners, promises }
    promised = repair.hold(district, current, held)
    repair.wanted = wanted_plan(district, seated, served, repair.promises)
    repair.follow_preferences(district, seated, served)
    if promised.any(village => current[village] != repair.owners[village]) {
      panic("a repair keeps its promises")
    }
  }

  if first_fault(district, repair.owners) is not none { panic("a repaired plan is valid") }
  repair.owners
}

fn depot_promises(district: District) -> List<Size?> {
  claim every owners: List<Size> {
    if is_valid(district, owners) { fulfils(district, result, owners) }
  }

  var promises: List<Size?> = List.filled(district.villages.size, none)
  for at, officer in district.officers { give(district, edit promises, officer.depot, at) }
  promises
}

fn Repair.new(district: District, take wanted: List<Size?>, take promises: List<Size?>) -> Repair {
  claim if has_valid_plan(district) { succeeds }

  // Usually nothing stands in the way of the wanted plan, and one short search finds that out.
  var hopes = copy promises
  for village, owner in connected_part(district, wanted) {
    if owner is some(officer) and hopes[village] is none {
      give(district, edit hopes, village, officer)
    }
  }

  owners = (plan_keeping(district, wanted, hopes, :preference) catch _ { none })
    else plan_near(district, wanted)
  Repair { wanted, owners, promises }
}

// Promises each held village that can stay, and returns those. The ones that already do come first,
// so that where holds clash, the usual preferences decide.
fn Repair.hold(edit self, district: District, current: [Size?], held: [Size]) -> List<Size> {
  claim every owners: List<Size> {
    if (old self).allows(district, owners) and keeps_holds(current, held, owners) {
      every village in held { result.has(village) }
    }
  }

  queue = held.sorted_by(village => current[village] != @owners[village])
  for at, village in queue {
    invariant every owners: List<Size> {
      if (old self).allows(district, owners) and keeps_holds(current, held, owners) {
        @allows(district, owners)
          and every earlier in queue[..at] { @promises.get(earlier) is some(some(_)) }
      }
    }

    officer = current[village] else panic("a held village has an officer")
    @win_back(district, village, officer, :hold(village))
  }

  held.filter(village => @promises[village] == current[village])
}

fn Repair.follow_preferences(edit self, district: District, seated: [Size?], served: [Size?]) {
  for anchor in district.anchors() {
    if claimants(seated, district.group(anchor)).size > 1 {
      @settle_split(district, seated, anchor)
    }
  }

  // A cooperative with one officer isn't lost for a village that's cut off, or has only just
  // joined.
  for anchor in district.anchors() {
    members = district.group(anchor)
    officer = claimants(served, members).first() else continue
    if members.any(village => served[village] is none) { @prefer(district, anchor, officer) }
  }

  @keep(district, served)
  @keep(district, connected_part(district, @wanted))
}

fn Repair.settle_split(edit self, district: District, seated: [Size?], anchor: Size) {
  members = district.group(anchor)

  // A scrambled sheet leaves few villages connected, and would send every officer across the
  // district. So once there's a tangle, the villages that are cut off bar the way too.
  others = without(seated, members)
  barriers = if @is_tangled { others } else { connected_part(district, others) }
  for officer in contenders(district, seated, barriers, members) {
    @prefer(district, anchor, officer)
  }
}

// Promises a village and its cooperative to an officer, unless earlier promises rule that out.
fn Repair.prefer(
  edit self,
  district: District,
  village: Size,
  officer: Size,
  goal: Goal = :preference,
) {
  // A hold is granted if any plan keeps it along with the earlier promises.
  claim if goal is :hold(_) { @grants(old self, district, village, officer) }

  if @promises[village] is not none { return }
  if @owners[village] != officer {
    found = @plan_with(district, village, officer, goal) catch _ { return }
    @owners = found else {
      @is_tangled = true
      return
    }
  }

  give(district, edit @promises, village, officer)
}

// Whether a village has been promised, if an earlier state allowed a plan that gives it to this
// officer. All such plans are still allowed, and no promise has been dropped.
spec fn Repair.grants(
  self,
  earlier: Repair,
  district: District,
  village: Int,
  officer: Int,
) -> Bool {
  every owners: List<Size> {
    if earlier.allows(district, owners) and owners.get(village) == officer {
      @allows(district, owners)
        and @promises[village] is not none
        and every other in 0..owners.size {
          if earlier.promises[other] is not none { @promises[other] is not none }
        }
    }
  }
}

// Searches for a plan that keeps one more promise. If there's no such plan, it notes that and
// fails.
fn Repair.plan_with(
  edit self,
  district: District,
  village: Size,
  officer: Size,
  goal: Goal,
) -> List<Size>? {
  claim @promises == old @promises
  claim if succeeds and result is none { goal is :preference }
  claim every owners: List<Size> {
    if (old self).allows(district, owners) {
      @allows(district, owners) and (succeeds or owners.get(village) != officer)
    }
  }

  var promises = copy @promises
  give(district, edit promises, village, officer)
  prove every owners: List<Size> {
    if fulfils(district, @promises, owners) and owners.get(village) == officer {
      fulfils(district, promises, owners)
    }
  }

  plan_keeping(district, @wanted, promises, goal) catch e {
    @ruled_out.push(Assignment { village, officer })
    fail e
  }
}

// Like `prefer`, for villages that may have been lost by the thousand. Those that lie behind one
// obstacle don't each get a search. A split cooperative always does, since whether that search
// gives up decides how the next is settled.
fn Repair.win_back(edit self, district: District, village: Size, officer: Size, goal: Goal) {
  claim if goal is :hold(_) { @grants(old self, district, village, officer) }

  if @promises[village] is not none { return }
  if @owners[village] != officer and not @has_way(district, village, officer) { return }
  @prefer(district, village, officer, goal)
  if @ruled_out.has(Assignment { village, officer }) { @find_obstacles(district, village, officer) }
}

// Whether a road leads to a village from an officer's depot, by way of those that they might have.
fn Repair.has_way(self, district: District, village: Size, officer: Size) -> Bool {
  claim every owners: List<Size> {
    if @allows(district, owners) and owners.get(village) == officer { result }
  }

  is_open = @open_to(district, officer)
  depot = district.officers[officer].depot
  prove every owners: List<Size> {
    if @allows(district, owners) and owners.get(village) == officer {
      has_route(district, is_open, depot, village)
    }
  } by {
    routes_remain(district, territory_of(owners, officer), is_open, depot)
  }

  reachable(district, is_open, depot)[village]
}

fn Repair.open_to(self, district: District, officer: Size) -> List<Bool> {
  claim every owners: List<Size> {
    if @allows(district, owners) { is_part_of(territory_of(owners, officer), result) }
  }

  var is_open = @promises.map(promise => promise is none or promise == officer)
  for each in @ruled_out {
    if each.officer != officer { continue }
    for member in district.group(each.village) { is_open[member] = false }
  }

  is_open
}

// Rules out the villages that an officer can't have on the ways to one that they didn't get, so
// that the rows' order doesn't matter. A search costs more the farther it goes, so these start near
// the depot and take longer and longer strides.
fn Repair.find_obstacles(edit self, district: District, village: Size, officer: Size) {
  claim @promises == old @promises
  claim every owners: List<Size> {
    if (old self).allows(district, owners) { @allows(district, owners) }
  }

  var way = @way_to(district, village, officer), at = 0
  while at < way.size {
    found = @plan_with(district, way[at], officer, :preference) catch _ {
      (way, at) = (@way_to(district, village, officer), 0)
      continue
    }

    if found is none { return }
    at = 2 * at + 1
  }
}

// The fewest villages that an officer would have to gain to get to one, in order from their depot.
fn Repair.way_to(self, district: District, village: Size, officer: Size) -> List<Size> {
  is_open = @open_to(district, officer)
  var search = graph.Search(is_open.size)

  // allow(slow-guard): the list has one item
  search.start([graph.Step { to: district.officers[officer].depot, cost: 0 }])
  while search.next() is some((from, _)) {
    if district.neighbours[from].has(village) {
      path = search.paths.path(from) else panic("the search has reached this village")
      return path.nodes.map(at => Size(at)).filter(at => @owners[at] != officer)
    }

    for to in district.neighbours[from] {
      if not is_open[to] { continue }
      _ = search.relax(graph.Step { to, cost: if @owners[to] == officer { 0 } else { 1 } })
    }
  }

  []
}

// Prefers each of a partial plan's assignments. Those that are already met come first, so that no
// village is won back at the cost of others.
fn Repair.keep(edit self, district: District, partial: [Size?]) {
  for village, owner in partial {
    if owner == @owners[village] { @prefer(district, village, @owners[village]) }
  }

  for village, owner in partial {
    if owner is some(officer) { @win_back(district, village, officer, :preference) }
  }
}

// The claimants who can get to a cooperative without crossing another officer's `barriers`. Taking
// those wouldn't be for keeping it whole, and one mistyped row could cut through the district.
fn contenders(
  district: District,
  seated: [Size?],
  barriers: [Size?],
  members: [Size],
) -> List<Size> {
  claimants(seated, members).filter(officer => {
    is_open =
      List.filled_by(district.villages.size, at => barriers[at] is none or barriers[at] == officer)
    is_reached = reachable(district, is_open, district.officers[officer].depot)
    members.any(village => is_reached[village])
  })
}

// Gives each cooperative to the officer who is promised it, or else who has most of it, of those
// who still serve any.
fn wanted_plan(
  district: District,
  seated: [Size?],
  served: [Size?],
  promises: [Size?],
) -> List<Size?> {
  var wanted = copy seated
  for anchor in district.anchors() {
    members = district.group(anchor)
    serving = claimants(served, members)
    officer = claimants(seated, members).first_where(each => serving.has(each)) else continue
    give(district, edit wanted, anchor, officer)
  }

  for village, promise in promises { wanted[village] = promise else wanted[village] }
  for officer in 0..district.officers.size { bridge_gaps(district, edit wanted, officer) }
  wanted
}

// Gives an officer the villages with no officer that lead to their own, so that a row that's
// missing from the sheet doesn't cost them all that lies behind it.
fn bridge_gaps(district: District, edit owners: [Size?], officer: Size) {
  var search = graph.Search(owners.size)

  // allow(slow-guard): the list has one item
  search.start([graph.Step { to: district.officers[officer].depot, cost: 0 }])
  while search.next() is some((from, gap_count)) {
    if gap_count > 0 and owners[from] == officer {
      path = search.paths.path(from) else panic("the search has reached this village")
      for village in path.nodes { owners[village] = officer }
    }

    for to in district.neighbours[from] {
      if owners[to] is some(other) and other != officer { continue }
      _ = search.relax(graph.Step { to, cost: if owners[to] is none { 1 } else { 0 } })
    }
  }
}
