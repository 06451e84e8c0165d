// A slow, plain reading of the spec, for the tests to compare with. It reads a district's villages,
// roads and officers, and calls none of the program's code.
import ./district { District }
import ./limit { Limit }

// The villages that can reach an officer's depot within the territory, without using `closed`.
pub fn served(district: District, owners: [Size], officer: Size, closed: [Size] = []) -> Set<Size> {
  var found = Set.of([district.officers[officer].depot])
  loop {
    before = found.size
    for road in district.roads {
      for (from, to) in [(road.from, road.to), (road.to, road.from)] {
        if found.has(from) and owners[to] == officer and not closed.has(to) { found.add(to) }
      }
    }

    if found.size == before { return found }
  }
}

pub fn is_valid(district: District, owners: [Size]) -> Bool {
  if owners.size != district.villages.size { return false }
  for a, first in district.villages {
    for b, second in district.villages {
      are_partners = first.cooperative is not none and first.cooperative == second.cooperative
      if are_partners and owners[a] != owners[b] { return false }
    }
  }

  var served_count = 0
  for at, officer in district.officers {
    if owners[officer.depot] != at { return false }
    served_count += served(district, owners, at).size
  }

  served_count == owners.size
}

pub fn load(district: District, owners: [Size], officer: Size) -> Int {
  var total = 0
  for at, village in district.villages {
    if owners[at] == officer { total += village.sacks }
  }

  total
}

pub fn gap(district: District, owners: [Size]) -> Int {
  var widest = 0
  for a in 0..district.officers.size {
    for b in 0..district.officers.size {
      widest = max(widest, load(district, owners, a) - load(district, owners, b))
    }
  }

  widest
}

// Every way to share out the villages that leaves each depot with its officer.
pub fn all_plans(district: District) -> List<List<Size>> {
  var plans: List<List<Size>> = [[]]
  for village in 0..district.villages.size {
    choices: List<Size> = if district.officers.find_where(officer => officer.depot == village)
        is some(officer) {
      [officer]
    } else {
      List.filled_by(district.officers.size, at => at)
    }

    plans = plans.flat_map(plan => choices.map(officer => plan + [officer]))
  }

  plans
}

fn cluster(district: District, owners: [Size], first: Size) -> List<Size> {
  var moving: List<Size> = [first]
  loop {
    still_served = served(district, owners, owners[first], closed: moving)
    before = moving.size
    for at, village in district.villages {
      has_moving_partner = village.cooperative is not none
        and moving.any(other => district.villages[other].cooperative == village.cooperative)
      if has_moving_partner or (owners[at] == owners[first] and not still_served.has(at)) {
        moving.push_unique(at)
      }
    }

    if moving.size == before { return moving }
  }
}

// Whether moving some cluster would bring two officers' loads closer, and leave the plan valid.
pub fn has_useful_move(district: District, owners: [Size]) -> Bool {
  for village, giver in owners {
    moving = cluster(district, owners, village)
    for taker in 0..district.officers.size {
      var next = copy owners
      for moved in moving { next[moved] = taker }
      before = load(district, owners, giver) - load(district, owners, taker)
      after = load(district, next, giver) - load(district, next, taker)
      if after.abs() < before.abs() and is_valid(district, next) { return true }
    }
  }

  false
}

// How many villages end with an officer other than the one that the current plan gives them.
pub fn change_count(current: [Size?], owners: [Size]) -> Int {
  List.filled_by(owners.size, at => at).count(at => current[at] != owners[at])
    - current.count(owner => owner is none)
}

// The plan after a village's cluster goes to the lightest officer for whom that's valid, is within
// any limit, and brings the two loads closer. Of officers who tie, it's the one that an earlier row
// leads to. A cluster with a held village in it has no move.
fn moved(
  district: District,
  owners: [Size],
  first: Size,
  limit: Limit?,
  held: [Size],
) -> List<Size>? {
  giver = owners[first]
  moving = cluster(district, owners, first).sorted()
  if moving.any(village => held.has(village)) { return none }
  var takers = List<Size>()
  for village in moving {
    for road in district.roads {
      if road.from == village { takers.push_unique(owners[road.to]) }
      if road.to == village { takers.push_unique(owners[road.from]) }
    }
  }

  for taker in takers.sorted_by(officer => load(district, owners, officer)) {
    var next = copy owners
    for village in moving { next[village] = taker }
    if limit is some(given) and change_count(given.current, next) > given.max_changes { continue }
    before = load(district, owners, giver) - load(district, owners, taker)
    after = load(district, next, giver) - load(district, next, taker)
    if after.abs() < before.abs() and is_valid(district, next) { return next }
  }

  none
}

// Moves clusters in rounds, each of which starts with the move that most lowers the heavier of its
// two officers' loads.
pub fn rebalanced(
  district: District,
  start: [Size],
  limit: Limit? = none,
  held: [Size] = [],
) -> List<Size> {
  var owners = copy start
  loop {
    var reliefs = List<(Size, Int)>()
    for village, giver in owners {
      next = moved(district, owners, village, limit, held) else continue
      heavier = max(load(district, next, giver), load(district, next, next[village]))
      reliefs.push((village, load(district, owners, giver) - heavier))
    }

    if reliefs.is_empty() { return owners }
    for (village, _) in reliefs.sorted_by(((_, relief)) => -relief) {
      if moved(district, owners, village, limit, held) is some(next) { owners = next }
    }
  }
}

// The valid plans in which these villages end with the officers that the current plan gives them.
pub fn plans_keeping(district: District, current: [Size?], kept: [Size]) -> List<List<Size>> {
  all_plans(district)
    .filter(owners => kept.all(at => current[at] == owners[at]) and is_valid(district, owners))
}

// The valid plans that keep every hold, and come of giving one cooperative, or one village that has
// none, to one officer. They're in the order of the villages, and then of the officers.
pub fn whole_handovers(district: District, current: [Size?], held: [Size]) -> List<List<Size>> {
  var plans = List<List<Size>>()
  for first, village in district.villages {
    for officer in 0..district.officers.size {
      var next = copy current
      for at, other in district.villages {
        is_partner = other.cooperative is not none and other.cooperative == village.cooperative
        if at == first or is_partner { next[at] = officer }
      }

      if held.all(at => next[at] == current[at]) { plans.push(next.filter_map(owner => owner)) }
    }
  }

  plans.filter(owners => is_valid(district, owners))
}

// The valid plans that give each split cooperative, in turn, to the officer who has most of it, of
// those who can get to it and can have it while the villages in `kept` stay where they are.
pub fn preferred_plans(
  district: District,
  current: [Size?],
  kept: [Size] = [],
) -> List<List<Size>> {
  var plans = plans_keeping(district, current, kept)
  villages: List<Size> = List.filled_by(current.size, at => at)
  for cooperative in 0..district.cooperatives.size {
    members = villages.filter(at => district.villages[at].cooperative == cooperative)
    holders = members.filter_map(at => current[at]).sorted()
    if holders.first() == holders.last() { continue }
    for officer in holders.sorted_by(holder => -holders.count(other => other == holder)) {
      if not can_get_to(district, current, officer, members) { continue }
      granted = plans.filter(owners => owners[members[0]] == officer)
      if not granted.is_empty() { plans = granted }
    }
  }

  plans
}

// Whether an officer has a way to one of these villages that takes none that another could serve
// without them.
fn can_get_to(district: District, current: [Size?], officer: Size, members: [Size]) -> Bool {
  closed = still_served(district, current, members).filter(at => current[at] != officer)
    + district.officers.map(each => each.depot)
  served(district, List.filled(current.size, officer), officer, closed).has_any(Set.of(members))
}

// The villages that reach their current officer's depot, once each depot has gone to its officer.
pub fn still_served(district: District, current: [Size?], closed: [Size] = []) -> List<Size> {
  var owners: List<Size> = current.map(owner => owner else district.officers.size)
  for at, officer in district.officers { owners[officer.depot] = at }
  List
    .filled_by(district.officers.size, at => served(district, owners, at, closed).keys())
    .flat_map(found => found.filter(village => current[village] == owners[village]))
}
