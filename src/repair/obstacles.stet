// Skips the searches that are hopeless, because a village lies behind one that its officer can't
// have. Only searches that would have failed are left out.
part of repair

// Like `prefer`, for villages that may have been lost by the thousand. Those that lie behind one
// obstacle don't each get a search. A split cooperative always does, since whether that search
// gives up decides how the next is settled.
fn Repair.win_back(edit self, district: District, village: Size, officer: Size, goal: Goal) {
  claim if goal is :hold(_) { @grants(old self, district, village, officer) }

  if @promises[village] is not none { return }
  if @owners[village] != officer and not @has_way(district, village, officer) { return }
  @prefer(district, village, officer, goal)
  if @ruled_out.has(Assignment { village, officer }) { @find_obstacles(district, village, officer) }
}

// Whether a road leads to a village from an officer's depot, by way of those that they might have.
fn Repair.has_way(self, district: District, village: Size, officer: Size) -> Bool {
  claim every owners: List<Size> {
    if @allows(district, owners) and owners.get(village) == officer { result }
  }

  is_open = @open_to(district, officer)
  depot = district.officers[officer].depot
  prove every owners: List<Size> {
    if @allows(district, owners) and owners.get(village) == officer {
      has_route(district, is_open, depot, village)
    }
  } by {
    routes_remain(district, territory_of(owners, officer), is_open, depot)
  }

  reachable(district, is_open, depot)[village]
}

fn Repair.open_to(self, district: District, officer: Size) -> List<Bool> {
  claim every owners: List<Size> {
    if @allows(district, owners) { is_part_of(territory_of(owners, officer), result) }
  }

  var is_open = @promises.map(promise => promise is none or promise == officer)
  for each in @ruled_out {
    if each.officer != officer { continue }
    for member in district.group(each.village) { is_open[member] = false }
  }

  is_open
}

// Rules out the villages that an officer can't have on the ways to one that they didn't get, so
// that the rows' order doesn't matter. A search costs more the farther it goes, so these start near
// the depot and take longer and longer strides.
fn Repair.find_obstacles(edit self, district: District, village: Size, officer: Size) {
  claim @promises == old @promises
  claim every owners: List<Size> {
    if (old self).allows(district, owners) { @allows(district, owners) }
  }

  var way = @way_to(district, village, officer), at = 0
  while at < way.size {
    found = @plan_with(district, way[at], officer, :preference) catch _ {
      (way, at) = (@way_to(district, village, officer), 0)
      continue
    }

    if found is none { return }
    at = 2 * at + 1
  }
}

// The fewest villages that an officer would have to gain to get to one, in order from their depot.
fn Repair.way_to(self, district: District, village: Size, officer: Size) -> List<Size> {
  is_open = @open_to(district, officer)
  var ways = Ways(district, officer)
  while ways.next(district, at => @access(is_open, officer, at)) is some((from, _)) {
    if district.neighbours[from].has(village) {
      return ways.to(from).filter(at => @owners[at] != officer)
    }
  }

  []
}

fn Repair.access(self, is_open: [Bool], officer: Size, village: Size) -> Access {
  if not is_open[village] { :barred } else if @owners[village] == officer { :own } else { :gained }
}
