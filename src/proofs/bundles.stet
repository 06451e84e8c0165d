// Why a district that has a valid plan is never refused. The solver is only told of dead ends that
// no valid plan has, so it goes on allowing every valid plan, and it only fails once it allows
// none.
part of bundles

spec fn allows_valid_plans(district: District, solver: Solver) -> Bool {
  every owners: List<Size> {
    if is_valid(district, owners) { solver.allows(owners) }
  }
}

// Whether these facts aren't all true of any valid plan.
spec fn is_dead_end(district: District, facts: [Fact]) -> Bool {
  every owners: List<Size> {
    if is_valid(district, owners) { not all_hold(facts, owners) }
  }
}

// Whether no valid plan gives two villages the same officer.
spec fn are_rivals(district: District, a: Int, b: Int) -> Bool {
  every owners: List<Size> {
    if is_valid(district, owners) { owners.get(a) != owners.get(b) }
  }
}

spec fn is_tied(district: District, solver: Solver, link: Link) -> Bool {
  district.share_cooperative(link.anchor, link.village)
    or solver.knows(Fact { link, is_joined: true })
}

// Whether a plan gives both ends of every tie the same officer.
spec fn keeps_ties(district: District, solver: Solver, owners: [Size]) -> Bool {
  every link: Link {
    if is_tied(district, solver, link) { owners.get(link.anchor) == owners.get(link.village) }
  }
}

// Whether there's a closure at a road's far end, if the road leaves an area.
spec fn closes(closures: [Fact], area: [Bool], road: Road) -> Bool {
  road.from < area.size
    and road.to < area.size
    and (area[road.from] == area[road.to] or any closure in closures {
      closure.link.village == if area[road.from] { road.to } else { road.from }
    })
}

// If an area has only part of a cooperative, then the cooperative's territory has a road out of it.
proof fn territory_leaves(district: District, owners: [Size], area: [Bool], anchor: Int) {
  require is_valid(district, owners),
    area.size == owners.size,
    0 <= anchor < area.size,
    area[anchor]
  require any partner in 0..area.size {
    district.share_cooperative(anchor, partner) and not area[partner]
  }

  claim any from in 0..area.size {
    any to in 0..area.size {
      area[from]
        and not area[to]
        and owners[to] == owners[anchor]
        and has_road(district.roads, from, to)
    }
  }

  territory = territory_of(owners, owners[anchor])
  depot = district.officers[owners[anchor]].depot
  if not area[depot] {
    route_crosses(district, territory, area.map(is_inside => not is_inside), depot, anchor)
  } else if range_list(0, area.size)
        .first_where(village => territory[village] and not area[village])
      is some(partner) {
    route_crosses(district, territory, area, depot, partner)
  }
}
