// Repairs the plan that's in use today. Unlike other plans, it may leave villages with no officer.
import graph
import ./district { District }
import ./plan { has_valid_plan, is_valid }
import ./repair { plan_near }

// Fails if the district has no valid plan. Every village needs a route to some depot.
pub fn repair_current(district: District, current: [Size?]) -> List<Size> {
  claim if succeeds { is_valid(district, result) }
  claim succeeds == has_valid_plan(district)

  var wanted = copy current
  for at, officer in district.officers { wanted[officer.depot] = at }
  for officer in 0..district.officers.size { bridge_gaps(district, edit wanted, officer) }
  plan_near(district, wanted)
}

// Gives an officer the villages with no officer that lead to their own, so that a row that's
// missing from the sheet doesn't cost them all that lies behind it.
fn bridge_gaps(district: District, edit owners: [Size?], officer: Size) {
  var search = graph.Search(owners.size)
  search.start([graph.Step { to: district.officers[officer].depot, cost: 0 }])
  while search.next() is some((from, gap_count)) {
    if gap_count > 0 and owners[from] == officer {
      path = search.paths.path(from) else panic("the search has reached this village")
      for village in path.nodes { owners[village] = officer }
    }

    for to in district.neighbours[from] {
      if owners[to] is some(other) and other != officer { continue }
      _ = search.relax(graph.Step { to, cost: if owners[to] is none { 1 } else { 0 } })
    }
  }
}
