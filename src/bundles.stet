// A scattered cooperative's officer also needs a corridor of villages that joins it up. Where
// corridors meet, their cooperatives form a bundle that has to share an officer. So a district has
// a valid plan exactly if there are corridors that leave no two depots in one bundle.
//
// Finding those is NP-hard. The search extends each corridor a village at a time, and tells the
// solver whenever that bundles villages that have to be apart, or leaves a cooperative with no
// route.
import graph
import ./area { route_crosses }
import ./district { District, Road, has_road }
import ./plan { has_valid_plan, is_valid, territory_of }
import ./solver { Fact, Link, Solver, all_hold }

part proofs/bundles

// A search that meets this many dead ends tells the user why it's slow, and carries on.
const many_dead_ends = 1000

// Promises to different officers can make the search endless in a district that has an easy plan.
// So a search for what's only preferred gives up, and no refusal rests on it.
const preference_dead_ends = 100

pub type Goal = valid_plan | hold(village: Size) | preference

// `village` is in the cooperative at which the search met its last dead end.
pub data NoValidPlan { village: Size }

// Returns a label for each village, which is the number of one village in its bundle. Each bundle
// is connected by its own roads. Corridors keep within the territories of `start` where that's
// easy.
pub fn find_bundles(district: District, start: [Size?]) -> List<Size> {
  claim if has_valid_plan(district) { succeeds }

  search_bundles(district, start, :valid_plan) else panic("only a preference is given up")
}

// Like `find_bundles`, but gives up with none on a preference that's too hard.
pub fn search_bundles(district: District, start: [Size?], goal: Goal) -> List<Size>? {
  claim if has_valid_plan(district) { succeeds }
  claim if succeeds and result is none { goal is :preference }

  var solver = Solver()
  if depot_clash(district, solver) is some((depot, _)) { fail NoValidPlan { village: depot } }

  var agenda = district.anchors(), done_count = 0, dead_ends = 0
  while done_count < agenda.size {
    // No lesson rules out a valid plan.
    invariant allows_valid_plans(district, solver)

    anchor = agenda[done_count]
    if corridor(district, solver, anchor).has_all(Set.of(district.group(anchor))) {
      done_count += 1
      continue
    }

    lesson_count = solver.lesson_count()
    extend_corridor(district, start, edit solver, anchor) catch _ {
      fail NoValidPlan { village: anchor }
    }

    // A dead end may have undone any corridor. Its tangle is solved before the easy ones are
    // redone.
    if solver.lesson_count() > lesson_count {
      agenda.insert(0, agenda.remove(done_count))
      done_count = 0
      dead_ends += 1
      if goal is :preference and dead_ends == preference_dead_ends { return none }
      if dead_ends == many_dead_ends { warn_of_long_search(district, goal, anchor) }
    }
  }

  var bundles = graph.UnionFind()
  for anchor in agenda {
    for village in corridor(district, solver, anchor) { _ = bundles.union(anchor, village) }
  }

  bundles.labels(district.villages.size)
}

fn warn_of_long_search(district: District, goal: Goal, anchor: Size) {
  if goal is :hold(village) {
    place = district.villages[village].name
    Log.line("this search may take very long: the hold on {place} is hard to keep")
  } else {
    place = district.villages[anchor].name
    Log.line("this search may take very long: the cooperatives near {place} are hard to join up")
  }
}

// A corridor that uses one village of another cooperative is bundled with all of it. So two
// cooperatives have just one link, and what's learned at one village holds wherever they meet.
fn link_to(district: District, anchor: Size, village: Size) -> Link {
  claim every owners: List<Size> {
    if is_valid(district, owners) {
      (owners.get(result.anchor) == owners.get(result.village))
        == (owners.get(anchor) == owners.get(village))
    }
  }

  if district.villages[village].cooperative is none { return Link { anchor, village } }
  other_anchor = district.anchor(village)
  Link { anchor: min(anchor, other_anchor), village: max(anchor, other_anchor) }
}

fn is_in_corridor(solver: Solver, link: Link) -> Bool {
  link.village == link.anchor or solver.knows(Fact { link, is_joined: true })
}

// As much of a cooperative and its corridor as is connected to the anchor.
fn corridor(district: District, solver: Solver, anchor: Size) -> Set<Size> {
  graph.reachable(
    [anchor],
    from => district.neighbours[from].filter(
      village => is_in_corridor(solver, link_to(district, anchor, village))
    ),
  )
}

// Adds a village to an unfinished corridor, or learns why it can't. Either way, no clash is left.
fn extend_corridor(district: District, start: [Size?], edit solver: Solver, anchor: Size) {
  proved require allows_valid_plans(district, solver)
  claim if has_valid_plan(district) { succeeds }
  claim allows_valid_plans(district, solver)

  match route_onward(district, start, solver, anchor) {
    :through(link) => solver.guess(link)
    :blocked(closures) => solver.reject(closures)
  }

  while find_clash(district, solver) is some(facts) {
    invariant allows_valid_plans(district, solver)

    solver.reject(facts)
  }
}

// Facts that put two depots in one bundle, or two villages that are known to be apart.
fn find_clash(district: District, solver: Solver) -> List<Fact>? {
  claim if result is some(facts) { is_dead_end(district, facts) }

  if depot_clash(district, solver) is some((depot, other_depot)) {
    return links_between(district, solver, depot, other_depot)
  }

  closed = solver.closed_links()
  if closed.is_empty() { return none }
  labels = label_bundles(district, solver)
  link = try closed.first_where(each => labels[each.anchor] == labels[each.village])
  links_between(district, solver, link.anchor, link.village) + [Fact { link, is_joined: false }]
}

// Ties each cooperative's anchor to its villages, and to those of its corridor.
fn ties(district: District, solver: Solver) -> List<Link> {
  claim every link in result { is_tied(district, solver, link) }

  var links = solver.joined_links()
  for villages in district.members {
    for village in villages {
      links.push(Link { anchor: district.anchor(village), village })
    }
  }

  links
}

fn label_bundles(district: District, solver: Solver) -> List<Size> {
  claim every owners: List<Size> {
    if keeps_ties(district, solver, owners) {
      every village, label in result { owners.get(village) == owners.get(label) }
    }
  }

  var bundles = graph.UnionFind()
  for link in ties(district, solver) {
    invariant every owners: List<Size> {
      if keeps_ties(district, solver, owners) {
        every village: Size {
          owners.get(village) == owners.get(bundles.smallest_in_set(village))
        }
      }
    }

    _ = bundles.union(link.anchor, link.village)
  }

  bundles.labels(district.villages.size)
}

// Two depots that are in one bundle.
fn depot_clash(district: District, solver: Solver) -> (Size, Size)? {
  claim if result is some((a, b)) {
    are_rivals(district, a, b) and every owners: List<Size> {
      if keeps_ties(district, solver, owners) { owners.get(a) == owners.get(b) }
    }
  }

  labels = label_bundles(district, solver)
  var depots = Map<Size, Size>()
  for officer in district.officers {
    invariant every label, depot in depots {
      depot < labels.size
        and labels[depot] == label
        and any other in district.officers { other.depot == depot }
    }

    earlier = depots.get_or_insert(labels[officer.depot], officer.depot)
    if earlier != officer.depot { return (earlier, officer.depot) }
  }

  none
}

// The fewest of the solver's facts that put two villages in one bundle.
fn links_between(district: District, solver: Solver, from: Size, to: Size) -> List<Fact> {
  claim every owners: List<Size> {
    if is_valid(district, owners) and all_hold(result, owners) {
      owners.get(from) == owners.get(to)
    }
  }

  facts = ties(district, solver).map(link => Fact { link, is_joined: true })
  network = graph.Network.undirected(
    district.villages.size,
    facts.map(fact => (Int(fact.link.anchor), Int(fact.link.village))),
  ) else panic("links are between the district's villages")
  costs: List<u32> = facts.map(fact => if solver.knows(fact) { 1 } else { 0 })
  path = network.shortest_path(from, to, costs) else panic("the villages are in one bundle")
  chain = path.edges.map(edge => facts[edge])

  // The graph library doesn't claim this, and a refusal may rest on it.
  if far_end(from, chain) != to { panic("a path joins its ends") }
  chain.filter(fact => solver.knows(fact))
}

// Where a chain of links leads from `first`, or none if it's broken.
fn far_end(first: Size, chain: [Fact]) -> Size? {
  claim if result is some(last) and every fact in chain { fact.is_joined } {
    every owners: List<Size> {
      if all_hold(chain, owners) { owners.get(first) == owners.get(last) }
    }
  }

  var end = first
  for fact in chain {
    Link { anchor, village } = fact.link
    end = if end == anchor { village } else if end == village { anchor } else { return none }
  }

  end
}

type Route = through(Link) | blocked(closures: List<Fact>)

// Looks for the next village on the way to a part of the cooperative that isn't yet connected. The
// way goes round large bundles and depots if it can, to leave more freedom to even out workloads.
fn route_onward(district: District, start: [Size?], solver: Solver, anchor: Size) -> Route {
  claim if result is :blocked(closures) { is_dead_end(district, closures) }

  labels = label_bundles(district, solver)
  var tolls = List.filled(labels.size, 0)
  for village, label in labels {
    tolls[label] += if start[village] == start[anchor] { 1 } else { 2 }
  }

  for officer in district.officers { tolls[labels[officer.depot]] += labels.size }
  tolls[labels[anchor]] = 0

  unconnected = Set.of(district.group(anchor)).difference(corridor(district, solver, anchor))
  var search = graph.Search(labels.size)
  search.start([graph.Step { to: anchor, cost: 0 }])
  while search.next() is some((from, _)) {
    if unconnected.has(from) {
      path = search.paths.path(from) else panic("the search has reached this village")
      way = path.nodes.map(village => link_to(district, anchor, village))
      missing = way.filter(link => not is_in_corridor(solver, link))

      // Trying the likeliest dead end first saves guesses that would only be taken back.
      next = missing.max_by(link => solver.suspicion(link)) else panic("the corridor has a gap")
      return :through(next)
    }

    for village in district.neighbours[from] {
      closure = Fact { link: link_to(district, anchor, village), is_joined: false }
      toll = if labels[village] == labels[from] { 0 } else { tolls[labels[village]] }
      if not solver.knows(closure) {
        _ = search.relax(graph.Step { to: village, cost: u32(1 + toll) })
      }
    }
  }

  is_reached = List.filled_by(labels.size, village => search.paths.cost(village) is not none)
  closures = closures_around(district, anchor, is_reached)
  :blocked(closures.map(fact => Fact {
    ..fact,
    link: link_to(district, fact.link.anchor, fact.link.village),
  }))
}

// The facts that would shut a corridor inside an area, away from the rest of its cooperative.
fn closures_around(district: District, anchor: Size, area: [Bool]) -> List<Fact> {
  require area.size == district.villages.size, anchor < area.size, area[anchor]
  require district.group(anchor).any(partner => area.get(partner) == false)
  claim is_dead_end(district, result)

  var closures = List<Fact>()
  for at, road in district.roads {
    invariant every closure in closures { closure.link.anchor == anchor and not closure.is_joined }
    invariant every earlier in district.roads[..at] { closes(closures, area, earlier) }

    if area[road.from] == area[road.to] { continue }
    village = if area[road.from] { road.to } else { road.from }
    closures.push(Fact { link: Link { anchor, village }, is_joined: false })
  }

  prove every owners: List<Size> {
    if is_valid(district, owners) { not all_hold(closures, owners) }
  } by {
    territory_leaves(district, owners, area, anchor)
  }

  closures
}
