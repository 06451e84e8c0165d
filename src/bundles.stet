// A scattered cooperative's officer also needs a corridor of villages that joins it up. Where
// corridors meet, their cooperatives form a bundle that has to share an officer. So a district has
// a valid plan exactly if there are corridors that leave no two depots in one bundle.
//
// Finding those is NP-hard. The search extends each corridor a village at a time, and tells the
// solver whenever that bundles two depots or leaves a cooperative with no route.
import graph
import ./district { District }
import ./solver { Fact, Link, Solver }

// A search that meets this many dead ends tells the user why it's slow, and carries on.
const many_dead_ends = 1000

// `village` is in the cooperative at which the search met its last dead end.
pub data NoValidPlan { village: Size }

// Returns a label for each village, which is the number of one village in its bundle. Each bundle
// is connected by its own roads. Corridors keep within the territories of `start` where that's
// easy.
pub fn find_bundles(district: District, start: [Size]) -> List<Size> {
  var solver = Solver()
  if depot_clash(district, solver) is some((depot, _)) { fail NoValidPlan { village: depot } }

  var agenda = anchors(district), done_count = 0, dead_ends = 0
  while done_count < agenda.size {
    anchor = agenda[done_count]
    if corridor(district, solver, anchor).has_all(Set.of(district.group(anchor))) {
      done_count += 1
      continue
    }

    lesson_count = solver.lesson_count()
    extend_corridor(district, start, edit solver, anchor) catch _ {
      fail NoValidPlan { village: anchor }
    }

    // A dead end may have undone any corridor. Its tangle is solved before the easy ones are
    // redone.
    if solver.lesson_count() > lesson_count {
      agenda.insert(0, agenda.remove(done_count))
      done_count = 0
      dead_ends += 1
      if dead_ends == many_dead_ends {
        place = district.villages[anchor].name
        Log.line(
          "this search may take very long: the cooperatives near {place} are hard to join up"
        )
      }
    }
  }

  var bundles = graph.UnionFind()
  for anchor in agenda {
    for village in corridor(district, solver, anchor) { _ = bundles.union(anchor, village) }
  }

  bundles.labels(district.villages.size)
}

// The first village of each cooperative, which stands for it.
fn anchors(district: District) -> List<Size> {
  district.members.filter_map(villages => villages.first())
}

fn is_in_corridor(district: District, solver: Solver, link: Link) -> Bool {
  district.villages[link.village].cooperative == district.villages[link.anchor].cooperative
    or solver.knows(Fact { link, is_joined: true })
}

// As much of a cooperative and its corridor as is connected to the anchor.
fn corridor(district: District, solver: Solver, anchor: Size) -> Set<Size> {
  graph.reachable(
    [anchor],
    from => district.neighbours[from].filter(village => is_in_corridor(district, solver, Link {
      anchor,
      village,
    })),
  )
}

// Adds a village to an unfinished corridor, or learns why it can't. Either way, no depots clash.
fn extend_corridor(district: District, start: [Size], edit solver: Solver, anchor: Size) {
  match route_onward(district, start, solver, anchor) {
    :through(link) => solver.guess(link)
    :blocked(closures) => solver.reject(closures)
  }

  while depot_clash(district, solver) is some((depot, other_depot)) {
    solver.reject(links_between(district, solver, depot, other_depot))
  }
}

// Ties each cooperative's anchor to its villages, and to those of its corridor.
fn ties(district: District, solver: Solver) -> List<Link> {
  var links = solver.joined_links()
  for villages in district.members {
    for village in villages { links.push(Link { anchor: villages[0], village }) }
  }

  links
}

fn label_bundles(district: District, solver: Solver) -> List<Size> {
  var bundles = graph.UnionFind()
  for link in ties(district, solver) { _ = bundles.union(link.anchor, link.village) }
  bundles.labels(district.villages.size)
}

// Two depots that are in one bundle.
fn depot_clash(district: District, solver: Solver) -> (Size, Size)? {
  labels = label_bundles(district, solver)
  var depots = Map<Size, Size>()
  for officer in district.officers {
    earlier = depots.get_or_insert(labels[officer.depot], officer.depot)
    if earlier != officer.depot { return (earlier, officer.depot) }
  }

  none
}

// The fewest of the solver's facts that put two clashing depots in one bundle.
fn links_between(district: District, solver: Solver, depot: Size, other_depot: Size) -> List<Fact> {
  facts = ties(district, solver).map(link => Fact { link, is_joined: true })
  network = graph.Network.undirected(
    district.villages.size,
    facts.map(fact => (Int(fact.link.anchor), Int(fact.link.village))),
  ) else panic("links are between the district's villages")
  costs: List<u32> = facts.map(fact => if solver.knows(fact) { 1 } else { 0 })
  path = network.shortest_path(depot, other_depot, costs) else panic("the depots are in one bundle")
  path.edges.map(edge => facts[edge]).filter(fact => solver.knows(fact))
}

type Route = through(Link) | blocked(closures: List<Fact>)

// Looks for the next village on the way to a part of the cooperative that isn't yet connected. The
// way goes round large bundles and depots if it can, to leave more freedom to even out workloads.
fn route_onward(district: District, start: [Size], solver: Solver, anchor: Size) -> Route {
  labels = label_bundles(district, solver)
  var tolls = List.filled(labels.size, 0)
  for village, label in labels {
    tolls[label] += if start[village] == start[anchor] { 1 } else { 2 }
  }

  for officer in district.officers { tolls[labels[officer.depot]] += labels.size }
  tolls[labels[anchor]] = 0

  unconnected = Set.of(district.group(anchor)).difference(corridor(district, solver, anchor))
  var search = graph.Search(labels.size), closures = List<Fact>()
  search.start([graph.Step { to: anchor, cost: 0 }])
  while search.next() is some((from, _)) {
    if unconnected.has(from) {
      path = search.paths.path(from) else panic("the search has reached this village")
      way = path.nodes.map(village => Link { anchor, village })
      missing = way.filter(link => not is_in_corridor(district, solver, link))

      // Trying the likeliest dead end first saves guesses that would only be taken back.
      next = missing.max_by(link => solver.suspicion(link)) else panic("the corridor has a gap")
      return :through(next)
    }

    for village in district.neighbours[from] {
      closure = Fact { link: Link { anchor, village }, is_joined: false }
      toll = if labels[village] == labels[from] { 0 } else { tolls[labels[village]] }
      if solver.knows(closure) {
        closures.push(closure)
      } else {
        _ = search.relax(graph.Step { to: village, cost: u32(1 + toll) })
      }
    }
  }

  :blocked(closures)
}
