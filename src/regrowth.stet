// Grows territories again from the depots, to get a valid plan that's much like a given one.
import ./area { is_connected, same_roads_connect }
import ./bundles { Goal, find_bundles, search_bundles }
import ./district { District, Village }
import ./partial { as_partial }
import ./plan { first_fault, has_valid_plan, is_valid, territory_of }

// Fails if the district has no valid plan. Every village needs a route to some depot.
pub fn mend_growth(district: District, start: [Size]) -> List<Size> {
  claim if succeeds { is_valid(district, result) }
  claim succeeds == has_valid_plan(district)

  if first_fault(district, start) is none { return start }
  plan_near(district, as_partial(start))
}

// A valid plan that follows `start` where that's easy.
pub fn plan_near(district: District, start: [Size?]) -> List<Size> {
  claim if succeeds { is_valid(district, result) }
  claim succeeds == has_valid_plan(district)

  owners = regrow(district, start, find_bundles(district, start))
  if first_fault(district, owners) is not none {
    panic("a plan that's grown from bundles is valid")
  }

  owners
}

// Whether a plan is valid, and gives each promised village to its officer.
pub spec fn fulfils(district: District, promises: [Size?], owners: [Size]) -> Bool {
  is_valid(district, owners) and promises.size == owners.size and every village in 0..owners.size {
    promises[village] is none or promises[village] == owners[village]
  }
}

// A valid plan that gives each promised village to its officer. The promises have to include the
// depots, and all of a cooperative or none of it. Fails if there's no such plan, and returns none
// if that's too hard to tell for a preference.
pub fn plan_keeping(
  district: District,
  start: [Size?],
  promises: [Size?],
  goal: Goal,
) -> List<Size>? {
  claim every owners: List<Size> {
    if fulfils(district, promises, owners) { succeeds }
  }

  claim if succeeds and result is none { goal is :preference }

  guide = List.filled_by(start.size, village => promises[village] else start[village])
  labels = try search_bundles(tied_to_depots(district, promises), guide, goal)
  regrow(district, guide, labels)
}

// The district as it would be if all that's promised to each officer were one cooperative. Those
// come first, so that the search meets a promise that can't be kept before it does any other work.
fn tied_to_depots(district: District, promises: [Size?]) -> District {
  claim every owners: List<Size> {
    if fulfils(district, promises, owners) { is_valid(result, owners) }
  }

  names = district.officers.map(officer => officer.name)
  var villages = copy district.villages
  for at, edit village in villages {
    village.cooperative = promises[at] else village.cooperative.map(own => Size(names.size + own))
  }

  tied = District(villages, district.roads, district.officers, names + district.cooperatives)
  prove every owners: List<Size> {
    every at in 0..district.officers.size {
      if is_valid(district, owners) {
        is_connected(tied, territory_of(owners, at), district.officers[at].depot)
      }
    }
  } by {
    same_roads_connect(district, tied, territory_of(owners, at), district.officers[at].depot)
  }

  tied
}

// Grows territories from the depots, a whole bundle at a time. An officer takes a village that was
// someone else's in `start` only when nobody can take one of their own.
fn regrow(district: District, start: [Size?], labels: [Size]) -> List<Size> {
  var bundles = List.filled(labels.size, List<Size>())
  for village, label in labels { bundles[label].push(village) }

  var owners: List<Size?> = List.filled(labels.size, none)
  var bids = Deque<(Size, Size)>()
  for at, officer in district.officers {
    for village in bundles[labels[officer.depot]] { owners[village] = at }
  }

  for at, officer in district.officers {
    bid_around(edit bids, district, start, at, bundles[labels[officer.depot]])
  }

  while bids.pop_front() is some((officer, wanted)) {
    if owners[wanted] is not none { continue }
    bundle = bundles[labels[wanted]]
    for village in bundle { owners[village] = officer }
    bid_around(edit bids, district, start, officer, bundle)
  }

  owners.map(owner => owner else panic("every village has a route to a depot"))
}

// Queues an officer's bids for the villages next to a bundle.
fn bid_around(
  edit bids: Deque<(Size, Size)>,
  district: District,
  start: [Size?],
  officer: Size,
  bundle: [Size],
) {
  for village in bundle {
    for next in district.neighbours[village] {
      if start[next] == officer {
        bids.push_front((officer, next))
      } else {
        bids.push_back((officer, next))
      }
    }
  }
}
