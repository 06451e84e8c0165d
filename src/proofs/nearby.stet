// Why a search near the villages that have left is enough: a route that ran through them can go
// round.
part of nearby

// Whether a village remains, and has a road to one that has left the territory.
spec fn is_on_rim(district: District, territory: [Bool], remainder: [Bool], village: Int) -> Bool {
  0 <= village < remainder.size
    and remainder.size == territory.size
    and remainder[village]
    and any leaver in 0..remainder.size {
      territory[leaver] and not remainder[leaver] and has_road(district.roads, leaver, village)
    }
}

proof fn stays_connected(
  district: District,
  territory: [Bool],
  remainder: [Bool],
  depot: Int,
  hub: Int,
) {
  require is_connected(district, territory, depot), is_part_of(remainder, territory)
  require 0 <= depot < remainder.size, remainder[depot]
  require every village in 0..remainder.size {
    if is_on_rim(district, territory, remainder, village) {
      has_route(district, remainder, hub, village)
    }
  }

  claim is_connected(district, remainder, depot)

  prove every village in 0..remainder.size {
    if is_on_rim(district, territory, remainder, village) {
      has_route(district, remainder, depot, village) == has_route(district, remainder, depot, hub)
    }
  } by {
    routes_agree(district, remainder, depot, hub, village)
  }

  prove every steps: Steps {
    every village in 0..remainder.size {
      if remainder[village] and is_within(district, territory, depot, village, steps.count) {
        has_route(district, remainder, depot, village)
      }
    }
  } by {
    goes_round(district, territory, remainder, depot, hub, steps.count)
  }
}

// While an old route is among the villages that have left, a new one leads to the hub.
proof fn goes_round(
  district: District,
  territory: [Bool],
  remainder: [Bool],
  depot: Int,
  hub: Int,
  steps: Int,
) {
  require is_part_of(remainder, territory), 0 <= depot < remainder.size, remainder[depot]
  require every village in 0..remainder.size {
    if is_on_rim(district, territory, remainder, village) {
      has_route(district, remainder, depot, village) == has_route(district, remainder, depot, hub)
    }
  }

  claim every village in 0..remainder.size {
    if is_within(district, territory, depot, village, steps) {
      has_route(district, remainder, depot, if remainder[village] { village } else { hub })
    }
  }

  decreases max(steps + 1, 0)

  if steps >= 0 {
    goes_round(district, territory, remainder, depot, hub, steps - 1)
  }

  neighbours_agree(district, remainder, depot)
}

// Whether a list and its flags hold the same villages, which all have a route from `start`.
spec fn are_found(
  district: District,
  area: [Bool],
  start: Size,
  villages: [Size],
  is_found: [Bool],
) -> Bool {
  is_found.size == area.size
    and villages.has(start)
    and (every village in villages {
      village < area.size
        and area[village]
        and is_found[village]
        and has_route(district, area, start, village)
    })
    and every village: Size {
      if village < is_found.size and is_found[village] { villages.has(village) }
    }
}
