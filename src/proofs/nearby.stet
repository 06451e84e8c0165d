// Why a search near the villages that have left is enough: a route that ran through them can go
// round.
part of nearby

// Whether a village is in an area, and has a road to one that has left it.
spec fn is_on_rim(district: District, whole: [Bool], area: [Bool], village: Int) -> Bool {
  0 <= village < area.size
    and area.size == whole.size
    and area[village]
    and any leaver in 0..area.size {
      whole[leaver] and not area[leaver] and has_road(district.roads, leaver, village)
    }
}

proof fn stays_connected(district: District, whole: [Bool], area: [Bool], depot: Int, hub: Int) {
  require is_connected(district, whole, depot), is_part_of(area, whole)
  require 0 <= depot < area.size, area[depot]
  require every village in 0..area.size {
    if is_on_rim(district, whole, area, village) { has_route(district, area, hub, village) }
  }

  claim is_connected(district, area, depot)

  prove every village in 0..area.size {
    if is_on_rim(district, whole, area, village) {
      has_route(district, area, depot, village) == has_route(district, area, depot, hub)
    }
  } by {
    routes_agree(district, area, depot, hub, village)
  }

  prove every steps: Steps {
    every village in 0..area.size {
      if area[village] and is_within(district, whole, depot, village, steps.count) {
        has_route(district, area, depot, village)
      }
    }
  } by {
    goes_round(district, whole, area, depot, hub, steps.count)
  }
}

// While an old route is among the villages that have left, a new one leads to the hub.
proof fn goes_round(
  district: District,
  whole: [Bool],
  area: [Bool],
  depot: Int,
  hub: Int,
  steps: Int,
) {
  require is_part_of(area, whole), 0 <= depot < area.size, area[depot]
  require every village in 0..area.size {
    if is_on_rim(district, whole, area, village) {
      has_route(district, area, depot, village) == has_route(district, area, depot, hub)
    }
  }

  claim every village in 0..area.size {
    if is_within(district, whole, depot, village, steps) {
      has_route(district, area, depot, if area[village] { village } else { hub })
    }
  }

  decreases max(steps + 1, 0)

  if steps >= 0 { goes_round(district, whole, area, depot, hub, steps - 1) }
  neighbours_agree(district, area, depot)
}

// Whether a list and its flags hold the same villages, which all have a route from `start`.
spec fn are_found(
  district: District,
  area: [Bool],
  start: Size,
  villages: [Size],
  is_found: [Bool],
) -> Bool {
  is_found.size == area.size
    and villages.has(start)
    and (every village in villages {
      village < area.size
        and area[village]
        and is_found[village]
        and has_route(district, area, start, village)
    })
    and every village: Size {
      if village < is_found.size and is_found[village] { villages.has(village) }
    }
}
