// Lemmas about routes: which ones there are when an area changes, and why a search misses none.
part of area

proof fn route_of(district: District, area: [Bool], start: Int, village: Int, steps: Steps) {
  require is_within(district, area, start, village, steps.count)
  claim has_route(district, area, start, village)
}

pub proof fn route_extends(district: District, area: [Bool], start: Int, village: Int, next: Int) {
  require has_route(district, area, start, village), has_road(district.roads, village, next)
  require 0 <= next < area.size, area[next]
  claim has_route(district, area, start, next)

  prove every steps: Steps {
    if is_within(district, area, start, village, steps.count) {
      has_route(district, area, start, next)
    }
  } by {
    route_of(district, area, start, next, Steps { count: steps.count + 1 })
  }
}

proof fn misses_nothing(
  district: District,
  area: [Bool],
  is_reached: [Bool],
  start: Int,
  steps: Int,
) {
  require is_reached.size == area.size, 0 <= start < area.size, is_reached[start]
  require every village in 0..area.size {
    if is_reached[village] { is_explored(district, area, is_reached, village) }
  }

  claim every village in 0..area.size {
    if is_within(district, area, start, village, steps) { is_reached[village] }
  }

  decreases max(steps + 1, 0)

  if steps >= 0 { misses_nothing(district, area, is_reached, start, steps - 1) }
}

// Adding villages to an area cuts none of its routes.
pub proof fn routes_remain(district: District, area: [Bool], larger: [Bool], start: Int) {
  require is_part_of(area, larger)
  claim every village in 0..area.size {
    if has_route(district, area, start, village) { has_route(district, larger, start, village) }
  }

  prove every steps: Steps {
    every village in 0..area.size {
      if is_within(district, area, start, village, steps.count) {
        is_within(district, larger, start, village, steps.count)
      }
    }
  } by {
    stays_within(district, area, larger, start, steps.count)
  }
}

proof fn stays_within(district: District, area: [Bool], larger: [Bool], start: Int, steps: Int) {
  require is_part_of(area, larger)
  claim every village in 0..area.size {
    if is_within(district, area, start, village, steps) {
      is_within(district, larger, start, village, steps)
    }
  }

  decreases max(steps + 1, 0)

  if steps >= 0 { stays_within(district, area, larger, start, steps - 1) }
}

// Of a district, only the roads decide what's connected.
pub proof fn same_roads_connect(district: District, other: District, area: [Bool], start: Int) {
  require other.roads == district.roads, is_connected(district, area, start)
  claim is_connected(other, area, start)

  prove every steps: Steps {
    every village in 0..area.size {
      if is_within(district, area, start, village, steps.count) {
        is_within(other, area, start, village, steps.count)
      }
    }
  } by {
    same_roads_lead(district, other, area, start, steps.count)
  }
}

proof fn same_roads_lead(
  district: District,
  other: District,
  area: [Bool],
  start: Int,
  steps: Int,
) {
  require other.roads == district.roads
  claim every village in 0..area.size {
    if is_within(district, area, start, village, steps) {
      is_within(other, area, start, village, steps)
    }
  }

  decreases max(steps + 1, 0)

  if steps >= 0 { same_roads_lead(district, other, area, start, steps - 1) }
}

// A route that starts in `inner` and ends outside it has a road out of it.
pub proof fn route_crosses(district: District, area: [Bool], inner: [Bool], start: Int, end: Int) {
  require inner.size == area.size, 0 <= start < area.size, 0 <= end < area.size
  require has_route(district, area, start, end), inner[start], not inner[end]
  claim any from in 0..area.size {
    any to in 0..area.size {
      area[from]
        and area[to]
        and inner[from]
        and not inner[to]
        and has_road(district.roads, from, to)
    }
  }

  both = range_list(0, area.size).map(village => area[village] and inner[village])
  if every village in 0..area.size {
    if both[village] { is_explored(district, area, both, village) }
  } {
    prove every steps: Steps { not is_within(district, area, start, end, steps.count) } by {
      misses_nothing(district, area, both, start, steps.count)
    }
  }
}

// Two villages that are joined within an area are reached from the same places.
pub proof fn routes_agree(district: District, area: [Bool], start: Int, a: Int, b: Int) {
  require has_route(district, area, a, b)
  claim has_route(district, area, start, a) == has_route(district, area, start, b)

  prove every steps: Steps {
    if is_within(district, area, a, b, steps.count) {
      has_route(district, area, start, a) == has_route(district, area, start, b)
    }
  } by {
    agree_within(district, area, start, a, steps.count)
  }
}

proof fn agree_within(district: District, area: [Bool], start: Int, a: Int, steps: Int) {
  claim every b in 0..area.size {
    if is_within(district, area, a, b, steps) {
      has_route(district, area, start, a) == has_route(district, area, start, b)
    }
  }

  decreases max(steps + 1, 0)

  if steps >= 0 { agree_within(district, area, start, a, steps - 1) }
  neighbours_agree(district, area, start)
}

pub proof fn neighbours_agree(district: District, area: [Bool], start: Int) {
  claim every a in 0..area.size {
    every b in 0..area.size {
      if area[a] and area[b] and has_road(district.roads, a, b) {
        has_route(district, area, start, a) == has_route(district, area, start, b)
      }
    }
  }

  prove every a in 0..area.size {
    every b in 0..area.size {
      if area[b] and has_road(district.roads, a, b) and has_route(district, area, start, a) {
        has_route(district, area, start, b)
      }
    }
  } by {
    route_extends(district, area, start, a, b)
  }
}

// A search that has explored all that it reached has reached all that it can.
pub proof fn search_is_complete(district: District, area: [Bool], is_reached: [Bool], start: Int) {
  require is_reached.size == area.size, 0 <= start < area.size, is_reached[start]
  require every village in 0..area.size {
    if is_reached[village] { is_explored(district, area, is_reached, village) }
  }

  claim every village in 0..area.size {
    if has_route(district, area, start, village) { is_reached[village] }
  }

  prove every steps: Steps {
    every village in 0..area.size {
      if is_within(district, area, start, village, steps.count) { is_reached[village] }
    }
  } by {
    misses_nothing(district, area, is_reached, start, steps.count)
  }
}
