// An area is some of a district's villages, held as a flag for each village.
import ./district { District, has_road }

part proofs/area

// Whether at most `steps` roads lead from `start` to `village`, by way of the area's villages
// alone.
pub spec fn is_within(
  district: District,
  area: [Bool],
  start: Int,
  village: Int,
  steps: Int,
) -> Bool {
  claim if result { 0 <= start < area.size and area[start] }
  decreases max(steps + 1, 0)

  if steps < 0 or not 0 <= village < area.size or not area[village] { return false }
  village == start or any previous in 0..area.size {
    has_road(district.roads, previous, village)
      and is_within(district, area, start, previous, steps - 1)
  }
}

pub spec data Steps { count: Int }

pub spec fn has_route(district: District, area: [Bool], start: Int, village: Int) -> Bool {
  any steps: Steps { is_within(district, area, start, village, steps.count) }
}

pub spec fn is_connected(district: District, area: [Bool], start: Int) -> Bool {
  every village in 0..area.size {
    if area[village] { has_route(district, area, start, village) }
  }
}

pub spec fn is_part_of(area: [Bool], larger: [Bool]) -> Bool {
  area.size == larger.size and every village in 0..area.size {
    if area[village] { larger[village] }
  }
}

// The part of an area that can be reached from `start` without leaving it.
pub fn reachable(district: District, area: [Bool], start: Size) -> List<Bool> {
  require area.size == district.villages.size
  claim terminates
  claim result.size == area.size
  claim every village in 0..area.size {
    result[village] == has_route(district, area, start, village)
  }

  claim every village in 0..area.size {
    if result[village] { is_explored(district, area, result, village) }
  }

  var is_reached = List.filled(area.size, false), waiting = List<Size>()
  if not area[start] { return is_reached }
  is_reached[start] = true
  waiting.push(start)
  while not waiting.is_empty() {
    decreases is_reached.count(each => not each) + waiting.size
    invariant every village in waiting { village < area.size and is_reached[village] }
    invariant every village in 0..area.size {
      if is_reached[village] { has_route(district, area, start, village) }
    }

    // So once none is waiting, all that have been reached are explored.
    invariant every village in 0..area.size {
      if is_reached[village] {
        waiting.has(village) or is_explored(district, area, is_reached, village)
      }
    }

    current = waiting.remove(waiting.size - 1)
    spec left = is_reached.count(each => not each) + waiting.size
    for at, next in district.neighbours[current] {
      invariant is_reached.count(each => not each) + waiting.size == left
      invariant every village in 0..area.size {
        if is_reached[village] and village != current {
          waiting.has(village) or is_explored(district, area, is_reached, village)
        }
      }

      invariant every village in district.neighbours[current][..at] {
        village < area.size and (is_reached[village] or not area[village])
      }

      if area[next] and not is_reached[next] {
        proof route_extends(district, area, start, current, next)
        is_reached[next] = true
        waiting.push(next)
      }
    }
  }

  proof search_is_complete(district, area, is_reached, start)
  is_reached
}

// The villages of an area that can't be reached from `start` without leaving it.
pub fn cut_off(district: District, area: [Bool], start: Size) -> List<Size> {
  claim every village: Size {
    result.has(village)
      == (village < area.size and area[village] and not has_route(district, area, start, village))
  }

  claim result.is_empty() == is_connected(district, area, start)

  is_reached = reachable(district, area, start)
  var stranded = List<Size>()
  for village in 0..area.size {
    invariant every other: Size {
      stranded.has(other) == (other < village and area[other] and not is_reached[other])
    }

    if area[village] and not is_reached[village] { stranded.push(village) }
  }

  stranded
}

// Whether all of a village's neighbours in the area have been reached.
pub spec fn is_explored(
  district: District,
  area: [Bool],
  is_reached: [Bool],
  village: Int,
) -> Bool {
  is_reached.size == area.size and every next in 0..area.size {
    if area[next] and has_road(district.roads, village, next) { is_reached[next] }
  }
}
