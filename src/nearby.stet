// Finds what's cut off when villages leave a territory. That can usually be seen from the roads
// around them, which saves a search of the whole territory.
import ./area {
  Steps, cut_off, has_route, is_connected, is_explored, is_part_of, is_within, neighbours_agree,
  route_extends, routes_agree, routes_remain, search_is_complete,
}
import ./district { District, has_road }
import ./workload { area_load, load_in }

part proofs/nearby

// The first searches each follow the roads of this many villages. Where roads are close together,
// that's enough to get round a small cluster.
const first_budget = 32

// Every search begins again from nothing. With this growth, all the earlier budgets add up to less
// than a third of the latest. Neither number changes which cluster is found, only how soon.
const budget_growth = 4

// How the remainder of a territory stands. One that's broken may have more villages cut off than
// those that are listed, so the caller takes these away and looks again.
pub type Condition = connected | broken(some_cut_off: List<Size>) | too_light

// Whether there's a floor, and an area has no more sacks than that.
pub spec fn is_too_light(district: District, area: [Bool], floor: Int?) -> Bool {
  floor is some(sacks) and load_in(district, area) <= sacks
}

// Looks at the remainder of a connected territory, once `gone` have left it. If the villages that
// still reach the depot have at most `floor` sacks, it may say just that, and list none.
pub fn survey_remainder(
  district: District,
  territory: [Bool],
  gone: [Size],
  remainder: [Bool],
  depot: Size,
  floor: Int?,
) -> Condition {
  require remainder.size == district.villages.size, depot < remainder.size, remainder[depot]
  proved require is_connected(district, territory, depot) and is_part_of(remainder, territory)
  proved require every village in 0..territory.size {
    if territory[village] { remainder[village] or gone.has(village) }
  }

  claim terminates
  claim if result is :connected { is_connected(district, remainder, depot) }
  claim if result is :broken(villages) {
    not villages.is_empty()
      and not is_connected(district, remainder, depot)
      and every village in villages {
        village < remainder.size
          and remainder[village]
          and not has_route(district, remainder, depot, village)
      }
  }

  claim if result is :too_light {
    every kept: List<Bool> {
      if is_part_of(kept, remainder) and is_connected(district, kept, depot) {
        is_too_light(district, kept, floor)
      }
    }
  }

  // Searches start from each side of the gap and grow together, so the smaller side sets the cost.
  rim = rim_of(district, gone, remainder)
  var budget = first_budget
  while budget * max(rim.size, 1) < remainder.size {
    decreases remainder.size - budget

    for start in rim {
      match search(district, remainder, start, rim, budget) {
        :joined => {
          proof stays_connected(district, territory, remainder, depot, start)
          return :connected
        }
        :piece(villages, is_found) => {
          prove every village in 0..is_found.size {
            if has_route(district, remainder, depot, village) {
              is_found[village] == is_found[depot]
            }
          } by {
            routes_agree(district, remainder, start, depot, village)
          }

          if not is_found[depot] { return :broken(villages) }
          if not (floor is some(sacks) and area_load(district, is_found) <= sacks) {
            return survey_all(district, remainder, depot)
          }

          prove every kept: List<Bool> {
            if is_part_of(kept, remainder) and is_connected(district, kept, depot) {
              is_too_light(district, kept, floor)
            }
          } by {
            routes_remain(district, kept, remainder, depot)
            prove is_part_of(kept, is_found)
          }

          return :too_light
        }
        :unfinished => {}
      }
    }

    budget *= budget_growth
  }

  survey_all(district, remainder, depot)
}

// Searches all of the remainder, for when a search near the gap would be no shorter.
inline fn survey_all(district: District, remainder: [Bool], depot: Size) -> Condition {
  villages = cut_off(district, remainder, depot)
  if villages.is_empty() { :connected } else { :broken(villages) }
}

// The villages of an area that have a road to one of those that are gone.
fn rim_of(district: District, gone: [Size], area: [Bool]) -> List<Size> {
  claim every village in result { village < area.size and area[village] }
  claim every leaver in gone {
    every village in 0..area.size {
      if area[village] and has_road(district.roads, leaver, village) { result.has(village) }
    }
  }

  gone.flat_map(leaver => district.neighbours[leaver]).filter(village => area[village])
}

type Finding =
  | joined                                             // All of the goals can be reached.
  | piece(villages: List<Size>, is_found: List<Bool>)  // These are all that can be reached.
  | unfinished

// Searches an area from `start`, nearest first, and follows the roads of at most `budget` villages.
fn search(district: District, area: [Bool], start: Size, goals: [Size], budget: Int) -> Finding {
  require area.size == district.villages.size, start < area.size, area[start]
  claim terminates
  claim if result is :joined {
    every goal in goals { has_route(district, area, start, goal) }
  }

  claim if result is :piece(villages, is_found) {
    is_found.size == area.size
      and villages.has(start)
      and (every village in villages {
        village < area.size and area[village] and is_found[village]
      })
      and every village in 0..area.size {
        is_found[village] == has_route(district, area, start, village)
      }
  }

  var is_found = List.filled(area.size, false), villages: List<Size> = [start], met_count = 0
  is_found[start] = true
  for at in 0..budget {
    // The list is also the queue: the roads of those before `at` have been followed.
    invariant every village in villages[..at] { is_explored(district, area, is_found, village) }

    if at == villages.size {
      proof search_is_complete(district, area, is_found, start)
      return :piece(villages, is_found)
    }

    current = villages[at]
    for road, next in district.neighbours[current] {
      invariant are_found(district, area, start, villages, is_found)
      invariant every village in villages[..at] { is_explored(district, area, is_found, village) }
      invariant every village in district.neighbours[current][..road] {
        village < area.size and (is_found[village] or not area[village])
      }

      if area[next] and not is_found[next] {
        proof route_extends(district, area, start, current, next)
        is_found[next] = true
        villages.push(next)
      }
    }

    while met_count < goals.size and is_found[goals[met_count]] { met_count += 1 }
    if met_count == goals.size { return :joined }
  }

  :unfinished
}
