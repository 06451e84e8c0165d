// How many sacks each officer handles under a plan, and how uneven that is.
import ./district { District }
import ./partial { as_partial, is_same_plan }

pub spec fn sacks_of(district: District, village: Int) -> Int {
  if 0 <= village < district.villages.size { district.villages[village].sacks } else { 0 }
}

pub spec fn load_of(district: District, owners: [Size], officer: Int) -> Int {
  range_list(0, owners.size)
    .sum(village => if owners.get(village) is some(owner) and owner == officer {
      sacks_of(district, village)
    } else {
      0
    })
}

pub spec fn are_loads(district: District, owners: [Size], totals: [Int]) -> Bool {
  totals.size == district.officers.size
    and every officer in 0..totals.size { totals[officer] == load_of(district, owners, officer) }
}

// A village with no officer counts toward nobody's load.
pub spec fn are_partial_loads(district: District, partial: [Size?], totals: [Int]) -> Bool {
  totals.size == district.officers.size and every officer in 0..totals.size {
    totals[officer]
      == range_list(0, partial.size)
        .sum(village => if partial.get(village) is some(some(owner)) and owner == officer {
          sacks_of(district, village)
        } else {
          0
        })
  }
}

// Whether `sacks` is the largest difference between two of the totals.
pub spec fn is_spread(totals: [Int], sacks: Int) -> Bool {
  (every a in totals {
    every b in totals { a - b <= sacks }
  })
    and any a in totals {
      any b in totals { a - b == sacks }
    }
}

// Whether `sacks` is the largest difference between two officers' loads.
pub spec fn is_gap(district: District, owners: [Size], sacks: Int) -> Bool {
  count = district.officers.size
  (every a in 0..count {
    every b in 0..count {
      load_of(district, owners, a) - load_of(district, owners, b) <= sacks
    }
  })
    and any a in 0..count {
      any b in 0..count {
        load_of(district, owners, a) - load_of(district, owners, b) == sacks
      }
    }
}

// Whether two officers' loads are further apart in `other` than any two are in `owners`.
pub spec fn is_narrower(district: District, owners: [Size], other: [Size]) -> Bool {
  count = district.officers.size
  any heavy in 0..count {
    any light in 0..count {
      widest = load_of(district, other, heavy) - load_of(district, other, light)
      every a in 0..count {
        every b in 0..count {
          load_of(district, owners, a) - load_of(district, owners, b) < widest
        }
      }
    }
  }
}

pub fn loads(district: District, partial: [Size?]) -> List<Int> {
  claim are_partial_loads(district, partial, result)
  claim every owners: List<Size> {
    if is_same_plan(partial, owners) { are_loads(district, owners, result) }
  }

  var totals = List.filled(district.officers.size, 0)
  for village, owner in partial {
    if owner is some(officer) { totals[officer] += district.villages[village].sacks }
  }

  totals
}

pub spec fn load_in(district: District, area: [Bool]) -> Int {
  range_list(0, area.size)
    .sum(village => if area.get(village) == true { sacks_of(district, village) } else { 0 })
}

pub fn area_load(district: District, area: [Bool]) -> Int {
  claim result == load_in(district, area)

  var total = 0
  for village, is_inside in area {
    if is_inside { total += district.villages[village].sacks }
  }

  total
}

// Each officer's sacks under a plan, which may be partial, and the gap between them.
pub data Workloads { loads: List<Int>, gap: Int }

pub fn Workloads.new(district: District, partial: [Size?]) -> Workloads {
  claim are_partial_loads(district, partial, result.loads) and is_spread(result.loads, result.gap)
  claim every owners: List<Size> {
    if is_same_plan(partial, owners) {
      are_loads(district, owners, result.loads) and is_gap(district, owners, result.gap)
    }
  }

  totals = loads(district, partial)
  Workloads { gap: spread(totals), loads: totals }
}

pub fn gap(district: District, owners: [Size]) -> Int {
  claim is_gap(district, owners, result)

  Workloads(district, as_partial(owners)).gap
}

fn spread(totals: [Int]) -> Int {
  claim is_spread(totals, result)

  (some(heaviest), some(lightest)) =
    (totals.max(), totals.min()) else panic("a district has an officer")
  heaviest - lightest
}
