// Districts for the tests.
import random
import ./district { District, Officer, Road, Sacks, Village }

// Villages are named V0, V1 and so on, officers O0, O1, and cooperatives C0, C1.
pub fn district_of(
  sacks: [Sacks],
  roads: [(Size, Size)],
  depots: [Size],
  cooperatives: [List<Size>] = [],
) -> District {
  District(
    List.filled_by(sacks.size, at => Village {
      name: "V{at}",
      sacks: sacks[at],
      cooperative: cooperatives.find_where(members => members.has(at)),
    }),
    roads.map(((from, to)) => Road { from, to }),
    List.filled_by(depots.size, at => Officer { name: "O{at}", depot: depots[at] }),
    List.filled_by(cooperatives.size, at => "C{at}"),
  )
}

// 0 - 1 - 2 - 3
pub const line: List<(Size, Size)> = [(0, 1), (1, 2), (2, 3)]

// 0 - 1 - 3, with 2 up a side road from 1.
pub const fork: List<(Size, Size)> = [(0, 1), (1, 2), (1, 3)]

// Roads that join each of the first `depot_count` villages to all of the rest, so that any officer
// can have any of those.
pub fn open_to_all(depot_count: Size, village_count: Size) -> List<(Size, Size)> {
  var roads = List<(Size, Size)>()
  for depot in 0..depot_count {
    for village in depot_count..village_count { roads.push((depot, village)) }
  }

  roads
}

// A district in which every village has a road to some depot. It may have separate road networks,
// repeated roads, villages with no sacks, and no valid plan.
pub fn random_district(seed: u64, max_villages: Size = 8, max_officers: Size = 3) -> District {
  var rng = random.new(seed)
  count = 1 + rng.below(max_villages)
  officer_count = 1 + rng.below(min(count, max_officers))
  var order: List<Size> = List.filled_by(count, at => at)
  rng.shuffle(edit order)

  var roads = List<(Size, Size)>()
  for at in officer_count..count { roads.push((order[at], order[rng.below(at)])) }
  for _ in 0..rng.below(count + 1) { roads.push((rng.below(count), rng.below(count))) }

  var sacks = List<Sacks>(), cooperatives = List.filled(rng.below(4), List<Size>())
  for village in 0..count {
    sacks.push(rng.below(4) * rng.below(30))
    cooperative = rng.below(5)
    if cooperative < cooperatives.size { cooperatives[cooperative].push(village) }
  }

  district_of(sacks, roads, order[..officer_count], cooperatives)
}

// Territories that were grown with no regard for cooperatives. Then anything from none to most of
// the villages are given to any officer, or to none.
pub fn random_current(seed: u64, district: District) -> List<Size?> {
  var rng = random.new(~seed)
  var owners: List<Size?> = List.filled(district.villages.size, none)
  for at, officer in district.officers { owners[officer.depot] = at }
  while owners.has(none) {
    Road { from, to } = district.roads[rng.below(district.roads.size)]
    (owners[from], owners[to]) = (owners[from] else owners[to], owners[to] else owners[from])
  }

  for _ in 0..rng.below(1 + rng.below(2 * owners.size)) {
    officer = rng.below(district.officers.size + 1)
    owners[rng.below(owners.size)] = if officer < district.officers.size { officer } else { none }
  }

  owners
}

// A district and a plan that was valid, until one of its rows went wrong, one of its roads washed
// out or one of its villages joined a cooperative. Every village still has a road to some depot.
pub fn slipped_district(seed: u64) -> (District, List<Size?>) {
  var rng = random.new(seed)
  side = 4 + rng.below(2)
  var roads = grid(side), order: List<Size> = List.filled_by(side * side, at => at)
  rng.shuffle(edit order)
  depots = order[..2 + rng.below(3)]

  // Only roads that join a village to a territory are needed, and a few others are kept.
  var owners: List<Size?> = List.filled_by(order.size, village => depots.find(village))
  var needed = List<(Size, Size)>(), cooperatives = List.filled(depots.size, List<Size>())
  while owners.has(none) {
    (from, to) = roads[rng.below(roads.size)]
    if (owners[from] is none) == (owners[to] is none) { continue }
    village = if owners[from] is none { from } else { to }
    owner = owners[from] else owners[to] else panic("one end has an officer")
    owners[village] = owner
    needed.push((from, to))
    if rng.below(4) == 0 { cooperatives[owner].push(village) }
  }

  roads.retain(road => needed.has(road) or rng.below(3) == 0)
  (village, officer) = (order[rng.below(order.size)], rng.below(depots.size))
  match rng.below(4) {
    0 => owners[village] = none
    1 => owners[village] = officer
    2 => {
      for edit members in cooperatives { members.retain(member => member != village) }
      cooperatives[officer].push(village)
    }
    else => {
      // The far end gets another road, which may lead to someone else's village.
      (from, to) = roads.remove(rng.below(roads.size))
      roads.extend([(from, depots[officer]), (to, depots[rng.below(depots.size)])])
    }
  }

  (district_of(order.map(_ => Sacks(rng.below(100))), roads, depots, cooperatives), owners)
}

// Anything from none to all of the villages that have an officer, in order.
pub fn random_held(seed: u64, current: [Size?]) -> List<Size> {
  var rng = random.new(seed +% 1), held = List<Size>()
  odds = 1 + rng.below(5)
  for village, owner in current {
    if owner is not none and rng.below(odds) == 0 { held.push(village) }
  }

  held
}

// The roads of a square of villages, which are numbered row by row.
pub fn grid(side: Size) -> List<(Size, Size)> {
  var roads = List<(Size, Size)>()
  for village in 0..side * side {
    if village % side > 0 { roads.push((village - 1, village)) }
    if village >= side { roads.push((village - side, village)) }
  }

  roads
}

// A square district of eight officers, and the valid plan that it's built around. That plan's
// territories wind about each other, and a cooperative's villages may be anywhere in one of them.
pub fn planted_district(seed: u64, side: Size) -> (District, List<Size>) {
  var rng = random.new(seed)
  var order: List<Size> = List.filled_by(side * side, at => at)
  rng.shuffle(edit order)
  depots = order[..8]

  var taken: List<Size?> = List.filled_by(order.size, village => depots.find(village))
  var ways = grid(side), roads = List<(Size, Size)>()
  while taken.has(none) {
    rng.shuffle(edit ways)
    for (from, to) in ways {
      if (taken[from] is none) == (taken[to] is none) { continue }
      owner = taken[from] else taken[to]
      (taken[from], taken[to]) = (owner, owner)
      roads.push((from, to))
    }
  }

  roads.extend(ways[..rng.below(ways.size + 1)])
  owners: List<Size> = taken.filter_map(owner => owner)

  var sacks = List<Sacks>(), cooperatives = List.filled(2 * depots.size, List<Size>())
  for village, owner in owners {
    sacks.push(rng.below(400))

    // A depot's cooperative can't share a corridor with another depot's, which makes for dead ends.
    if depots.has(village) or rng.below(3) == 0 {
      cooperatives[2 * owner + rng.below(2)].push(village)
    }
  }

  (district_of(sacks, roads, depots, cooperatives), owners)
}

// A square of 144 villages and two officers. Each of its 24 cooperatives has some of the villages
// around a centre, so they overlap. It may have no valid plan.
pub fn mingled_district(seed: u64) -> District {
  var rng = random.new(seed)
  side = 12
  villages: List<Size> = List.filled_by(side * side, at => at)
  var cooperatives = List<List<Size>>()
  for _ in 0..24 {
    (row, column) = (rng.below(side), rng.below(side))
    nearby = villages.filter(at => (at / side - row).abs() <= 4 and (at % side - column).abs() <= 4)
    drawn = nearby.filter(_ => rng.below(4) == 0)
    cooperatives.push(drawn.filter(at => not cooperatives.any(members => members.has(at))))
  }

  cooperatives.sort()  // This is the order in which a sheet would name them.
  var order = copy villages
  rng.shuffle(edit order)
  district_of(List.filled(villages.size, 1), grid(side), order[..2], cooperatives)
}
