// Districts for the tests.
import random
import ./district { District, Officer, Road, Sacks, Village }

// Villages are named V0, V1 and so on, officers O0, O1, and cooperatives C0, C1.
pub fn district_of(
  sacks: [Sacks],
  roads: [(Size, Size)],
  depots: [Size],
  cooperatives: [List<Size>] = [],
) -> District {
  District(
    List.filled_by(sacks.size, at => Village {
      name: "V{at}",
      sacks: sacks[at],
      cooperative: cooperatives.find_where(members => members.has(at)),
    }),
    roads.map(((from, to)) => Road { from, to }),
    List.filled_by(depots.size, at => Officer { name: "O{at}", depot: depots[at] }),
    List.filled_by(cooperatives.size, at => "C{at}"),
  )
}

// 0 - 1 - 2 - 3
pub const line: List<(Size, Size)> = [(0, 1), (1, 2), (2, 3)]

// 0 - 1 - 3, with 2 up a side road from 1.
pub const fork: List<(Size, Size)> = [(0, 1), (1, 2), (1, 3)]

// Roads that join each of the first `depot_count` villages to all of the rest, so that any officer
// can have any of those.
pub fn open_to_all(depot_count: Size, village_count: Size) -> List<(Size, Size)> {
  var roads = List<(Size, Size)>()
  for depot in 0..depot_count {
    for village in depot_count..village_count { roads.push((depot, village)) }
  }

  roads
}

// A district in which every village has a road to some depot. It may have separate road networks,
// repeated roads, villages with no sacks, and no valid plan.
pub fn random_district(seed: u64, max_villages: Size = 8, max_officers: Size = 3) -> District {
  var rng = random.new(seed)
  count = 1 + rng.below(max_villages)
  officer_count = 1 + rng.below(min(count, max_officers))
  var order: List<Size> = List.filled_by(count, at => at)
  rng.shuffle(edit order)

  var roads = List<(Size, Size)>()
  for at in officer_count..count { roads.push((order[at], order[rng.below(at)])) }
  for _ in 0..rng.below(count + 1) { roads.push((rng.below(count), rng.below(count))) }

  var sacks = List<Sacks>(), cooperatives = List.filled(rng.below(4), List<Size>())
  for village in 0..count {
    sacks.push(rng.below(4) * rng.below(30))
    cooperative = rng.below(5)
    if cooperative < cooperatives.size { cooperatives[cooperative].push(village) }
  }

  district_of(sacks, roads, order[..officer_count], cooperatives)
}

// The roads of a square of villages, which are numbered row by row.
pub fn grid(side: Size) -> List<(Size, Size)> {
  var roads = List<(Size, Size)>()
  for village in 0..side * side {
    if village % side > 0 { roads.push((village - 1, village)) }
    if village >= side { roads.push((village - side, village)) }
  }

  roads
}
