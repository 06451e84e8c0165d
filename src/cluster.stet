// A village's cluster is all that has to change officer along with it: the rest of its cooperative,
// the villages that reach the depot only through those, their cooperatives in turn, and so on.
import ./area { cut_off, is_connected, is_part_of, neighbours_agree, route_crosses, routes_remain }
import ./district { District, has_road }
import ./nearby { is_too_light, survey_remainder }
import ./plan { is_valid, mark_territory, territory_of }
import ./workload { load_of, sacks_of }

part proofs/cluster

pub data Cluster {
  giver: Size,
  villages: List<Size>,
  sacks: Int,
  remainder: List<Bool>,  // The giver's territory without the cluster.
}

// Whether an officer could keep just this part of their territory.
spec fn can_remain(district: District, owners: [Size], giver: Int, remainder: [Bool]) -> Bool {
  is_whole_part(district, owners, giver, remainder)
    and district.officers.get(giver) is some(officer)
    and officer.depot < remainder.size
    and remainder[officer.depot]
    and is_connected(district, remainder, officer.depot)
}

// Whether an area lies within an officer's territory, and splits no cooperative.
spec fn is_whole_part(district: District, owners: [Size], officer: Int, area: [Bool]) -> Bool {
  area.size == owners.size
    and (every village in 0..area.size {
      if area[village] { owners[village] == officer }
    })
    and every a in 0..area.size {
      every b in 0..area.size {
        if district.share_cooperative(a, b) { area[a] == area[b] }
      }
    }
}

spec fn leaves(owners: [Size], giver: Int, remainder: [Bool], village: Int) -> Bool {
  0 <= village < owners.size
    and village < remainder.size
    and owners[village] == giver
    and not remainder[village]
}

pub spec fn Cluster.can_leave(self, district: District, owners: [Size]) -> Bool {
  can_remain(district, owners, @giver, @remainder) and @is_listed(district, owners)
}

// Whether the villages and sacks are those that the remainder leaves out.
spec fn Cluster.is_listed(self, district: District, owners: [Size]) -> Bool {
  @remainder.size == owners.size
    and (every village: Size {
      @villages.has(village) == leaves(owners, @giver, @remainder, village)
    })
    and @sacks
      == range_list(0, owners.size).sum(village => if leaves(owners, @giver, @remainder, village) {
        sacks_of(district, village)
      } else {
        0
      })
}

// Whether a village's officer could give it up, and keep just the area `kept`.
pub spec fn can_spare(district: District, owners: [Size], village: Int, kept: [Bool]) -> Bool {
  0 <= village < owners.size
    and can_remain(district, owners, owners[village], kept)
    and not kept[village]
}

// Whether `remainder` has all that a village's officer could keep without it.
spec fn keeps_all_it_can(
  district: District,
  owners: [Size],
  village: Int,
  remainder: [Bool],
) -> Bool {
  every kept: List<Bool> {
    if can_spare(district, owners, village, kept) { is_part_of(kept, remainder) }
  }
}

// Whether this is a village, and just those that have to leave with it.
pub spec fn Cluster.is_of(self, district: District, owners: [Size], village: Int) -> Bool {
  @can_leave(district, owners)
    and leaves(owners, @giver, @remainder, village)
    and keeps_all_it_can(district, owners, village, @remainder)
}

// Returns none if the cluster would have the depot in it. With a `floor`, it may also do so if the
// giver would be left with at most that many sacks, which saves listing nearly all of a territory.
// The caller passes the giver's territory, since that takes longer to mark than most clusters take
// to find.
pub fn Cluster.of(
  district: District,
  owners: [Size],
  territory: [Bool],
  village: Size,
  floor: Int? = none,
) -> Cluster? {
  proved require is_valid(district, owners)
    and village < owners.size
    and territory == territory_of(owners, owners[village])
  claim terminates
  claim if result is some(cluster) { cluster.is_of(district, owners, village) }
  claim if result is none {
    every kept: List<Bool> {
      if can_spare(district, owners, village, kept) { is_too_light(district, kept, floor) }
    }
  }

  giver = owners[village]
  depot = district.officers[giver].depot
  var cluster = Cluster { giver, villages: [], sacks: 0, remainder: territory }
  var leaving: List<Size> = [village]
  loop {
    decreases cluster.remainder.count(stays => stays)
    invariant cluster.giver == giver and cluster.is_listed(district, owners)
    invariant leaving.size > 0 and leaving[0] < owners.size and cluster.remainder[leaving[0]]
    invariant every kept: List<Bool> {
      if can_spare(district, owners, village, kept) {
        every leaver in leaving { leaver < kept.size and not kept[leaver] }
      }
    }

    spec before = cluster.remainder
    for at, leaver in leaving {
      invariant is_whole_part(district, owners, giver, cluster.remainder)
      invariant is_part_of(cluster.remainder, before)
        and (at == 0 or not cluster.remainder[leaving[0]])
      invariant leaving[at..].has(village) or not cluster.remainder[village]
      invariant keeps_all_it_can(district, owners, village, cluster.remainder)

      if cluster.remainder[leaver] { cluster.add(district, owners, leaver) }
    }

    if not cluster.remainder[depot] { return none }
    match survey_remainder(district, territory, cluster.villages, cluster.remainder, depot, floor) {
      :connected => break
      :broken(some_cut_off) => leaving = some_cut_off
      :too_light => return none
    }

    // A village that's cut off from this area is cut off from any smaller one.
    prove every kept: List<Bool> {
      if can_spare(district, owners, village, kept) {
        every leaver in leaving { leaver < kept.size and not kept[leaver] }
      }
    } by {
      routes_remain(district, kept, cluster.remainder, depot)
    }
  }

  // The order of the villages breaks a tie between takers.
  cluster.villages.sort()
  cluster
}

// Adds a village and its cooperative.
fn Cluster.add(edit self, district: District, owners: [Size], village: Size) {
  proved require @is_listed(district, owners)
    and is_whole_part(district, owners, @giver, @remainder)
  claim terminates
  claim @giver == old @giver and @is_listed(district, owners)
  claim every other in 0..owners.size {
    @remainder[other]
      == ((old @remainder)[other]
        and other != village
        and not district.share_cooperative(village, other))
  }

  members = district.group(village)
  for at, member in members {
    invariant @giver == old @giver and @is_listed(district, owners)
    invariant every other: Size {
      if other < owners.size {
        @remainder[other] == ((old @remainder)[other] and not members[..at].has(other))
      }
    }

    if not @remainder[member] { continue }
    @remainder[member] = false
    @villages.push(member)
    @sacks += district.villages[member].sacks
  }
}

// Whether `next` is a valid plan in which a village has gone to another officer, along with just
// those that had to leave with it.
pub spec fn is_cluster_move(
  district: District,
  owners: [Size],
  village: Int,
  next: [Size],
) -> Bool {
  0 <= village < owners.size
    and next.size == owners.size
    and is_valid(district, next)
    and next[village] != owners[village]
    and (every other in 0..owners.size {
      next[other] == owners[other]
        or (owners[other] == owners[village] and next[other] == next[village])
    })
    and keeps_all_it_can(district, owners, village, territory_of(next, owners[village]))
}

// Whether `next` is `owners`, except that `taker` has the cluster.
pub spec fn Cluster.is_moved(self, owners: [Size], taker: Int, next: [Size]) -> Bool {
  next.size == owners.size and every village in 0..owners.size {
    next[village]
      == if leaves(owners, @giver, @remainder, village) { taker } else { owners[village] }
  }
}

pub spec fn borders(district: District, owners: [Size], villages: [Size], officer: Int) -> Bool {
  any village in villages {
    any neighbour in 0..owners.size {
      owners[neighbour] == officer and has_road(district.roads, village, neighbour)
    }
  }
}

// The officers whose territories a cluster borders.
pub fn Cluster.bordering_officers(self, district: District, owners: [Size]) -> List<Size> {
  claim every officer: Size {
    result.has(officer) == (officer != @giver and borders(district, owners, @villages, officer))
  }

  var officers = List<Size>()
  for village in @villages {
    spec earlier = officers
    for road, neighbour in district.neighbours[village] {
      invariant every officer: Size {
        officers.has(officer)
          == (earlier.has(officer)
            or (officer != @giver and any other in district.neighbours[village][..road] {
              other < owners.size and owners[other] == officer
            }))
      }

      if owners[neighbour] != @giver { officers.push_unique(owners[neighbour]) }
    }
  }

  officers
}

// The plan in which `taker` has the cluster. A scattered cooperative can put a cluster in several
// pieces, so this is none unless the taker can reach them all.
pub fn Cluster.moved_to(self, district: District, owners: [Size], taker: Size) -> List<Size>? {
  proved require is_valid(district, owners) and @can_leave(district, owners) and taker != @giver
  claim if result is some(next) { @is_moved(owners, taker, next) and is_valid(district, next) }

  claim if result is none {
    every next: List<Size> {
      if @is_moved(owners, taker, next) { not is_valid(district, next) }
    }
  }

  claim if result is some(next) {
    every officer in 0..district.officers.size {
      change = if officer == taker { @sacks } else if officer == @giver { -@sacks } else { 0 }
      load_of(district, next, officer) == load_of(district, owners, officer) + change
    }
  }

  var next = copy owners
  set_all(edit next, @villages, taker)
  depot = district.officers[taker].depot

  // Most clusters lie right on the taker's border, and need no search.
  is_adjacent =
    @villages.all(village => district.neighbours[village].any(other => owners[other] == taker))
  if not is_adjacent and not cut_off(district, mark_territory(next, taker), depot).is_empty() {
    return none
  }

  prove if is_adjacent { is_connected(district, territory_of(next, taker), depot) } by {
    routes_remain(district, territory_of(owners, taker), territory_of(next, taker), depot)
    neighbours_agree(district, territory_of(next, taker), depot)
  }

  prove territory_of(next, @giver) == @remainder
  prove every officer in 0..district.officers.size {
    if officer != taker and officer != @giver {
      territory_of(next, officer) == territory_of(owners, officer)
    }
  }

  next
}

fn set_all<T: Plain>(edit items: [T], positions: [Size], value: T) {
  claim every at in 0..items.size {
    identical(items[at], if positions.has(at) { value } else { (old items)[at] })
  }

  for position in positions { items[position] = value }
}
