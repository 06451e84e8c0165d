// Evens out the workloads of a valid plan by moving clusters from heavier officers to lighter ones.
import ./cluster { Cluster, can_spare, cluster_makes_move, is_cluster_move, move_takes_cluster }
import ./district { District }
import ./hold { moves_none_of }
import ./limit { Limit, excess, is_allowed }
import ./partial { as_partial }
import ./plan { is_valid, mark_territory, territory_of }
import ./workload { are_loads, load_in, load_of, loads }

part proofs/rebalance

type Move {
  owners: List<Size>,  // The plan after the move.
  totals: List<Int>,   // Each officer's load after the move.
  relief: Int,         // How far the heavier of the two officers' loads falls.
}

// Whether no load in `after` is above the heaviest in `before`, or below the lightest.
pub spec fn is_no_worse(district: District, before: [Size], after: [Size]) -> Bool {
  count = district.officers.size
  every officer in 0..count {
    (any heavier in 0..count {
      load_of(district, after, officer) <= load_of(district, before, heavier)
    })
      and any lighter in 0..count {
        load_of(district, after, officer) >= load_of(district, before, lighter)
      }
  }
}

// Whether `next` moves a village's cluster, and so brings its two officers' loads closer.
spec fn is_useful_move(district: District, owners: [Size], village: Int, next: [Size]) -> Bool {
  if not is_cluster_move(district, owners, village, next) { return false }
  (giver, taker) = (owners[village], next[village])
  before = load_of(district, owners, giver) - load_of(district, owners, taker)
  after = load_of(district, next, giver) - load_of(district, next, taker)
  after.abs() < before.abs()
}

spec fn is_available(owners: [Size], next: [Size], limit: Limit?, held: [Size]) -> Bool {
  is_allowed(limit, next) and moves_none_of(held, owners, next)
}

spec fn has_useful_move(
  district: District,
  owners: [Size],
  village: Int,
  limit: Limit?,
  held: [Size],
) -> Bool {
  any next: List<Size> {
    is_useful_move(district, owners, village, next) and is_available(owners, next, limit, held)
  }
}

pub spec fn is_settled(district: District, owners: [Size], limit: Limit?, held: [Size]) -> Bool {
  every village in 0..owners.size { not has_useful_move(district, owners, village, limit, held) }
}

// Makes moves until none is left that the limit and the holds allow.
pub fn rebalance(
  district: District,
  start: [Size],
  limit: Limit? = none,
  held: [Size] = [],
) -> List<Size> {
  proved require is_valid(district, start)
  claim terminates
  claim is_valid(district, result)
  claim is_no_worse(district, start, result)
  claim is_settled(district, result, limit, held)
  claim if is_settled(district, start, limit, held) { result == start }
  claim if is_allowed(limit, start) { is_allowed(limit, result) }

  // Rule 11.
  claim moves_none_of(held, start, result)

  var owners = copy start
  loop {
    decreases sum_of_squares(district, owners)

    // The rules hold all along, and not just at the end.
    invariant is_valid(district, owners) and is_no_worse(district, start, owners)

    villages = worth_moving(district, owners, limit, held)
    if villages.is_empty() { return owners }

    // Each move changes the clusters and loads that the later ones were ranked by.
    spec before = owners
    var totals = loads(district, as_partial(owners))
    for at, village in villages {
      invariant if at == 0 {
        owners == before
      } else {
        sum_of_squares(district, owners) < sum_of_squares(district, before)
      }

      territory = mark_territory(owners, owners[village])
      if best_move(district, owners, totals, territory, village, limit, held) is some(move) {
        proof move_lowers_squares(district, owners, village, move.owners)
        (owners, totals) = (move.owners, move.totals)
      }
    }
  }
}

// The villages whose clusters have a move, with the most relief first.
fn worth_moving(district: District, owners: [Size], limit: Limit?, held: [Size]) -> List<Size> {
  proved require is_valid(district, owners)
  claim result.is_empty() == is_settled(district, owners, limit, held)
  claim every village in result { has_useful_move(district, owners, village, limit, held) }

  totals = loads(district, as_partial(owners))
  var ranked = List<(Int, Size)>()
  for giver in 0..totals.size {
    invariant every entry in ranked { has_useful_move(district, owners, entry.1, limit, held) }

    territory = mark_territory(owners, giver)
    for village, owner in owners {
      invariant if ranked.is_empty() {
        every other in 0..owners.size {
          owners[other] > giver
            or (owners[other] == giver and other >= village)
            or not has_useful_move(district, owners, other, limit, held)
        }
      }

      if owner != giver { continue }
      if best_move(district, owners, totals, territory, village, limit, held) is some(move) {
        ranked.push((-move.relief, village))
      }
    }
  }

  ranked.sorted().map(((_, village)) => village)
}

// Moves a village's cluster to the lightest officer who can take it within the limit, if that
// brings the two officers' loads closer and none of its villages is held.
fn best_move(
  district: District,
  owners: [Size],
  totals: [Int],
  territory: [Bool],
  village: Size,
  limit: Limit?,
  held: [Size],
) -> Move? {
  proved require is_valid(district, owners) and are_loads(district, owners, totals)
  proved require village < owners.size and territory == territory_of(owners, owners[village])
  claim if result is some(move) {
    is_valid(district, move.owners) and is_no_worse(district, owners, move.owners)
  }

  claim if result is some(move) { are_loads(district, move.owners, move.totals) }
  claim if result is some(move) { is_useful_move(district, owners, village, move.owners) }
  claim if result is some(move) { is_available(owners, move.owners, limit, held) }
  claim every next: List<Size> {
    if is_useful_move(district, owners, village, next) and is_available(owners, next, limit, held) {
      result is some(move) and totals[move.owners[village]] <= totals[next[village]]
    }
  }

  // A giver who'd be left with no more than the lightest load has no useful move.
  lightest = totals.min() else panic("a district has an officer")
  prove every next: List<Size> {
    if is_useful_move(district, owners, village, next) {
      can_spare(district, owners, village, territory_of(next, owners[village]))
        and load_in(district, territory_of(next, owners[village])) > lightest
    }
  } by {
    giver_keeps_more(district, owners, village, next)
  }

  cluster = try Cluster.of(district, owners, territory, village, lightest)
  takers = cluster.bordering_officers(district, owners).sorted_by(officer => totals[officer])
  prove every next: List<Size> {
    if is_useful_move(district, owners, village, next) {
      takers.has(next[village])
        and cluster.is_moved(owners, next[village], next)
        and 0 < cluster.sacks < totals[cluster.giver] - totals[next[village]]
    }
  } by {
    move_takes_cluster(district, owners, village, cluster, next)
  }

  for at, taker in takers {
    invariant every next: List<Size> {
      if is_useful_move(district, owners, village, next)
          and is_available(owners, next, limit, held) {
        takers[at..].has(next[village])
      }
    }

    difference = totals[cluster.giver] - totals[taker]
    if not 0 < cluster.sacks < difference { return none }
    next = cluster.moved_to(district, owners, taker) else continue
    if held.any(each => next[each] != owners[each]) { return none }

    // A heavier officer may still take it, if that gives them back their own villages.
    if excess(limit, next) is not none { continue }
    proof cluster_makes_move(district, owners, village, cluster, taker, next)
    var next_totals = copy totals
    next_totals[cluster.giver] -= cluster.sacks
    next_totals[taker] += cluster.sacks
    relief = min(cluster.sacks, difference - cluster.sacks)
    return Move { owners: next, totals: next_totals, relief }
  }

  none
}
