// A partial plan, such as the one that's in use today, may give a village no officer.
import graph
import ./district { District }

pub data Assignment { village: Size, officer: Size }

pub fn as_partial(owners: [Size]) -> List<Size?> {
  claim is_same_plan(result, owners)

  owners.map(owner => some(owner))
}

pub spec fn is_same_plan(partial: [Size?], owners: [Size]) -> Bool {
  partial.size == owners.size
    and every village in 0..owners.size { partial[village] == owners[village] }
}

// The officers that a partial plan gives. If a village has none, this is too short to be valid.
pub fn assigned(partial: [Size?]) -> List<Size> {
  claim if partial.has(none) { result.size < partial.size } else { is_same_plan(partial, result) }

  partial.filter_map(owner => owner)
}

// Gives an officer a village and its cooperative.
pub fn give(district: District, edit partial: [Size?], village: Size, officer: Size) {
  for member in district.group(village) { partial[member] = officer }
}

pub fn without(partial: [Size?], villages: [Size]) -> List<Size?> {
  var rest = copy partial
  for village in villages { rest[village] = none }
  rest
}

// Takes the officer from each village that doesn't reach their depot within the territory.
pub fn connected_part(district: District, partial: [Size?]) -> List<Size?> {
  reached = graph.reachable(
    district.officers.map(officer => officer.depot),
    from => district.neighbours[from].filter(to => partial[to] == partial[from]),
  )
  List.filled_by(partial.size, village => if reached.has(village) {
    partial[village]
  } else {
    none
  })
}

// The officers who have any of these villages: most first, and in a tie, as they're listed.
pub fn claimants(partial: [Size?], villages: [Size]) -> List<Size> {
  var counts = Map<Size, Int>()
  for officer in villages.filter_map(village => partial[village]) { counts.increment(officer) }
  counts.entry_list().sorted_by(entry => (-entry.value, entry.key)).map(entry => entry.key)
}
