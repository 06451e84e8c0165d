// A limit on how many villages may be taken from their current officers.

pub type Count = Int where it >= 0
pub data Limit { current: List<Size?>, max_changes: Count }

// Any whole number will do. One that's too large for an Int allows no more than the largest does.
pub fn parse_count(text: Str) -> Count? {
  if text.to_int() is some(number) { return Count.of(number) }
  if text.is_empty() or not text.bytes.all(byte => byte.is_digit()) { return none }
  Int.max_value()
}

// Only where a village ends counts, and one that had no officer is taken from nobody.
pub spec fn changes_of(current: [Size?], owners: [Size]) -> Int {
  range_list(0, current.size).count(
    village => current.get(village) is some(some(officer)) and owners.get(village) != officer
  )
}

pub fn count_changes(current: [Size?], owners: [Size]) -> Int {
  claim result == changes_of(current, owners)

  var count = 0
  for village, owner in current {
    if owner is some(officer) and owners[village] != officer { count += 1 }
  }

  count
}

pub spec fn is_allowed(limit: Limit?, owners: [Size]) -> Bool {
  given = limit else return true
  changes_of(given.current, owners) <= given.max_changes
}

pub data TooManyChanges { count: Int, max_changes: Int }

// Says by how much a plan passes the limit, if it does.
pub fn excess(limit: Limit?, owners: [Size]) -> TooManyChanges? {
  claim (result is none) == is_allowed(limit, owners)
  claim if result is some(found) {
    limit is some(given)
      and found.count == changes_of(given.current, owners)
      and found.max_changes == given.max_changes
  }

  some(given) = limit else return none
  count = count_changes(given.current, owners)
  if count <= given.max_changes { return none }
  TooManyChanges { count, max_changes: given.max_changes }
}
