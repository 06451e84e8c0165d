// What it means to keep a hold. The villages that are to stay where they are form a list named
// `held`.
import ./district { District }
import ./plan { is_valid }

pub spec fn moves_none_of(held: [Size], before: [Size], after: [Size]) -> Bool {
  every village in held { after.get(village) == before.get(village) }
}

// Whether each held village ends with the officer that the current plan gives it.
pub spec fn keeps_holds(current: [Size?], held: [Size], owners: [Size]) -> Bool {
  every village in held {
    village < current.size and village < owners.size and current[village] == owners[village]
  }
}

pub spec fn can_keep_holds(district: District, current: [Size?], held: [Size]) -> Bool {
  any owners: List<Size> {
    is_valid(district, owners) and keeps_holds(current, held, owners)
  }
}
