// A whole handover gives one cooperative, or one village that has none, to one officer, and changes
// nothing else. That's often all that a current plan needs.
import ./district { District }
import ./hold { keeps_holds }
import ./limit { changes_of }
import ./plan { is_valid }

// Whether `owners` is valid, keeps every hold, and only differs from the current plan in a village
// and its cooperative.
spec fn is_whole_repair(
  district: District,
  current: [Size?],
  held: [Size],
  village: Int,
  owners: [Size],
) -> Bool {
  is_valid(district, owners)
    and keeps_holds(current, held, owners)
    and 0 <= village < owners.size
    and current.size == owners.size
    and every other in 0..owners.size {
      other == village
        or district.share_cooperative(village, other)
        or current[other] == owners[other]
    }
}

// Whether no whole handover repairs the current plan with fewer changes than `count`.
pub spec fn has_none_smaller(
  district: District,
  current: [Size?],
  held: [Size],
  count: Int,
) -> Bool {
  every village in 0..current.size {
    every owners: List<Size> {
      if is_whole_repair(district, current, held, village, owners) {
        count <= changes_of(current, owners)
      }
    }
  }
}
