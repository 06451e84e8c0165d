// Chooses how to repair the plan that's in use today. A whole handover takes the place of the usual
// repair if it changes fewer villages.
import ./district { District }
import ./handover { has_none_smaller, smaller_repair }
import ./hold { can_keep_holds, keeps_holds }
import ./limit { changes_of, count_changes }
import ./plan { has_valid_plan, is_valid }
import ./repair { usual_repair }

// Fails if the district has no valid plan. Every village needs a route to some depot, and each held
// one an officer.
pub fn repair_current(district: District, current: [Size?], held: [Size] = []) -> List<Size> {
  claim if succeeds { is_valid(district, result) }
  claim succeeds == has_valid_plan(district)

  // Rule 11.
  claim if succeeds and can_keep_holds(district, current, held) {
    keeps_holds(current, held, result)
  }

  // Rule 12.
  claim if succeeds {
    has_none_smaller(district, current, held, changes_of(current, result))
  }

  usual = usual_repair(district, current, held)
  smaller_repair(district, current, held, count_changes(current, usual)) else usual
}
