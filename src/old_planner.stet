// Calls the old Python module, legacy/territories.py, through the glue in old_planner.py.
import glue
import ./district { District }
import ./plan { first_fault }

pub data OldPlans {
  grown: List<Size>,   // The territories as they were grown.
  traded: List<Size>,  // The old module's final plan, after its border trades.
}

pub port OldPlanner {
  plan(sacks: [Int], neighbours: [List<Size>], cooperatives: [Size?], depots: [Size]) readonly
    -> OldPlans fails glue.LibraryError
}

pub data Failure { message: Text }

// Both plans give every village an officer. They may break any other rule.
pub fn run(district: District) -> OldPlans {
  plans = OldPlanner.plan(
    district.villages.map(village => Int(village.sacks)),
    district.neighbours,
    district.villages.map(village => village.cooperative),
    district.officers.map(officer => officer.depot),
  ) catch e {
    fail Failure { message: e.message }
  }

  if first_fault(district, plans.grown) == :incomplete
      or first_fault(district, plans.traded) == :incomplete {
    fail Failure { message: "it didn't give each village one officer" }
  }

  plans
}
