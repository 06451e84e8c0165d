import random
import ./model
import ./samples { district_of, grid, random_current, random_district, random_held }

// No more holds could have been kept. Split cooperatives then go where they're preferred, and no
// more villages could then have stayed.
fn check_against_model(district: District, current: [Size?], held: [Size] = []) {
  repaired = usual_repair(district, current, held) catch _ {
    expect model.preferred_plans(district, current).is_empty()
    return
  }

  kept = held.filter(at => current[at] == repaired[at])
  if kept != held {
    for other in model.plans_keeping(district, current, kept) {
      expect held.filter(at => current[at] == other[at]) == kept
    }
  }

  plans = model.preferred_plans(district, current, kept)
  expect plans.has(repaired)

  served = model.still_served(district, current)
  stayed = served.filter(at => current[at] == repaired[at])
  for other in plans.filter(owners => stayed.all(at => current[at] == owners[at])) {
    expect served.filter(at => current[at] == other[at]) == stayed
  }
}

test "no valid plan follows the repair's rules better" (seed: u64) {
  district = random_district(seed, max_villages: 9)
  current = random_current(seed, district)
  check_against_model(district, current)
  check_against_model(district, current, random_held(seed, current))
}

test "no valid plan follows the repair's rules better, among scattered cooperatives" (seed: u64) {
  var rng = random.new(seed)
  var places: List<Size> = List.filled_by(10, village => village)
  rng.shuffle(edit places)
  roads = grid(4).filter(((_, to)) => to < 10)
  district =
    district_of([1; 10], roads, places[..2 + rng.below(2)], [copy places[3..6], copy places[6..8]])
  current = random_current(seed, district)
  check_against_model(district, current)
  check_against_model(district, current, random_held(seed, current))
}
