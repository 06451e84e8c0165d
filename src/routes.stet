// Checks that every village has a route to some depot, which the making of any plan relies on.
import ./area { has_route, reachable, routes_remain }
import ./district { District }
import ./plan { has_valid_plan, is_valid, territory_of }

pub data NoRoute { villages: List<Size> }

pub fn check_routes(district: District) {
  // Rule 5.
  claim if has_valid_plan(district) { succeeds }

  everywhere = List.filled(district.villages.size, true)
  var stranded: List<Size> = List.filled_by(district.villages.size, village => village)
  for at, officer in district.officers {
    invariant every village in stranded {
      0 <= village < everywhere.size and every earlier in district.officers[..at] {
        not has_route(district, everywhere, earlier.depot, village)
      }
    }

    is_reached = reachable(district, everywhere, officer.depot)
    stranded.retain(village => not is_reached[village])
    if stranded.is_empty() { return }
  }

  // In a valid plan, a stranded village would have a route within its own territory.
  prove every owners: List<Size> { not is_valid(district, owners) } by {
    if is_valid(district, owners) {
      owner = owners[stranded[0]]
      routes_remain(
        district,
        territory_of(owners, owner),
        everywhere,
        district.officers[owner].depot,
      )
    }
  }

  fail NoRoute { villages: stranded }
}
