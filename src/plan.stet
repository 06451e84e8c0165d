// What makes a plan valid. A plan is a list, named `owners`, that gives each village's officer.
import ./area { cut_off, has_route, is_connected }
import ./district { District }

pub spec fn is_valid(district: District, owners: [Size]) -> Bool {
  assigns_everything(district, owners)
    and has_connected_territories(district, owners)
    and keeps_cooperatives(district, owners)
}

pub spec fn has_valid_plan(district: District) -> Bool {
  any owners: List<Size> { is_valid(district, owners) }
}

// Rule 1: every village has exactly one officer, and no officer loses their depot.
pub spec fn assigns_everything(district: District, owners: [Size]) -> Bool {
  is_complete(district, owners) and every at, officer in district.officers {
    officer.depot < owners.size and owners[officer.depot] == at
  }
}

spec fn is_complete(district: District, owners: [Size]) -> Bool {
  owners.size == district.villages.size and every owner in owners { owner < district.officers.size }
}

// Rule 2: every village can reach its depot by road without leaving its territory.
pub spec fn has_connected_territories(district: District, owners: [Size]) -> Bool {
  every at, officer in district.officers {
    is_connected(district, territory_of(owners, at), officer.depot)
  }
}

// Rule 3: no cooperative is split between officers.
pub spec fn keeps_cooperatives(district: District, owners: [Size]) -> Bool {
  every a in 0..owners.size {
    every b in 0..owners.size {
      if district.share_cooperative(a, b) { owners[a] == owners[b] }
    }
  }
}

pub spec fn territory_of(owners: [Size], officer: Int) -> [Bool] {
  owners.map(owner => owner == officer)
}

pub fn mark_territory(owners: [Size], officer: Size) -> List<Bool> {
  claim result == territory_of(owners, officer)

  owners.map(owner => owner == officer)
}

// A way in which a plan breaks the rules.
pub type Fault =
  | incomplete
  | lost_depot(officer: Size)
  | cut_off(village: Size)
  | split(village: Size, partner: Size)

pub spec fn Fault.is_true(self, district: District, owners: [Size]) -> Bool {
  match self {
    :incomplete => not is_complete(district, owners)
    :lost_depot(at) =>
      district.officers.get(at) is some(officer) and owners.get(officer.depot) != at
    :cut_off(village) => owners.get(village) is some(owner)
      and district.officers.get(owner) is some(officer)
      and not has_route(district, territory_of(owners, owner), officer.depot, village)
    :split(a, b) => district.share_cooperative(a, b) and owners.get(a) != owners.get(b)
  }
}

pub fn first_fault(district: District, owners: [Size]) -> Fault? {
  claim (result is none) == is_valid(district, owners)
  claim if result is some(fault) { fault.is_true(district, owners) }

  if owners.size != district.villages.size or owners.any(owner => owner >= district.officers.size) {
    return :incomplete
  }

  for at, officer in district.officers {
    if owners[officer.depot] != at { return :lost_depot(at) }
    if cut_off(district, mark_territory(owners, at), officer.depot).first() is some(village) {
      return :cut_off(village)
    }
  }

  for village, owner in owners {
    if district.group(village).first_where(each => owners[each] != owner) is some(partner) {
      return :split(village, partner)
    }
  }

  none
}
