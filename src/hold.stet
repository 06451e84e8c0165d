// Which villages are held, and what it means to keep a hold. The villages that are to stay where
// they are form a list named `held`.
import unicode
import ./district { District }
import ./names { village_names_of }
import ./plan { is_valid }

pub spec fn moves_none_of(held: [Size], before: [Size], after: [Size]) -> Bool {
  every village in held { after.get(village) == before.get(village) }
}

// Whether each held village ends with the officer that the current plan gives it.
pub spec fn keeps_holds(current: [Size?], held: [Size], owners: [Size]) -> Bool {
  every village in held {
    village < current.size and village < owners.size and current[village] == owners[village]
  }
}

pub spec fn can_keep_holds(district: District, current: [Size?], held: [Size]) -> Bool {
  any owners: List<Size> {
    is_valid(district, owners) and keeps_holds(current, held, owners)
  }
}

pub data BadHold { message: Text }

// The villages with these names, once each and in the district's order. Each has a current officer.
pub fn find_held(district: District, current: [Size?], names: [Text]) -> List<Size> {
  claim succeeds == every name in names {
    village_names_of(district).find(unicode.trim(name)) is some(village)
      and current.get(village) is some(some(_))
  }

  claim if succeeds {
    result.strictly_sorted((a, b) => a < b) and every village: Size {
      result.has(village) == any name in names {
        village_names_of(district).find(unicode.trim(name)) == village
      }
    }
  }

  village_names = village_names_of(district)
  var held = Set<Size>()
  for at, name in names {
    invariant every each: Size {
      held.has(each)
        == any earlier in names[..at] { village_names.find(unicode.trim(earlier)) == each }
    }

    village = village_names.find(unicode.trim(name))
      else fail BadHold { message: "there's no village named {unicode.trim(name)}" }
    if current[village] is none {
      fail BadHold { message: "{district.villages[village].name} has no current officer" }
    }

    held.add(village)
  }

  held.keys().sorted()
}

// Rule 11. The plan only sees the names through `find_held`.
pub proof fn order_of_holds_is_ignored(district: District, current: [Size?], a: [Text], b: [Text]) {
  require every name in a { b.has(name) }
  require every name in b { a.has(name) }
  claim if find_held(district, current, a) returns first {
    if find_held(district, current, b) returns second { first == second }
  } by {
    if find_held(district, current, a) returns one
        and find_held(district, current, b) returns other {
      same_members_sorted(one, other, (x, y) => x < y)
    }
  }
}
