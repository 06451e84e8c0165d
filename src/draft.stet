// An attempt at a plan, within the choices that are left. Its territories are connected, but it may
// split cooperatives, and leave villages without an officer.
import ./area { reachable }
import ./choices { Choices, Decision }
import ./district { District }

pub type Draft { pub readonly owners: List<Size?> }

// Each officer keeps what they can of their territory in `start`, and then spreads into the rest.
pub fn Draft.new(district: District, choices: Choices, start: [Size]) -> Draft {
  var owners: List<Size?> = List.filled(start.size, none)
  var frontier = Deque<(Size, Size)>()
  for at, officer in district.officers {
    keepable =
      List.filled_by(start.size, village => start[village] == at and choices.allowed[at][village])
    for village, is_kept in reachable(district, keepable, officer.depot) {
      if not is_kept { continue }
      owners[village] = at
      frontier.push_back((village, at))
    }
  }

  while frontier.pop_front() is some((village, officer)) {
    for next in district.neighbours[village] {
      if owners[next] is not none or not choices.allowed[officer][next] { continue }
      owners[next] = officer
      frontier.push_back((next, officer))
    }
  }

  Draft { owners }
}

// The villages that have no officer, or that share a cooperative with another officer's village.
pub fn Draft.flaws(self, district: District) -> List<Size> {
  var villages = List<Size>()
  for village, owner in @owners {
    if owner is none
        or district.group(village)
          .any(partner => @owners[partner] is not none and @owners[partner] != owner) {
      villages.push(village)
    }
  }

  villages
}

// A step toward mending a flaw. It's always about a village that two or more officers could have,
// so that both it and its denial narrow the choices. The search relies on that to end.
pub fn Draft.remedy(self, district: District, choices: Choices, flaw: Size) -> Decision {
  if @owners[flaw] is none { return @clear_the_way(district, choices, flaw) }

  var shares = List.filled(district.officers.size, 0)
  for member in district.group(flaw) {
    if @owners[member] is some(officer) { shares[officer] += 1 }
  }

  Decision {
    village: flaw,
    officer: shares.find_max_by(share => share) else panic("a district has an officer"),
  }
}

// Finds the nearest territory whose officer could have a stranded village, and gives that officer
// the first village on the way there that's held by someone else.
fn Draft.clear_the_way(self, district: District, choices: Choices, stranded: Size) -> Decision {
  var frontier = Deque<(Size, Size, Size?)>(), seen = Set<(Size, Size)>()
  for officer, area in choices.allowed {
    if area[stranded] { frontier.push_back((officer, stranded, none)) }
  }

  while frontier.pop_front() is some((officer, village, obstacle)) {
    if @owners[village] == officer {
      return Decision {
        village: obstacle else panic("a territory spreads along any free road"),
        officer,
      }
    }

    first_obstacle: Size? = if obstacle is none and @owners[village] is not none {
      village
    } else {
      obstacle
    }

    for next in district.neighbours[village] {
      if choices.allowed[officer][next] and seen.add((officer, next)) {
        frontier.push_back((officer, next, first_obstacle))
      }
    }
  }

  panic("an officer can reach every village that they could have")
}
