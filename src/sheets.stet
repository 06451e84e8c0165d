// Reads a district from its three CSV sheets, and checks it against any list of cooperatives. A
// plan for that district has a sheet of its own.
import csv
import ./district { District, Officer, Road, Sacks, Village }
import ./names { Names, looks_blank, name_key, village_names_of }
import ./routes { check_routes }
import ./rows { BadRow, BadSheet, for_each_row }

// A district is read from three sheets at once, so a mistake in it says which one is at fault.
pub type Sheet = villages | roads | officers
pub data Mistake { sheet: Sheet, message: Text }

// What clerks write for a village with no cooperative, as name keys.
const placeholders: List<Text> = ["n/a", "#n/a", "na", "none", "nil", "-"]

fn is_placeholder(cell: Str) -> Bool { placeholders.has(name_key(cell)) }

fn means_no_cooperative(heading: Str, cell: Str) -> Bool {
  heading == "cooperative" and is_placeholder(cell)
}

type Name = Text where not looks_blank(it), "can't be blank"

data VillageRow is csv.Csv { village: Name, sacks: Sacks, cooperative: Text }
data RoadRow is csv.Csv { from: Name, to: Name }
data OfficerRow is csv.Csv { officer: Name, depot: Name }
data CooperativeRow is csv.Csv { cooperative: Name }
data PlanRow is csv.Csv { village: Name, officer: Text }

// The cooperatives that a village may name. It only says yes or no, so that neither its order nor
// its spelling can reach the plan or the report.
pub type CooperativeList { names: Names }

fn CooperativeList.has(self, name: Str) -> Bool { @names.find(name) is not none }

pub spec fn are_allowed(allowed: CooperativeList?, names: [Text]) -> Bool {
  list = allowed else return true
  every name in names { list.names.knows(name) }
}

pub fn read_cooperatives(text: Str) -> CooperativeList {
  var names = Names()
  for_each_row<CooperativeRow>(text, row => {
    if is_placeholder(row.cooperative) {
      fail BadRow { message: "{row.cooperative} means no cooperative" }
    }

    add_new(edit names, row.cooperative)
  })

  CooperativeList { names }
}

// In the district that's returned, every village has a route to some depot.
pub fn read_district(
  villages_csv: Str,
  roads_csv: Str,
  officers_csv: Str,
  allowed: CooperativeList? = none,
) -> District {
  // Rule 8.
  claim if succeeds { are_allowed(allowed, result.cooperatives) }

  var village_names = Names(), cooperative_names = Names()
  villages = read_villages(
    villages_csv,
    allowed,
    edit village_names,
    edit cooperative_names,
  ) catch e {
    fail mistake(:villages, e)
  }

  roads = read_roads(roads_csv, village_names) catch e { fail mistake(:roads, e) }
  officers = read_officers(officers_csv, village_names) catch e { fail mistake(:officers, e) }
  district = District(villages, roads, officers, cooperative_names.spellings)
  check_routes(district) catch e {
    listed = e.villages.map(village => district.villages[village].name).join(", ")
    fail Mistake { sheet: :roads, message: "no road leads to a depot from {listed}" }
  }

  district
}

fn mistake(sheet: Sheet, error: BadSheet) -> Mistake { Mistake { sheet, message: error.message } }

fn read_villages(
  text: Str,
  allowed: CooperativeList?,
  edit village_names: Names,
  edit cooperative_names: Names,
) -> List<Village> {
  proved require are_allowed(allowed, cooperative_names.spellings)
  claim are_allowed(allowed, cooperative_names.spellings)

  var villages = List<Village>(), total_sacks = 0
  for_each_row<VillageRow>(text, means_no_cooperative, row => {
    invariant are_allowed(allowed, cooperative_names.spellings)

    add_new(edit village_names, row.village)

    // Once the total fits in an Int, so does every workload.
    total_sacks = total_sacks.checked_add(row.sacks)
      else fail BadRow { message: "there are too many sacks to add up" }
    cooperative: Size? = if looks_blank(row.cooperative) {
      none
    } else if allowed is some(list) and not list.has(row.cooperative) {
      fail BadRow { message: "there's no cooperative named {row.cooperative}" }
    } else {
      cooperative_names.find_or_add(row.cooperative)
    }

    villages.push(Village { name: row.village, sacks: row.sacks, cooperative })
  })

  villages
}

fn read_roads(text: Str, village_names: Names) -> List<Road> {
  var roads = List<Road>()
  for_each_row<RoadRow>(text, row => {
    roads.push(Road {
      from: find_village(village_names, row.from),
      to: find_village(village_names, row.to),
    })
  })

  roads
}

fn read_officers(text: Str, village_names: Names) -> List<Officer> {
  var officers = List<Officer>(), names = Names()
  for_each_row<OfficerRow>(text, row => {
    add_new(edit names, row.officer)
    depot = find_village(village_names, row.depot)
    if officers.first_where(officer => officer.depot == depot) is some(other) {
      fail BadRow { message: "{row.depot} is already the depot of {other.name}" }
    }

    officers.push(Officer { name: row.officer, depot })
  })

  if officers.is_empty() { fail BadSheet { message: "there are no officers" } }

  officers
}

// Each village's officer, or none if the sheet gives it none.
pub fn read_plan(district: District, text: Str) -> List<Size?> {
  village_names = village_names_of(district)
  officer_names = Names.of(district.officers.map(officer => officer.name))
  var owners: List<Size?> = List.filled(district.villages.size, none)
  var listed = Names()
  for_each_row<PlanRow>(text, row => {
    village = find_village(village_names, row.village)
    add_new(edit listed, row.village)
    if looks_blank(row.officer) { return }
    officer = officer_names.find(row.officer)
      else fail BadRow { message: "there's no officer named {row.officer}" }
    owners[village] = officer
  })

  owners
}

// The sheet that `read_plan` reads. A writer for people would alter some names.
pub fn plan_sheet(district: District, owners: [Size]) -> Text {
  var writer = csv.Writer.for_programs(',', line_ending: :lf)
  writer.write_header<PlanRow>()
  for at, village in district.villages {
    writer.write_row([village.name, district.officers[owners[at]].name])
  }

  writer.take_text()
}

fn add_new(edit names: Names, name: Str) {
  if names.find(name) is not none { fail BadRow { message: "{name} is listed twice" } }
  _ = names.find_or_add(name)
}

fn find_village(village_names: Names, name: Str) -> Size {
  village_names.find(name) else fail BadRow { message: "there's no village named {name}" }
}
