import random
import unicode
import ./model
import ./partial { as_partial }
import ./samples { random_district }

// Each argument is a sheet's rows, without its header.
fn mistake_in(
  villages: Str = "Abo,1,\nBeso,2,",
  roads: Str = "Abo,Beso",
  officers: Str = "Ama,Abo",
) -> Text {
  _ = read_district(
    "village,sacks,cooperative\n{villages}",
    "from,to\n{roads}",
    "officer,depot\n{officers}",
  ) catch e {
    return "{e.sheet.name}: {e.message}"
  }

  "none"
}

test "sheets are read as a spreadsheet saves them" {
  district = read_district(
    "\u{feff}Sacks,Village,Cooperative,Note\r\n5, Abo ,Nkɔsoɔ,x\r\n,,,\r\n0,\"Beso, Old\",NKƆSOƆ,\r\n7,Cheri, ,\r\n",
    "From,To\nabo,\"BESO, OLD\"\nCheri,Abo",
    "Officer,Depot\nAma,cheri\n",
  )
  expect district.villages == [
    Village { name: "Abo", sacks: 5, cooperative: 0 },
    Village { name: "Beso, Old", sacks: 0, cooperative: 0 },
    Village { name: "Cheri", sacks: 7 },
  ]
  expect district.cooperatives == ["Nkɔsoɔ"]
  expect district.roads == [Road { from: 0, to: 1 }, Road { from: 2, to: 0 }]
  expect district.officers == [Officer { name: "Ama", depot: 2 }]
}

fn cooperative_name(district: District, village: Village) -> Text {
  if village.cooperative is some(at) { district.cooperatives[at] } else { "" }
}

fn village_rows(district: District) -> Text {
  district.villages
    .map(each => "\n{each.name},{each.sacks},{cooperative_name(district, each)}")
    .join("")
}

fn sheets_of(district: District) -> (Text, Text, Text) {
  (
    "village,sacks,cooperative" + village_rows(district),
    "from,to" + district.roads.map(road => "\nV{road.from},V{road.to}").join(""),
    "officer,depot"
      + district.officers.map(officer => "\n{officer.name},V{officer.depot}").join(""),
  )
}

test "a district reads back from its sheets" (seed: u64) {
  district = random_district(seed, max_villages: 120, max_officers: 8)
  (villages, roads, officers) = sheets_of(district)
  read_back = read_district(villages, roads, officers)
  expect village_rows(read_back) == village_rows(district)
  expect read_back.roads == district.roads and read_back.officers == district.officers
}

const spaces: List<Text> = [" ", "  ", "\t", "\n", "\u{a0}", "\u{202f}"]

const invisibles: List<Text> = [
  "",
  "\u{ad}",
  "\u{200b}",
  "\u{200e}",
  "\u{202c}",
  "\u{2060}",
  "\u{feff}",
]

fn pick(edit rng: random.Rng, choices: [Text]) -> Text { choices[rng.below(choices.size)] }

// A quoted cell that a person would read as `text`.
fn disguise(edit rng: random.Rng, text: Str) -> Text {
  var cell = pick(edit rng, spaces + invisibles)
  for char in text.chars {
    forms: List<Text> = if char == ' ' { spaces } else { ["{char}", unicode.upper("{char}")] }
    cell += pick(edit rng, forms)
    cell += pick(edit rng, invisibles)
  }

  "\"{cell}{pick(edit rng, spaces + invisibles)}\""
}

fn disguised_sheet(edit rng: random.Rng, rows: [Text]) -> Text {
  rows.map(row => row.split(',').map(cell => disguise(edit rng, cell)).join(",")).join("\n")
}

test "sheets that read the same to a person give the same district" (seed: u64) {
  var rng = random.new(seed)
  district = random_district(seed, max_villages: 20)
  var villages = disguised_sheet(edit rng, ["village,cooperative,sacks", ",,"])
  for village in district.villages {
    cooperative = if village.cooperative is some(at) { "Nkɔsoɔ Kuo {at}" } else { "" }
    villages += "\n{disguised_sheet(edit rng, ["Old {village.name},{cooperative}"])},{village.sacks}"
  }

  road_rows = district.roads.map(road => "Old V{road.from},Old V{road.to}")
  officer_rows = district.officers.map(officer => "{officer.name},Old V{officer.depot}")
  roads = disguised_sheet(edit rng, ["from,to"] + road_rows)
  officers = disguised_sheet(edit rng, ["officer,depot"] + officer_rows)
  read_back = read_district(villages, roads, officers)
  expect read_back.roads == district.roads
  expect read_back.officers.map(each => each.depot) == district.officers.map(each => each.depot)
  for at, village in district.villages {
    expect read_back.group(at) == district.group(at)
    expect (read_back.villages[at].cooperative is none) == (village.cooperative is none)
  }
}

test "a name that looks blank is refused" (seed: u64) {
  var rng = random.new(seed)
  expect mistake_in(officers: "{disguise(edit rng, "")},Abo")
    == "officers: officer: can't be blank, on line 2"
}

test "names that look different are different" {
  other = each("AboKrom", "Abo-Krom", "Abɔ Krom", "Abó Krom")
  expect mistake_in("Abo Krom,1,\n{other},2,", "Abo Krom,{other}", "Ama,{other}") == "none"
}

test "a cell with just a no-break space is blank" {
  district = read_district(
    "village,sacks,cooperative\nAbo,1,\u{a0}\n\u{a0},,",
    "from,to",
    "officer,depot\nAma,Abo",
  )
  expect district.villages == [Village { name: "Abo", sacks: 1 }]
  expect mistake_in(villages: "\u{a0},1,") == "villages: village: can't be blank, on line 2"
}

test "a line with only a space or a comma is an empty row" {
  expect mistake_in(villages: "Abo,1,\n{each(" ", ",")}\nBeso,2,") == "none"
}

test "a sheet can begin with an empty row, or have two columns of notes" {
  villages = each(
    ",,\nvillage,sacks,cooperative\nAbo,1,",
    "village,Note,sacks,Note,cooperative\nAbo,new,1,estimate,",
  )
  district = read_district(villages, "from,to", "officer,depot\nAma,Abo")
  expect district.villages == [Village { name: "Abo", sacks: 1 }]
}

// The sheet with extra columns, and with empty rows of any width, all in random places.
fn cluttered(edit rng: random.Rng, sheet: Str) -> Text {
  notes: List<Text> = ["", " ", "note", "Note", "7", "\"far, hilly\""]
  var rows = csv.rows(sheet, ',')
  for _ in 0..rng.below(4) {
    column = rng.below(rows[0].size + 1)
    for edit row in rows { row.insert(column, pick(edit rng, notes)) }
  }

  for _ in 0..rng.below(4) {
    empty_row = List.filled(1 + rng.below(8), pick(edit rng, ["", " ", "\t", "\"\""]))
    rows.insert(rng.below(rows.size + 1), empty_row)
  }

  rows.map(row => row.join(",")).join("\n")
}

test "empty rows and extra columns make no difference, wherever they are" (seed: u64) {
  var rng = random.new(seed)
  (villages, roads, officers) = sheets_of(random_district(seed))
  sheets = [villages, roads, officers].map(sheet => cluttered(edit rng, sheet))
  expect sheets_of(read_district(sheets[0], sheets[1], sheets[2])) == (villages, roads, officers)
}

const written_placeholders: List<Text> = ["N/A", "#N/A", "NA", "none", "nil", "-"]

// All that's read from the sheets, or else their mistake.
fn outcome(villages: Str, roads: Str, officers: Str, allowed: CooperativeList? = none) -> Text {
  district = read_district(villages, roads, officers, allowed) catch e { return "{e}" }
  "{(district.villages, district.roads, district.officers, district.cooperatives)}"
}

test "placeholders give the same district, or the same mistake, as blank cells" (seed: u64) {
  var rng = random.new(seed)
  (villages, roads, officers) = sheets_of(random_district(seed, max_villages: 20))

  // Each ? is a cell that's blank in one sheet, and has a placeholder in the other.
  var rows: List<Text> =
    villages.lines().map(row => if row.ends_with(",") { "{row}?" } else { "{row}" })
  odd_rows: List<Text> = [",,?", " , ,?,", ",", "V0,1,?", "New,1,?", "New,x,?", ",1,?", "New,1,?,"]
  for _ in 0..rng.below(3) {
    rows.insert(1 + rng.below(rows.size), pick(edit rng, odd_rows))
  }

  filled = rows.map(row => {
    // A line break in a cell would change the later rows' line numbers.
    placeholder = disguise(edit rng, pick(edit rng, written_placeholders)).replace("\n", " ")
    row.replace("?", placeholder)
  })

  expect outcome(filled.join("\n"), roads, officers)
    == outcome(rows.join("\n").replace("?", ""), roads, officers)
}

test "a row with only a placeholder is empty, wherever the cooperative column is" {
  villages = each(
    "village,sacks,cooperative\n,,?\nAbo,1,?",
    "Cooperative,village,sacks\n?\n?,Abo,1\n?,,",
    "note,village,COOPERATIVE,sacks\n?,Abo,?,1\n,,?,",
  ).replace("?", each(written_placeholders))
  district = read_district(villages, "from,to", "officer,depot\nAma,Abo")
  expect district.villages == [Village { name: "Abo", sacks: 1 }]
  expect district.cooperatives.is_empty()
}

test "a name that's only like a placeholder is a cooperative" {
  name = each("Na Nkabom", "Nile", "N A", "N / A", "N.A.", "#NA", "--", "\u{2013}", "null", "0")
  district =
    read_district("village,sacks,cooperative\nAbo,1,{name}", "from,to", "officer,depot\nAma,Abo")
  expect district.cooperatives == [name]
}

test "a placeholder isn't blank in any other column" {
  name = each(written_placeholders)
  expect mistake_in("Abo,1,\n{name},2,{name}", "Abo,{name}", "{name},{name}") == "none"
  expect mistake_in("Abo,1,\n,{name},") == "villages: village: can't be blank, on line 3"
  expect read_district(
    "village,sacks,cooperative\nAbo,1,",
    "from,to",
    "officer,depot,cooperative\nAma,Abo,\n,,{name}",
  ) fails Mistake { sheet: :officers, message: "officer: can't be blank, on line 3" }
}

fn mistake_in_list(text: Str) -> Text {
  _ = read_cooperatives(text) catch e { return e.message }
  "none"
}

test mistake_in_list {
  "cooperative"                        => "none"
  "\u{feff}Cooperative\r\n\"\"\r\n,\r\nNa Nkabom\r\n" => "none"
  ""                                   => "there's no column named cooperative"
  "Adom\nNkabom"                       => "there's no column named cooperative"
  "cooperative,Cooperative\nAdom,Adom" => "there's more than one column named cooperative"
  "cooperative\nAdom, Old"             => "a row has a different number of cells than the header, on line 2"
  "cooperative\nAdom\n\n ADOM\nnil"    => "ADOM is listed twice, on line 4"
  "cooperative\nAdom\nnil\nAdom\nnil"  => "nil means no cooperative, on line 3"
}

test "the list can't have a blank name in a row that isn't empty" {
  blank = each("", " ", "\"\"", "\u{a0}", "\u{feff}")
  expect mistake_in_list("cooperative,members\nAdom,85\n{blank},40")
    == "cooperative: can't be blank, on line 3"
}

test "the list can't have a placeholder" {
  name = each(written_placeholders)
  expect mistake_in_list("cooperative\n{name}") == "{name} means no cooperative, on line 2"
}

test "a list refuses the first village whose cooperative it lacks, or else changes nothing" (
  seed: u64,
) {
  var rng = random.new(seed)
  district = random_district(seed, max_villages: 20)
  (villages, roads, officers) = sheets_of(district)
  var names = district.cooperatives.filter(_ => rng.below(4) > 0) + ["Not In Use"]
  rng.shuffle(edit names)
  list = read_cooperatives("cooperative\n" + disguised_sheet(edit rng, names))

  cells = district.villages.map(village => cooperative_name(district, village))
  if cells.find_where(cell => cell != "" and not names.has(cell)) is some(at) {
    message = "there's no cooperative named {cells[at]}, on line {at + 2}"
    expect outcome(villages, roads, officers, list) == "{Mistake { sheet: :villages, message }}"
  } else {
    expect outcome(villages, roads, officers, list) == outcome(villages, roads, officers)
  }
}

const example_villages: Str = embed "../example/villages.csv"
const example_roads: Str = embed "../example/roads.csv"
const example_officers: Str = embed "../example/officers.csv"

test "a damaged sheet is refused, or every village in it still has a route to a depot" (seed: u64) {
  var rng = random.new(seed)
  var sheets: List<Text> = [example_villages, example_roads, example_officers]
  edit sheet = sheets[rng.below(3)]
  from = rng.below(sheet.size)
  to = min(from + rng.below(20), sheet.size)
  sheet =
    "{sheet[..from]}{pick(edit rng, ["", ",", "\"", "\n", "\r", "-", "\u{0}", "ɔ"])}{sheet[to..]}"

  district = read_district(sheets[0], sheets[1], sheets[2]) catch _ { return }
  var reached = Set<Size>()
  for officer in 0..district.officers.size {
    reached.add_all(model.served(district, List.filled(district.villages.size, officer), officer))
  }

  expect reached.size == district.villages.size
}

test "a column that's read can't be there twice" {
  expect read_district(
    "village,sacks,cooperative,Sacks\nAbo,1,,2",
    "from,to",
    "officer,depot\nAma,Abo",
  ) fails Mistake { sheet: :villages, message: "there's more than one column named sacks" }
}

test "a misspelled column isn't taken to mean that there are no cooperatives" {
  expect read_district(
    "village,sacks,co-op\nAbo,1,A",
    "from,to",
    "officer,depot\nAma,Abo",
  ) fails Mistake { sheet: :villages, .. }
}

test "a lone road isn't mistaken for a header" {
  expect read_district(
    "village,sacks,cooperative\nAbo,1,",
    "Abo,Beso",
    "officer,depot\nAma,Abo",
  ) fails Mistake { sheet: :roads, message: "there's no column named from" }
}

expect mistake_in() == "none"
expect mistake_in(roads: "", officers: "Ama,Abo\nYaw,Beso") == "none"
expect mistake_in(villages: "Abo,1,\nABO,2,") == "villages: ABO is listed twice, on line 3"
expect mistake_in(villages: "Abo,-1,") == "villages: sacks: can't be negative, on line 2"
expect mistake_in(villages: "Abo,1.5,") == "villages: sacks: must be a whole number, on line 2"
expect mistake_in(villages: " ,1,") == "villages: village: can't be blank, on line 2"

expect mistake_in(villages: "Abo,1")
  == "villages: a row has a different number of cells than the header, on line 2"

expect mistake_in(villages: "Abo,1,200,")
  == "villages: a row has a different number of cells than the header, on line 2"

expect mistake_in(villages: "\n,,\n\"Old\nAbo\",1,\nBeso,x,")
  == "villages: sacks: must be a whole number, on line 6"

expect mistake_in(villages: "Abo,9223372036854775807,\nBeso,1,")
  == "villages: there are too many sacks to add up, on line 3"

expect mistake_in(roads: "Abo,Bezo") == "roads: there's no village named Bezo, on line 2"
expect mistake_in(roads: "Beso,Beso") == "roads: no road leads to a depot from Beso"
expect mistake_in(officers: "") == "officers: there are no officers"
expect mistake_in(officers: "Ama,Accra") == "officers: there's no village named Accra, on line 2"
expect mistake_in(officers: "Ama,Abo\nama,Beso") == "officers: ama is listed twice, on line 3"

expect mistake_in(officers: "Ama,Abo\nYaw,Abo")
  == "officers: Abo is already the depot of Ama, on line 3"

// The plan that these rows give, with a ? for no officer, or else their mistake.
fn plan_in(rows: Str) -> Text {
  district = read_district(
    "village,sacks,cooperative\nAbo,1,\nBeso,2,\nCheri,3,",
    "from,to\nAbo,Beso",
    "officer,depot\nAma Owusu,Abo\nNil,Cheri",
  )
  owners = read_plan(district, "village,officer\n{rows}") catch e { return e.message }
  owners.map(owner => if owner is some(officer) { "{officer}" } else { "?" }).join("")
}

test plan_in {
  "Cheri,nil\n ABO ,ama  owusu\n,\nBeso,Nil" => "011"
  ""                                         => "???"
  "Abo,\nBeso,\u{a0}\u{200b}\nCheri,Ama Owusu" => "??0"
  "Abo,\nabo,Nil"                            => "abo is listed twice, on line 3"
  "Abo,Nil\nAbo,Nil"                         => "Abo is listed twice, on line 3"
  "Accra,"                                   => "there's no village named Accra, on line 2"
  "Abo,N/A"                                  => "there's no officer named N/A, on line 2"
  ",Nil"                                     => "village: can't be blank, on line 2"
  "Abo"                                      => "a row has a different number of cells than the header, on line 2"
}

test "a plan's sheet is read like the others, in any order" (seed: u64) {
  var rng = random.new(seed)
  district = random_district(seed, max_villages: 20)
  owners: List<Size?> = district.villages.map(_ => rng.below(district.officers.size))
  var rows = List.filled_by(owners.size, at => "O{owners[at] else 0},V{at}")
  rng.shuffle(edit rows)
  rows.insert(0, "officer,village")
  expect read_plan(district, disguised_sheet(edit rng, rows)) == owners
  expect read_plan(district, cluttered(edit rng, rows.join("\n"))) == owners
}

// A quoted cell with `core` somewhere in it, among things that a CSV file or a spreadsheet minds.
fn awkward_cell(edit rng: random.Rng, core: Str) -> Text {
  marks = spaces + invisibles + [",", "\"\"", "\r", "\r\n", "=", "'", "-", "#", "\\", "\u{0}", "ɔ"]
  around = List.filled_by(4, _ => pick(edit rng, marks))
  "\"{around[..rng.below(3)].join("")}{core}{around[2 + rng.below(3)..].join("")}\""
}

test "a saved sheet reads back as the same plan, whatever the names" (seed: u64) {
  var rng = random.new(seed)
  cores: List<Text> = ["village", "officer", "N/A", "(none)", "007", "1e5", "Abo Krom"]
  names = cores.map(core => awkward_cell(edit rng, core))
  officers = List.filled_by(cores.size, at => "\n{awkward_cell(edit rng, cores[at])},{names[at]}")
  district = read_district(
    "village,sacks,cooperative" + names.map(name => "\n{name},1,").join(""),
    "from,to",
    "officer,depot" + officers.join(""),
  )
  owners: List<Size> = names.map(_ => rng.below(cores.size))
  sheet = plan_sheet(district, owners)
  expect read_plan(district, sheet) == as_partial(owners)
  for at, row in csv.rows(sheet, ',')[1..] {
    expect row == [district.villages[at].name, district.officers[owners[at]].name]
  }
}
