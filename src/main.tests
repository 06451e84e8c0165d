// These tests run the real main, with the real Python module, on a simulated machine. They give it
// no options. Each option's tests have a file in options/, and use the helpers below.
import server/scenarios { CommandResult, run_command, write_file }
import ./old_planner { OldPlanner }

// Each field is a sheet's rows, without its header.
pub data Sheets { villages: Text, roads: Text, officers: Text = ama_and_kofi, current: Text = "" }

pub const ama_and_kofi: Str = "Ama Owusu,Wiawso\nKofi Mensah,Bekwai"

pub fn write_sheets(sheets: Sheets) {
  write_file("villages.csv", "village,sacks,cooperative\n{sheets.villages}\n")
  write_file("roads.csv", "from,to\n{sheets.roads}\n")
  write_file("officers.csv", "officer,depot\n{sheets.officers}\n")
  write_file("current.csv", "village,officer\n{sheets.current}\n")
}

pub fn with_sheets(sheets: Sheets, scene: fn()) {
  scenarios.run(main, autostart: false, () => {
    write_sheets(sheets)
    scene()
  })
}

// For sheets whose exact bytes matter.
pub fn with_files(villages: [u8], roads: [u8], officers: [u8], scene: fn()) {
  files = [("villages.csv", villages), ("roads.csv", roads), ("officers.csv", officers)]
  scenarios.run(main, autostart: false, files: files, scene)
}

pub const district_files: Str = "villages.csv roads.csv officers.csv"

pub fn run_on_sheets(options: Str = "") -> CommandResult {
  run_command("{district_files} {options}")
}

pub fn run_from_current(options: Str = "") -> CommandResult {
  run_on_sheets("--current current.csv {options}")
}

pub fn refusal(exit_code: u8, message: Str) -> CommandResult {
  CommandResult { exit_code, stderr: "cocoa-districts: {message}\n" }
}

// Villages that lie along one road, in order, with a depot at each end.
pub fn along_road(villages: [Text], first: Str = "Ama Owusu", last: Str = "Kofi Mensah") -> Sheets {
  names = villages.map(row => row.cut(',').0)
  Sheets {
    villages: villages.join("\n"),
    roads: List.filled_by(names.size - 1, at => "{names[at]},{names[at + 1]}").join("\n"),
    officers: "{first},{names[0]}\n{last},{names[names.size - 1]}",
  }
}

// The road A - B - C - D, whose ends are the depots.
fn on_line(villages: Str) -> Sheets {
  Sheets { villages, roads: "A,B\nB,C\nC,D", officers: "Ama,A\nYaw,D" }
}

const even_line: Str = "A,1,\nB,1,\nC,1,\nD,1,"

const example_villages: [u8] = embed "../example/villages.csv"
const example_roads: [u8] = embed "../example/roads.csv"
const example_officers: [u8] = embed "../example/officers.csv"
const example_report: Str = embed "../example/report.txt"

test "the README's example" with scenarios {
  with_files(example_villages, example_roads, example_officers, () => {
    expect run_on_sheets() == CommandResult { stdout: example_report }
  })
}

// Ama can only hand over Asawinso along with the cooperative that lies behind it.
pub fn junction_district() -> Sheets {
  Sheets {
    villages: "Wiawso,700,\nAsawinso,200,\nBoako,180,Nkabom\nPunikrom,120,Nkabom\nDwinase,1000,\n"
      + "Surano,350,\nBekwai,750,",
    roads: "Wiawso,Asawinso\nAsawinso,Boako\nBoako,Punikrom\nWiawso,Dwinase\nAsawinso,Surano\n"
      + "Surano,Bekwai",
  }
}

test "a junction moves with the cooperative that lies behind it" with scenarios {
  expected = """
    WORKLOAD GAP
    Old plan: 1,100 sacks
    New plan: 100 sacks

    EXPECTED SACKS
    Officer      Depot   Old plan  New plan
    Ama Owusu    Wiawso      2200      1700
    Kofi Mensah  Bekwai      1100      1600

    CHANGED ASSIGNMENTS
    Village   Sacks  Old officer  New officer
    Asawinso    200  Ama Owusu    Kofi Mensah
    Boako       180  Ama Owusu    Kofi Mensah
    Punikrom    120  Ama Owusu    Kofi Mensah

    NEW TERRITORIES
    Officer      Village   Sacks  Cooperative
    Ama Owusu    Wiawso      700
    Ama Owusu    Dwinase    1000
    Kofi Mensah  Asawinso    200
    Kofi Mensah  Boako       180  Nkabom
    Kofi Mensah  Punikrom    120  Nkabom
    Kofi Mensah  Surano      350
    Kofi Mensah  Bekwai      750

    """
  with_sheets(junction_district(), () => {
    expect run_on_sheets() == CommandResult { stdout: expected }
  })
}

test "an even district has no changes" with scenarios {
  with_sheets(on_line(even_line), () => {
    expect run_on_sheets().stdout.contains("\nCHANGED ASSIGNMENTS\nNone\n")
  })
}

test "the growth is used when it leads to the narrower gap" with scenarios {
  // No one move improves on C and D against E and F.
  OldPlanner.plan.answer_next(old_planner.OldPlans {
    grown: [0, 1, 0, 1, 0, 1],
    traded: [0, 1, 0, 0, 1, 1],
  })

  sheets = Sheets {
    villages: "A,0,\nB,0,\nC,5,\nD,5,\nE,4,\nF,4,",
    roads: "A,C\nA,D\nA,E\nA,F\nB,C\nB,D\nB,E\nB,F",
    officers: "Ama,A\nYaw,B",
  }

  with_sheets(sheets, () => {
    expect run_on_sheets().stdout.contains("Old plan: 2 sacks\nNew plan: 0 sacks\n")
  })
}

test "the largest total doesn't overflow" with scenarios {
  with_sheets(on_line("A,0,\nB,9223372036854775806,\nC,1,\nD,0,"), () => {
    output = run_on_sheets().stdout
    expect output.contains("New plan: 9,223,372,036,854,775,805 sacks\n")
  })
}

test "an invalid old plan is marked as one" with scenarios {
  expected = """
    WORKLOAD GAP
    Old plan: 1 sack (not valid: it splits the cooperative of A and C)
    New plan: 3 sacks

    EXPECTED SACKS
    Officer  Depot  Old plan  New plan
    Ama      A             3         4
    Yaw      D             2         1

    CHANGED ASSIGNMENTS
    Village  Sacks  Old officer  New officer
    C            1  Yaw          Ama

    NEW TERRITORIES
    Officer  Village  Sacks  Cooperative
    Ama      A            1  Adom
    Ama      B            2
    Ama      C            1  Adom
    Yaw      D            1

    """
  with_sheets(on_line("A,1,Adom\nB,2,\nC,1,Adom\nD,1,"), () => {
    expect run_on_sheets() == CommandResult { stdout: expected }
  })
}

test "a scattered cooperative is joined up, though that widens the gap" with scenarios {
  expected = """
    WORKLOAD GAP
    Old plan: 1 sack (not valid: it splits the cooperative of Wiawso and Surano)
    New plan: 261 sacks

    EXPECTED SACKS
    Officer      Depot   Old plan  New plan
    Ama Owusu    Wiawso       451       581
    Kofi Mensah  Bekwai       450       320

    CHANGED ASSIGNMENTS
    Village  Sacks  Old officer  New officer
    Surano     130  Kofi Mensah  Ama Owusu

    NEW TERRITORIES
    Officer      Village  Sacks  Cooperative
    Ama Owusu    Wiawso     300  Adom
    Ama Owusu    Boako      151
    Ama Owusu    Surano     130  Adom
    Kofi Mensah  Bekwai     320

    """
  with_sheets(
    along_road(["Wiawso,300,Adom", "Boako,151,", "Surano,130,Adom", "Bekwai,320,"]),
    () => { expect run_on_sheets() == CommandResult { stdout: expected } },
  )
}

test "the old plan's other faults are named too" with scenarios {
  faults: List<(List<Size>, Str)> = [
    ([0, 0, 0, 0], "Yaw loses their depot"),
    ([0, 1, 0, 1], "C is cut off from its depot"),
  ]
  (traded, fault) = faults[each(0..faults.size)]
  OldPlanner.plan.answer_next(old_planner.OldPlans { grown: traded, traded })
  with_sheets(on_line(even_line), () => {
    output = run_on_sheets().stdout
    expect output.contains(" (not valid: {fault})\nNew plan: 0 sacks\n")
  })
}

test "a name can't put a line of its own in the report" with scenarios {
  name = "\"B\nNew plan: 0 sacks\""
  sheets = Sheets {
    villages: "A,1,Adom\nC,2,\n{name},1,Adom\nD,1,",
    roads: "A,C\nC,{name}\n{name},D",
    officers: "Ama,A\nYaw,D",
  }

  with_sheets(sheets, () => {
    output = run_on_sheets().stdout
    expect output.contains("it splits the cooperative of A and B")
    expect output.lines().filter(line => line.starts_with("New plan")) == ["New plan: 3 sacks"]
  })
}

test "sheets are read as a spreadsheet saves them, and one officer has no gap" with scenarios {
  expected = """
    WORKLOAD GAP
    Old plan: 0 sacks
    New plan: 0 sacks

    EXPECTED SACKS
    Officer    Depot   Old plan  New plan
    Ama Owusu  Wiawso       450       450

    CHANGED ASSIGNMENTS
    None

    NEW TERRITORIES
    Officer    Village     Sacks  Cooperative
    Ama Owusu  Wiawso        300
    Ama Owusu  Boako, Old    150  Nkabom
    Ama Owusu  Surano          0  Nkabom

    """
  villages = "\u{feff}Sacks,Village,Note,Cooperative\r\n300,Wiawso,,\r\n,,,\r\n"
    + "150,\"Boako, Old\",new bridge,Nkabom\r\n0, Surano ,,NKABOM\r\n"
  roads = "From,To\r\nwiawso,\"BOAKO, OLD\"\r\n\"Boako, Old\",Wiawso\r\nSurano,Surano\r\nSurano,\"Boako, Old\"\r\n"
  officers = "Depot,Officer\r\nWIAWSO,Ama Owusu\r\n"
  with_files(villages, roads, officers, () => {
    expect run_on_sheets() == CommandResult { stdout: expected }
  })
}

test "a cooperative isn't split for a difference in its name that nobody can see" with scenarios {
  twin = each("Kuapa Adom\u{200b}", "Kuapa\u{a0}Adom", "Kuapa  Adom")
  with_sheets(on_line("A,1,\nB,2,Kuapa Adom\nC,2,{twin}\nD,1,"), () => {
    output = run_on_sheets().stdout
    expect output.contains("New plan: 4 sacks\n")
  })
}

test "cells that look blank don't make a cooperative" with scenarios {
  unseen = each("\u{200b}", "\u{200e}", "\u{feff}")
  with_sheets(on_line("A,1,\nB,2,\nC,2,\nD,1,"), () => {
    with_blanks = run_on_sheets()
    write_sheets(on_line("A,1,{unseen}\nB,2,\nC,2,\nD,1,{unseen}"))
    expect run_on_sheets() == with_blanks
  })
}

test "N/A doesn't tie villages together" with scenarios {
  villages: List<Text> = ["Wiawso,300,N/A", "Boako,150,N/A", "Surano,110,N/A", "Bekwai,320,N/A"]
  expected = """
    WORKLOAD GAP
    Old plan: 20 sacks
    New plan: 20 sacks

    EXPECTED SACKS
    Officer      Depot   Old plan  New plan
    Ama Owusu    Wiawso       450       450
    Kofi Mensah  Bekwai       430       430

    CHANGED ASSIGNMENTS
    None

    NEW TERRITORIES
    Officer      Village  Sacks  Cooperative
    Ama Owusu    Wiawso     300
    Ama Owusu    Boako      150
    Kofi Mensah  Surano     110
    Kofi Mensah  Bekwai     320

    """
  with_sheets(along_road(villages), () => {
    expect run_on_sheets() == CommandResult { stdout: expected }
  })
}

test "the report shows no cooperative for any placeholder" with scenarios {
  villages: List<Text> = [
    "Wiawso,100,n/a", "Dwinase,110,#N/A", "Anyinabrim,120,NA", "Asawinso,130,None", "Boako,140,nil",
    "Punikrom,150,-", "Surano,160, - ", "Bodi,140,NIL", "Juaboso,130, none", "Asafo,120,na",
    "Chirano,110,#n/a", "Bekwai,100,N/A ",
  ]
  expected = """
    WORKLOAD GAP
    Old plan: 10 sacks
    New plan: 10 sacks

    EXPECTED SACKS
    Officer      Depot   Old plan  New plan
    Ama Owusu    Wiawso       750       750
    Kofi Mensah  Bekwai       760       760

    CHANGED ASSIGNMENTS
    None

    NEW TERRITORIES
    Officer      Village     Sacks  Cooperative
    Ama Owusu    Wiawso        100
    Ama Owusu    Dwinase       110
    Ama Owusu    Anyinabrim    120
    Ama Owusu    Asawinso      130
    Ama Owusu    Boako         140
    Ama Owusu    Punikrom      150
    Kofi Mensah  Surano        160
    Kofi Mensah  Bodi          140
    Kofi Mensah  Juaboso       130
    Kofi Mensah  Asafo         120
    Kofi Mensah  Chirano       110
    Kofi Mensah  Bekwai        100

    """
  with_sheets(along_road(villages), () => {
    expect run_on_sheets() == CommandResult { stdout: expected }
  })
}

test "Na is a village, Nil an officer and Na Nkabom a cooperative" with scenarios {
  villages: List<Text> = [
    "Wiawso,300,none",
    "Na,150,Na Nkabom",
    "Surano,110,Na Nkabom",
    "Bekwai,320,none",
  ]
  expected = """
    WORKLOAD GAP
    Old plan: 240 sacks
    New plan: 240 sacks

    EXPECTED SACKS
    Officer    Depot   Old plan  New plan
    Ama Owusu  Wiawso       560       560
    Nil        Bekwai       320       320

    CHANGED ASSIGNMENTS
    None

    NEW TERRITORIES
    Officer    Village  Sacks  Cooperative
    Ama Owusu  Wiawso     300
    Ama Owusu  Na         150  Na Nkabom
    Ama Owusu  Surano     110  Na Nkabom
    Nil        Bekwai     320

    """
  with_sheets(along_road(villages, last: "Nil"), () => {
    expect run_on_sheets() == CommandResult { stdout: expected }
  })
}

test "a district with no valid plan gets no report" with scenarios {
  with_sheets(on_line("A,1,Adom\nB,1,\nC,1,\nD,1,Adom"), () => {
    expect run_on_sheets()
      == refusal(1, "no plan keeps cooperatives whole and territories connected; look near A")
  })
}

test "two depots' cooperatives can't both use one junction" with scenarios {
  sheets = Sheets {
    villages: "Wiawso,300,Adom\nBekwai,320,Nkabom\nAsawinso,120,\nBoako,150,Adom\n"
      + "Surano,110,Nkabom",
    roads: "Asawinso,Wiawso\nAsawinso,Bekwai\nAsawinso,Boako\nAsawinso,Surano",
  }

  with_sheets(sheets, () => {
    expect run_on_sheets()
      == refusal(1, "no plan keeps cooperatives whole and territories connected; look near Wiawso")
  })
}

test "each village with no road to a depot is named" with scenarios {
  sheets = Sheets {
    villages: "Wiawso,300,\nBodi,50,\nAsafo,40,\nBekwai,320,",
    roads: "Wiawso,Bekwai\nAsafo,Bodi",
  }

  with_sheets(sheets, () => {
    expect run_on_sheets() == refusal(2, "roads.csv: no road leads to a depot from Bodi, Asafo")
  })
}

test "bad input is reported with its file" with scenarios {
  with_sheets(on_line(even_line), () => {
    expect run_command("villages.csv x officers.csv") == refusal(2, "x: no such file or folder")
    write_file("officers.csv", "officer,depot")
    expect run_on_sheets() == refusal(2, "officers.csv: there are no officers")
    write_file("roads.csv", "from,to\nA,Accra")
    expect run_on_sheets() == refusal(2, "roads.csv: there's no village named Accra, on line 2")
    write_sheets(on_line("A,1,\nA,1,"))
    expect run_on_sheets() == refusal(2, "villages.csv: A is listed twice, on line 3")
  })
}

test "a bad answer from Python gets no report" with scenarios {
  OldPlanner.plan.answer_next(old_planner.OldPlans { grown: [], traded: [] })
  with_sheets(on_line(even_line), () => {
    expect run_on_sheets()
      == refusal(4, "the old Python module failed: it didn't give each village one officer")
  })
}
