// These tests run the real main, with the real Python module, on a simulated machine.
import server/scenarios {
  CommandResult, check_all_or_nothing, check_concurrent, main_host, read_file, run_command,
  write_file,
}
import ./old_planner { OldPlanner }

// Each field is a sheet's rows, without its header.
data Sheets { villages: Text, roads: Text, officers: Text = ama_and_kofi, current: Text = "" }

const ama_and_kofi: Str = "Ama Owusu,Wiawso\nKofi Mensah,Bekwai"

fn write_sheets(sheets: Sheets) {
  write_file("villages.csv", "village,sacks,cooperative\n{sheets.villages}\n")
  write_file("roads.csv", "from,to\n{sheets.roads}\n")
  write_file("officers.csv", "officer,depot\n{sheets.officers}\n")
  write_file("current.csv", "village,officer\n{sheets.current}\n")
}

fn with_sheets(sheets: Sheets, scene: fn()) {
  scenarios.run(main, autostart: false, () => {
    write_sheets(sheets)
    scene()
  })
}

// For sheets whose exact bytes matter.
fn with_files(villages: [u8], roads: [u8], officers: [u8], scene: fn()) {
  files = [("villages.csv", villages), ("roads.csv", roads), ("officers.csv", officers)]
  scenarios.run(main, autostart: false, files: files, scene)
}

const district_files: Str = "villages.csv roads.csv officers.csv"

fn run_on_sheets(options: Str = "") -> CommandResult { run_command("{district_files} {options}") }

fn run_from_current(options: Str = "") -> CommandResult {
  run_on_sheets("--current current.csv {options}")
}

// Villages that lie along one road, in order, with a depot at each end.
fn along_road(villages: [Text], first: Str = "Ama Owusu", last: Str = "Kofi Mensah") -> Sheets {
  names = villages.map(row => row.cut(',').0)
  Sheets {
    villages: villages.join("\n"),
    roads: List.filled_by(names.size - 1, at => "{names[at]},{names[at + 1]}").join("\n"),
    officers: "{first},{names[0]}\n{last},{names[names.size - 1]}",
  }
}

// The road A - B - C - D, whose ends are the depots.
fn on_line(villages: Str) -> Sheets {
  Sheets { villages, roads: "A,B\nB,C\nC,D", officers: "Ama,A\nYaw,D" }
}

const even_line: Str = "A,1,\nB,1,\nC,1,\nD,1,"

fn refusal(exit_code: u8, message: Str) -> CommandResult {
  CommandResult { exit_code, stderr: "cocoa-districts: {message}\n" }
}

const example_villages: [u8] = embed "../example/villages.csv"
const example_roads: [u8] = embed "../example/roads.csv"
const example_officers: [u8] = embed "../example/officers.csv"
const example_report: Str = embed "../example/report.txt"

test "the README's example" with scenarios {
  with_files(example_villages, example_roads, example_officers, () => {
    expect run_on_sheets() == CommandResult { stdout: example_report }
  })
}

test "an invalid old plan is marked as one" with scenarios {
  expected = """
    WORKLOAD GAP
    Old plan: 1 sack (not valid: it splits the cooperative of A and C)
    New plan: 3 sacks

    EXPECTED SACKS
    Officer  Depot  Old plan  New plan
    Ama      A             3         4
    Yaw      D             2         1

    CHANGED ASSIGNMENTS
    Village  Sacks  Old officer  New officer
    C            1  Yaw          Ama

    NEW TERRITORIES
    Officer  Village  Sacks  Cooperative
    Ama      A            1  Adom
    Ama      B            2
    Ama      C            1  Adom
    Yaw      D            1

    """
  with_sheets(on_line("A,1,Adom\nB,2,\nC,1,Adom\nD,1,"), () => {
    expect run_on_sheets() == CommandResult { stdout: expected }
  })
}

test "the old plan's other faults are named too" with scenarios {
  faults: List<(List<Size>, Str)> = [
    ([0, 0, 0, 0], "Yaw loses their depot"),
    ([0, 1, 0, 1], "C is cut off from its depot"),
  ]
  (traded, fault) = faults[each(0..faults.size)]
  OldPlanner.plan.answer_next(old_planner.OldPlans { grown: traded, traded })
  with_sheets(on_line(even_line), () => {
    output = run_on_sheets().stdout
    expect output.contains(" (not valid: {fault})\nNew plan: 0 sacks\n")
  })
}

test "the growth is used when it leads to the narrower gap" with scenarios {
  // No one move improves on C and D against E and F.
  OldPlanner.plan.answer_next(old_planner.OldPlans {
    grown: [0, 1, 0, 1, 0, 1],
    traded: [0, 1, 0, 0, 1, 1],
  })

  sheets = Sheets {
    villages: "A,0,\nB,0,\nC,5,\nD,5,\nE,4,\nF,4,",
    roads: "A,C\nA,D\nA,E\nA,F\nB,C\nB,D\nB,E\nB,F",
    officers: "Ama,A\nYaw,B",
  }

  with_sheets(sheets, () => {
    expect run_on_sheets().stdout.contains("Old plan: 2 sacks\nNew plan: 0 sacks\n")
  })
}

test "a name can't put a line of its own in the report" with scenarios {
  name = "\"B\nNew plan: 0 sacks\""
  sheets = Sheets {
    villages: "A,1,Adom\nC,2,\n{name},1,Adom\nD,1,",
    roads: "A,C\nC,{name}\n{name},D",
    officers: "Ama,A\nYaw,D",
  }

  with_sheets(sheets, () => {
    output = run_on_sheets().stdout
    expect output.contains("it splits the cooperative of A and B")
    expect output.lines().filter(line => line.starts_with("New plan")) == ["New plan: 3 sacks"]
  })
}

test "a cooperative isn't split for a difference in its name that nobody can see" with scenarios {
  twin = each("Kuapa Adom\u{200b}", "Kuapa\u{a0}Adom", "Kuapa  Adom")
  with_sheets(on_line("A,1,\nB,2,Kuapa Adom\nC,2,{twin}\nD,1,"), () => {
    output = run_on_sheets().stdout
    expect output.contains("New plan: 4 sacks\n")
  })
}

test "cells that look blank don't make a cooperative" with scenarios {
  unseen = each("\u{200b}", "\u{200e}", "\u{feff}")
  with_sheets(on_line("A,1,\nB,2,\nC,2,\nD,1,"), () => {
    with_blanks = run_on_sheets()
    write_sheets(on_line("A,1,{unseen}\nB,2,\nC,2,\nD,1,{unseen}"))
    expect run_on_sheets() == with_blanks
  })
}

test "N/A doesn't tie villages together" with scenarios {
  villages: List<Text> = ["Wiawso,300,N/A", "Boako,150,N/A", "Surano,110,N/A", "Bekwai,320,N/A"]
  expected = """
    WORKLOAD GAP
    Old plan: 20 sacks
    New plan: 20 sacks

    EXPECTED SACKS
    Officer      Depot   Old plan  New plan
    Ama Owusu    Wiawso       450       450
    Kofi Mensah  Bekwai       430       430

    CHANGED ASSIGNMENTS
    None

    NEW TERRITORIES
    Officer      Village  Sacks  Cooperative
    Ama Owusu    Wiawso     300
    Ama Owusu    Boako      150
    Kofi Mensah  Surano     110
    Kofi Mensah  Bekwai     320

    """
  with_sheets(along_road(villages), () => {
    expect run_on_sheets() == CommandResult { stdout: expected }
  })
}

test "the report shows no cooperative for any placeholder" with scenarios {
  villages: List<Text> = [
    "Wiawso,100,n/a", "Dwinase,110,#N/A", "Anyinabrim,120,NA", "Asawinso,130,None", "Boako,140,nil",
    "Punikrom,150,-", "Surano,160, - ", "Bodi,140,NIL", "Juaboso,130, none", "Asafo,120,na",
    "Chirano,110,#n/a", "Bekwai,100,N/A ",
  ]
  expected = """
    WORKLOAD GAP
    Old plan: 10 sacks
    New plan: 10 sacks

    EXPECTED SACKS
    Officer      Depot   Old plan  New plan
    Ama Owusu    Wiawso       750       750
    Kofi Mensah  Bekwai       760       760

    CHANGED ASSIGNMENTS
    None

    NEW TERRITORIES
    Officer      Village     Sacks  Cooperative
    Ama Owusu    Wiawso        100
    Ama Owusu    Dwinase       110
    Ama Owusu    Anyinabrim    120
    Ama Owusu    Asawinso      130
    Ama Owusu    Boako         140
    Ama Owusu    Punikrom      150
    Kofi Mensah  Surano        160
    Kofi Mensah  Bodi          140
    Kofi Mensah  Juaboso       130
    Kofi Mensah  Asafo         120
    Kofi Mensah  Chirano       110
    Kofi Mensah  Bekwai        100

    """
  with_sheets(along_road(villages), () => {
    expect run_on_sheets() == CommandResult { stdout: expected }
  })
}

test "Na is a village, Nil an officer and Na Nkabom a cooperative" with scenarios {
  villages: List<Text> = [
    "Wiawso,300,none",
    "Na,150,Na Nkabom",
    "Surano,110,Na Nkabom",
    "Bekwai,320,none",
  ]
  expected = """
    WORKLOAD GAP
    Old plan: 240 sacks
    New plan: 240 sacks

    EXPECTED SACKS
    Officer    Depot   Old plan  New plan
    Ama Owusu  Wiawso       560       560
    Nil        Bekwai       320       320

    CHANGED ASSIGNMENTS
    None

    NEW TERRITORIES
    Officer    Village  Sacks  Cooperative
    Ama Owusu  Wiawso     300
    Ama Owusu  Na         150  Na Nkabom
    Ama Owusu  Surano     110  Na Nkabom
    Nil        Bekwai     320

    """
  with_sheets(along_road(villages, last: "Nil"), () => {
    expect run_on_sheets() == CommandResult { stdout: expected }
  })
}

fn run_with_list(list: Str) -> CommandResult {
  write_file("list.csv", list)
  run_on_sheets("--cooperatives list.csv")
}

const mistyped: List<Text> = [
  "Wiawso,300,",
  "Boako,150,Kuapa Adom",
  "Surano,110,Kuapa Adon",
  "Bekwai,320,",
]

test "a misspelled cooperative is refused with a list, and only then" with scenarios {
  with_sheets(along_road(mistyped), () => {
    expect run_with_list("cooperative\nKuapa Adom\n")
      == refusal(2, "villages.csv: there's no cooperative named Kuapa Adon, on line 4")
    expect run_on_sheets().stdout.contains("\nKofi Mensah  Surano     110  Kuapa Adon\n")
  })
}

test "a list needs no placeholders, and its spelling isn't the report's" with scenarios {
  villages: List<Text> = [
    "Wiawso,300,N/A",
    "Boako,150,Kuapa Adom",
    "Surano,110,Kuapa Adom",
    "Bekwai,320,",
  ]
  expected = """
    WORKLOAD GAP
    Old plan: 240 sacks
    New plan: 240 sacks

    EXPECTED SACKS
    Officer      Depot   Old plan  New plan
    Ama Owusu    Wiawso       560       560
    Kofi Mensah  Bekwai       320       320

    CHANGED ASSIGNMENTS
    None

    NEW TERRITORIES
    Officer      Village  Sacks  Cooperative
    Ama Owusu    Wiawso     300
    Ama Owusu    Boako      150  Kuapa Adom
    Ama Owusu    Surano     110  Kuapa Adom
    Kofi Mensah  Bekwai     320

    """
  with_sheets(along_road(villages), () => {
    expect run_with_list("members,Cooperative\n40,Nkabom\n\n85,KUAPA  ADOM\n")
      == CommandResult { stdout: expected }
  })
}

test "a list with only its heading allows no cooperatives" with scenarios {
  villages: List<Text> = [
    "Wiawso,300,-",
    "Boako,150,Kuapa Adom",
    "Surano,110,Kuapa Adom",
    "Bekwai,320,",
  ]
  with_sheets(along_road(villages), () => {
    expect run_with_list("cooperative\n")
      == refusal(2, "villages.csv: there's no cooperative named Kuapa Adom, on line 3")
    write_sheets(along_road(["Wiawso,300,-", "Bekwai,320,"]))
    expect run_with_list("cooperative\n").exit_code == 0
  })
}

test "a placeholder in the list gets no report" with scenarios {
  villages = mistyped.map(row => row.replace("Adon", "Adom"))
  with_sheets(along_road(villages), () => {
    expect run_with_list("cooperative\nKuapa Adom\nNA\n")
      == refusal(2, "list.csv: NA means no cooperative, on line 3")
  })
}

test "the list is checked before the other sheets" with scenarios {
  repeated = refusal(2, "list.csv: kuapa adom is listed twice, on line 3")
  with_sheets(along_road(mistyped), () => {
    expect run_with_list("cooperative\nKuapa Adom\nkuapa adom\n") == repeated
    expect run_command("x roads.csv officers.csv --cooperatives list.csv") == repeated
    expect run_command("x roads.csv officers.csv --cooperatives y")
      == refusal(2, "y: no such file or folder")
  })
}

test "the first bad row is named, whether or not its mistake is an unlisted cooperative"
    with scenarios {
  with_sheets(along_road(["A,1,Adon", "B,x,"]), () => {
    expect run_with_list("cooperative\nAdom")
      == refusal(2, "villages.csv: there's no cooperative named Adon, on line 2")
    write_sheets(along_road(["A,x,", "B,1,Adon"]))
    expect run_with_list("cooperative\nAdom")
      == refusal(2, "villages.csv: sacks: must be a whole number, on line 2")
  })
}

test "an even district has no changes" with scenarios {
  with_sheets(on_line(even_line), () => {
    expect run_on_sheets().stdout.contains("\nCHANGED ASSIGNMENTS\nNone\n")
  })
}

test "the largest total doesn't overflow" with scenarios {
  with_sheets(on_line("A,0,\nB,9223372036854775806,\nC,1,\nD,0,"), () => {
    output = run_on_sheets().stdout
    expect output.contains("New plan: 9,223,372,036,854,775,805 sacks\n")
  })
}

test "a district with no valid plan gets no report" with scenarios {
  with_sheets(on_line("A,1,Adom\nB,1,\nC,1,\nD,1,Adom"), () => {
    expect run_on_sheets()
      == refusal(1, "no plan keeps cooperatives whole and territories connected; look near A")
  })
}

test "bad input is reported with its file" with scenarios {
  with_sheets(on_line(even_line), () => {
    expect run_command("villages.csv x officers.csv") == refusal(2, "x: no such file or folder")
    write_file("officers.csv", "officer,depot")
    expect run_on_sheets() == refusal(2, "officers.csv: there are no officers")
    write_file("roads.csv", "from,to\nA,Accra")
    expect run_on_sheets() == refusal(2, "roads.csv: there's no village named Accra, on line 2")
    write_sheets(on_line("A,1,\nA,1,"))
    expect run_on_sheets() == refusal(2, "villages.csv: A is listed twice, on line 3")
  })
}

test "a bad answer from Python gets no report" with scenarios {
  OldPlanner.plan.answer_next(old_planner.OldPlans { grown: [], traded: [] })
  with_sheets(on_line(even_line), () => {
    expect run_on_sheets()
      == refusal(4, "the old Python module failed: it didn't give each village one officer")
  })
}

// Ama could hand over Dwinase, or Asawinso and the two villages behind it.
fn uneven_season() -> Sheets {
  Sheets {
    villages: "Wiawso,700,\nAsawinso,120,\nBoako,100,Nkabom\nPunikrom,80,Nkabom\nDwinase,90,\n"
      + "Surano,110,\nBekwai,340,",
    roads: "Wiawso,Asawinso\nAsawinso,Boako\nBoako,Punikrom\nAsawinso,Surano\nSurano,Bekwai\n"
      + "Wiawso,Dwinase\nDwinase,Bekwai",
    current: "Bekwai,Kofi Mensah\nSURANO,kofi mensah\nWiawso,Ama Owusu\nAsawinso,Ama Owusu\n"
      + "Boako,Ama Owusu\nPunikrom,Ama Owusu\nDwinase,Ama Owusu",
  }
}

const asawinso_report: Str = """
  WORKLOAD GAP
  Old plan: 640 sacks
  New plan: 40 sacks

  EXPECTED SACKS
  Officer      Depot   Old plan  New plan
  Ama Owusu    Wiawso      1090       790
  Kofi Mensah  Bekwai       450       750

  CHANGED ASSIGNMENTS
  Village   Sacks  Old officer  New officer
  Asawinso    120  Ama Owusu    Kofi Mensah
  Boako       100  Ama Owusu    Kofi Mensah
  Punikrom     80  Ama Owusu    Kofi Mensah

  NEW TERRITORIES
  Officer      Village   Sacks  Cooperative
  Ama Owusu    Wiawso      700
  Ama Owusu    Dwinase      90
  Kofi Mensah  Asawinso    120
  Kofi Mensah  Boako       100  Nkabom
  Kofi Mensah  Punikrom     80  Nkabom
  Kofi Mensah  Surano      110
  Kofi Mensah  Bekwai      340

  """

const dwinase_report: Str = """
  WORKLOAD GAP
  Old plan: 640 sacks
  New plan: 460 sacks

  EXPECTED SACKS
  Officer      Depot   Old plan  New plan
  Ama Owusu    Wiawso      1090      1000
  Kofi Mensah  Bekwai       450       540

  CHANGED ASSIGNMENTS
  Village  Sacks  Old officer  New officer
  Dwinase     90  Ama Owusu    Kofi Mensah

  NEW TERRITORIES
  Officer      Village   Sacks  Cooperative
  Ama Owusu    Wiawso      700
  Ama Owusu    Asawinso    120
  Ama Owusu    Boako       100  Nkabom
  Ama Owusu    Punikrom     80  Nkabom
  Kofi Mensah  Dwinase      90
  Kofi Mensah  Surano      110
  Kofi Mensah  Bekwai      340

  """

test "the current plan is the old plan, and the old module isn't asked" with scenarios {
  with_sheets(uneven_season(), () => {
    limit = each("", "--max-changes 3", "--max-changes 99999999999999999999")
    expect run_from_current(limit) == CommandResult { stdout: asawinso_report }
  })

  expect OldPlanner.plan.calls.is_empty()
}

const ama_kofi_and_yaw: Str = "Ama Owusu,Wiawso\nKofi Mensah,Bekwai\nYaw Boateng,Juaboso"

// Yaw Boateng has left, but the current plan still gives him Juaboso and Bodi.
fn yaw_has_left() -> Sheets { juaboso_season("Yaw Boateng", ama_and_kofi) }

// Yaw Boateng is new, and his depot is Juaboso. The current plan gives Ama that and Bodi.
fn yaw_has_joined() -> Sheets { juaboso_season("Ama Owusu", ama_kofi_and_yaw) }

fn juaboso_season(holder: Str, officers: Str) -> Sheets {
  Sheets {
    villages: "Wiawso,300,\nBoako,150,\nBekwai,420,\nDwinase,160,\nJuaboso,180,\nBodi,100,",
    roads: "Bodi,Juaboso\nJuaboso,Dwinase\nDwinase,Wiawso\nWiawso,Boako\nBoako,Bekwai",
    officers,
    current: "Wiawso,Ama Owusu\nBoako,Ama Owusu\nBekwai,Kofi Mensah\nDwinase,Ama Owusu\n"
      + "Juaboso,{holder}\nBodi,{holder}",
  }
}

// Both depots are in one cooperative, so there's no valid plan.
fn depots_together() -> Sheets {
  Sheets {
    villages: "Wiawso,1,Adom\nBekwai,1,Adom",
    roads: "Wiawso,Bekwai",
    current: "Bekwai,Ama Owusu",
  }
}

test "a current plan can't name an officer who has left" with scenarios {
  with_sheets(yaw_has_left(), () => {
    expect run_from_current()
      == refusal(2, "current.csv: there's no officer named Yaw Boateng, on line 6")
  })
}

test "the current plan is opened after the other sheets are accepted" with scenarios {
  with_sheets(uneven_season(), () => {
    expect run_on_sheets("--current x") == refusal(2, "x: no such file or folder")
    expect run_on_sheets("--current villages.csv")
      == refusal(2, "villages.csv: there's no column named officer")
    write_sheets(Sheets { villages: "Wiawso,1,\nBekwai,1,\nBodi,1,", roads: "" })
    expect run_on_sheets("--current x")
      == refusal(2, "roads.csv: no road leads to a depot from Bodi")
  })
}

test "a current plan is refused if the district has no valid plan" with scenarios {
  with_sheets(depots_together(), () => {
    expect run_from_current()
      == refusal(1, "no plan keeps cooperatives whole and territories connected; look near Wiawso")
  })
}

test "with a limit of 2, one village moves in place of three" with scenarios {
  with_sheets(uneven_season(), () => {
    expect run_from_current("--max-changes 2") == CommandResult { stdout: dwinase_report }
  })
}

// Ama has Boako, and Kofi the rest of its cooperative.
fn split_season() -> Sheets {
  Sheets {
    villages: "Wiawso,200,\nBoako,150,Kuapa Adom\nPunikrom,90,Kuapa Adom\nSurano,50,Kuapa Adom\n"
      + "Bekwai,320,",
    roads: "Wiawso,Boako\nBoako,Punikrom\nPunikrom,Surano\nSurano,Bekwai",
    current: "Wiawso,Ama Owusu\nBoako,Ama Owusu\nPunikrom,Kofi Mensah\nSurano,Kofi Mensah\n"
      + "Bekwai,Kofi Mensah",
  }
}

test "a split cooperative is repaired by its one odd village" with scenarios {
  expected = """
    WORKLOAD GAP
    Old plan: 110 sacks (not valid: it splits the cooperative of Boako and Punikrom)
    New plan: 410 sacks

    EXPECTED SACKS
    Officer      Depot   Old plan  New plan
    Ama Owusu    Wiawso       350       200
    Kofi Mensah  Bekwai       460       610

    CHANGED ASSIGNMENTS
    Village  Sacks  Old officer  New officer
    Boako      150  Ama Owusu    Kofi Mensah

    NEW TERRITORIES
    Officer      Village   Sacks  Cooperative
    Ama Owusu    Wiawso      200
    Kofi Mensah  Boako       150  Kuapa Adom
    Kofi Mensah  Punikrom     90  Kuapa Adom
    Kofi Mensah  Surano       50  Kuapa Adom
    Kofi Mensah  Bekwai      320

    """
  with_sheets(split_season(), () => {
    expect run_from_current("--max-changes 1") == CommandResult { stdout: expected }
    expect run_from_current("--max-changes 0")
      == refusal(5, "repairing the current plan changes 1 village, and the limit is 0")
  })
}

const juaboso_report: Str = """
  WORKLOAD GAP
  Old plan: 890 sacks (not valid: Yaw Boateng loses their depot)
  New plan: 30 sacks

  EXPECTED SACKS
  Officer      Depot    Old plan  New plan
  Ama Owusu    Wiawso        890       450
  Kofi Mensah  Bekwai        420       420
  Yaw Boateng  Juaboso         0       440

  CHANGED ASSIGNMENTS
  Village  Sacks  Old officer  New officer
  Dwinase    160  Ama Owusu    Yaw Boateng
  Juaboso    180  Ama Owusu    Yaw Boateng
  Bodi       100  Ama Owusu    Yaw Boateng

  NEW TERRITORIES
  Officer      Village  Sacks  Cooperative
  Ama Owusu    Wiawso     300
  Ama Owusu    Boako      150
  Kofi Mensah  Bekwai     420
  Yaw Boateng  Dwinase    160
  Yaw Boateng  Juaboso    180
  Yaw Boateng  Bodi       100

  """

test "giving a new officer their depot counts toward the limit" with scenarios {
  with_sheets(yaw_has_joined(), () => {
    expect run_from_current("--max-changes 3") == CommandResult { stdout: juaboso_report }
    expect run_from_current("--max-changes 1")
      == refusal(5, "repairing the current plan changes 2 villages, and the limit is 1")
  })
}

test "a limit has to be a whole number, and needs a current plan" with scenarios {
  with_sheets(uneven_season(), () => {
    for value in ["-1", "1.5", "two", "", "1e3", "-99999999999999999999"] {
      answer = run_from_current("--max-changes={value}")
      expect answer.exit_code == 2 and answer.stdout == ""
      expect answer.stderr.contains("must be a whole number, 0 or more")
    }

    alone = run_on_sheets("--max-changes 0")
    expect alone.exit_code == 2 and alone.stdout == ""
    expect alone.stderr.contains("--max-changes needs --current")
  })
}

test "new villages cost no changes, and the saved sheet starts the next season" with scenarios {
  first = """
    WORKLOAD GAP
    Old plan: 460 sacks (not valid: a village has no officer)
    New plan: 480 sacks

    EXPECTED SACKS
    Officer      Depot   Old plan  New plan
    Ama Owusu    Wiawso       660       720
    Kofi Mensah  Bekwai       200       240

    CHANGED ASSIGNMENTS
    Village  Sacks  Old officer  New officer
    Asafo       60  (none)       Ama Owusu
    Bodi        40  (none)       Kofi Mensah

    NEW TERRITORIES
    Officer      Village  Sacks  Cooperative
    Ama Owusu    Wiawso     400
    Ama Owusu    Boako      150
    Ama Owusu    Surano     110
    Ama Owusu    Asafo       60
    Kofi Mensah  Bekwai     200
    Kofi Mensah  Bodi        40

    """
  second = """
    WORKLOAD GAP
    Old plan: 480 sacks
    New plan: 40 sacks

    EXPECTED SACKS
    Officer      Depot   Old plan  New plan
    Ama Owusu    Wiawso       720       460
    Kofi Mensah  Bekwai       240       500

    CHANGED ASSIGNMENTS
    Village  Sacks  Old officer  New officer
    Boako      150  Ama Owusu    Kofi Mensah
    Surano     110  Ama Owusu    Kofi Mensah

    NEW TERRITORIES
    Officer      Village  Sacks  Cooperative
    Ama Owusu    Wiawso     400
    Ama Owusu    Asafo       60
    Kofi Mensah  Boako      150
    Kofi Mensah  Surano     110
    Kofi Mensah  Bekwai     200
    Kofi Mensah  Bodi        40

    """
  sheets = Sheets {
    villages: "Wiawso,400,\nBoako,150,\nSurano,110,\nBekwai,200,\nAsafo,60,\nBodi,40,",
    roads: "Asafo,Wiawso\nWiawso,Boako\nBoako,Surano\nSurano,Bekwai\nBekwai,Bodi",
    current: "Wiawso,Ama Owusu\nBoako,Ama Owusu\nSurano,Ama Owusu\nBekwai,Kofi Mensah\nBodi,",
  }

  with_sheets(sheets, () => {
    expect run_from_current("--max-changes 0 --save next.csv") == CommandResult { stdout: first }
    expect run_on_sheets("--current next.csv") == CommandResult { stdout: second }
  })
}

test "the saved sheet has the district's order and spelling, and not the current plan's"
    with scenarios {
  expected = """
    village,officer
    Wiawso,Ama Owusu
    Asawinso,Kofi Mensah
    Boako,Kofi Mensah
    Punikrom,Kofi Mensah
    Dwinase,Ama Owusu
    Surano,Kofi Mensah
    Bekwai,Kofi Mensah

    """
  with_sheets(uneven_season(), () => {
    expect run_from_current("--save next.csv") == run_from_current()
    expect read_file("next.csv") == expected
  })
}

test "a save never overwrites, even the current plan" with scenarios {
  with_sheets(uneven_season(), () => {
    write_file("empty", "")
    file = each("current.csv", "villages.csv", "empty")
    before = read_file(file)
    expect run_from_current("--save {file}") == refusal(3, "{file}: it already exists")
    expect read_file(file) == before
  })
}

test "a save that fails leaves no sheet, and gives no report" with scenarios {
  with_sheets(uneven_season(), () => {
    expect run_on_sheets("--save x/next.csv") == refusal(3, "x/next.csv: no such file or folder")
    main_host().edit_disk(disk => { disk.free_bytes = 20 })
    expect run_on_sheets("--save next.csv") == refusal(3, "next.csv: the disk is full")
    expect read_file("next.csv") is none
  })
}

test "a run that ends with no plan saves nothing" with scenarios {
  options = "--max-changes 1 --save next.csv"
  with_sheets(yaw_has_joined(), () => {
    expect run_from_current(options).exit_code == 5
    write_sheets(yaw_has_left())
    expect run_from_current(options).exit_code == 2
    write_sheets(Sheets { ..depots_together(), current: "" })
    expect run_from_current(options).exit_code == 1
    expect read_file("next.csv") is none
  })
}

test "a kill, a power cut or a failing disk leaves the whole sheet or none" with scenarios {
  with_sheets(uneven_season(), () => {
    check_all_or_nothing("{district_files} --current current.csv --save next.csv")
  })
}

test "of two runs that save to one name at once, only one succeeds" with scenarios {
  command = "{district_files} --current current.csv --save next.csv"
  with_sheets(uneven_season(), () => { check_concurrent(command, "{command} --max-changes 2") })
}

test "a hold anywhere in a cluster keeps it, and another moves in its place" with scenarios {
  with_sheets(uneven_season(), () => {
    expect run_from_current("--hold Asawinso") == CommandResult { stdout: dwinase_report }
    expect run_from_current("--hold ' punikrom '") == CommandResult { stdout: dwinase_report }
  })
}

test "holding a village that wouldn't move changes nothing" with scenarios {
  with_sheets(uneven_season(), () => {
    expect run_from_current("--hold Dwinase") == CommandResult { stdout: asawinso_report }
    expect run_from_current("--hold Wiawso --save held.csv") == run_from_current("--save free.csv")
    expect read_file("held.csv") == read_file("free.csv")
  })
}

test "holds, with a limit or without, may leave no move" with scenarios {
  expected = """
    WORKLOAD GAP
    Old plan: 640 sacks
    New plan: 640 sacks

    EXPECTED SACKS
    Officer      Depot   Old plan  New plan
    Ama Owusu    Wiawso      1090      1090
    Kofi Mensah  Bekwai       450       450

    CHANGED ASSIGNMENTS
    None

    NEW TERRITORIES
    Officer      Village   Sacks  Cooperative
    Ama Owusu    Wiawso      700
    Ama Owusu    Asawinso    120
    Ama Owusu    Boako       100  Nkabom
    Ama Owusu    Punikrom     80  Nkabom
    Ama Owusu    Dwinase      90
    Kofi Mensah  Surano      110
    Kofi Mensah  Bekwai      340

    """
  with_sheets(uneven_season(), () => {
    options = each("--hold Boako --hold Dwinase --hold BOAKO", "--hold Dwinase --max-changes 2")
    expect run_from_current(options) == CommandResult { stdout: expected }
  })
}

test "a hold needs a current plan" with scenarios {
  with_sheets(uneven_season(), () => {
    alone = run_on_sheets("--hold Boako")
    expect alone.exit_code == 2 and alone.stdout == ""
    expect alone.stderr.contains("--hold needs --current")
  })
}

test "held names are checked in the order given, once the current sheet is accepted"
    with scenarios {
  unknown = refusal(2, "--hold: there's no village named Asafo")
  unassigned = refusal(2, "--hold: Dwinase has no current officer")
  with_sheets(uneven_season(), () => {
    expect run_from_current("--hold Boako --hold Asafo") == unknown

    sheet = read_file("current.csv") else panic("it was just written")
    write_file("current.csv", sheet.replace("Dwinase,Ama Owusu", each("Dwinase,", "")))
    expect run_from_current("--hold Dwinase") == unassigned
    expect run_from_current("--hold dwinase --hold Asafo") == unassigned
    expect run_from_current("--hold ' Asafo ' --hold Dwinase") == unknown

    write_file("current.csv", "village,officer\nBoako,Yaw")
    expect run_from_current("--hold Asafo")
      == refusal(2, "current.csv: there's no officer named Yaw, on line 2")
  })
}

test "a bad hold is named even if the district has no valid plan" with scenarios {
  with_sheets(depots_together(), () => {
    expect run_from_current("--hold Wiawso") == refusal(2, "--hold: Wiawso has no current officer")
    expect run_from_current("--hold Bekwai").exit_code == 1
  })
}

test "a hold isn't dropped to bring a repair within the limit" with scenarios {
  with_sheets(split_season(), () => {
    expect run_from_current("--hold Boako --max-changes 1")
      == refusal(5, "repairing the current plan changes 2 villages, and the limit is 1")

    answer = run_from_current("--hold Boako --max-changes 2 --save next.csv")
    expect answer.exit_code == 0 and answer.stderr == ""
    expect read_file("next.csv")
      == "village,officer\nWiawso,Ama Owusu\nBoako,Ama Owusu\nPunikrom,Ama Owusu\n"
        + "Surano,Ama Owusu\nBekwai,Kofi Mensah\n"
  })
}

test "the order of the holds changes nothing, even if only one can be kept" with scenarios {
  // Ama's Bodi and Kofi's Asafo both lie beyond Yaw's Boako.
  sheets = Sheets {
    villages: "Wiawso,1,\nBekwai,1,\nJuaboso,1,\nBoako,1,\nBodi,1,\nAsafo,1,",
    roads: "Boako,Wiawso\nBoako,Bekwai\nBoako,Juaboso\nBoako,Bodi\nBoako,Asafo",
    officers: ama_kofi_and_yaw,
    current: "Boako,Yaw Boateng\nBodi,Ama Owusu\nAsafo,Kofi Mensah",
  }

  with_sheets(sheets, () => {
    answer = run_from_current("--hold Asafo --hold Bodi")
    expect answer.stdout.contains("\nAma Owusu    Bodi ")
    expect answer.stderr
      == "cocoa-districts: --hold: Asafo can't stay with Kofi Mensah, and goes to Ama Owusu\n"
    expect answer == run_from_current("--hold Bodi --hold Asafo --hold asafo")
  })
}

// The answer that has this report's plan, but says that the holds on Juaboso and Bodi were lost.
fn with_lost_holds(text: Str) -> CommandResult {
  section = """
    HOLDS NOT KEPT
    Village  Sacks  Old officer  New officer
    Juaboso    180  Ama Owusu    Yaw Boateng
    Bodi       100  Ama Owusu    Yaw Boateng

    """
  warnings = """
    cocoa-districts: --hold: Juaboso can't stay with Ama Owusu, and goes to Yaw Boateng
    cocoa-districts: --hold: Bodi can't stay with Ama Owusu, and goes to Yaw Boateng

    """
  CommandResult {
    stdout: text.replace("EXPECTED SACKS", section + "\nEXPECTED SACKS"),
    stderr: warnings,
  }
}

test "holds that no valid plan keeps are named, and there's still a report" with scenarios {
  with_sheets(yaw_has_joined(), () => {
    possible = run_from_current("--hold Dwinase --save kept.csv")
    expect possible.stdout.contains("\nAma Owusu    Dwinase ") and possible.stderr == ""
    expect run_from_current("--hold Bodi --hold Dwinase --hold Juaboso --hold bodi --save lost.csv")
      == with_lost_holds(possible.stdout)
    expect read_file("lost.csv") == read_file("kept.csv")
  })
}

test "a washed-out road costs a cooperative, and not the neighbour's junction" with scenarios {
  expected = """
    WORKLOAD GAP
    Old plan: 60 sacks (not valid: Punikrom is cut off from its depot)
    New plan: 540 sacks

    EXPECTED SACKS
    Officer      Depot   Old plan  New plan
    Ama Owusu    Wiawso       540       300
    Kofi Mensah  Bekwai       600       840

    CHANGED ASSIGNMENTS
    Village   Sacks  Old officer  New officer
    Boako       150  Ama Owusu    Kofi Mensah
    Punikrom     90  Ama Owusu    Kofi Mensah

    NEW TERRITORIES
    Officer      Village   Sacks  Cooperative
    Ama Owusu    Wiawso      300
    Kofi Mensah  Boako       150  Nkabom
    Kofi Mensah  Punikrom     90  Nkabom
    Kofi Mensah  Surano      110
    Kofi Mensah  Dwinase      60
    Kofi Mensah  Bodi         50
    Kofi Mensah  Asafo        40
    Kofi Mensah  Bekwai      340

    """
  sheets = Sheets {
    villages: "Wiawso,300,\nBoako,150,Nkabom\nPunikrom,90,Nkabom\nSurano,110,\nDwinase,60,\n"
      + "Bodi,50,\nAsafo,40,\nBekwai,340,",
    roads: "Wiawso,Boako\nBoako,Surano\nPunikrom,Surano\nSurano,Bekwai\nSurano,Dwinase\n"
      + "Dwinase,Bodi\nBodi,Asafo",
    current: "Wiawso,Ama Owusu\nBoako,Ama Owusu\nPunikrom,Ama Owusu\nSurano,Kofi Mensah\n"
      + "Dwinase,Kofi Mensah\nBodi,Kofi Mensah\nAsafo,Kofi Mensah\nBekwai,Kofi Mensah",
  }

  with_sheets(sheets, () => {
    expect run_from_current("--max-changes 2") == CommandResult { stdout: expected }
  })
}

const kofi_and_ama: Str = "Kofi Mensah,Bekwai\nAma Owusu,Wiawso"

test "a split cooperative goes where that hands over fewer, unless a hold is in the way"
    with scenarios {
  free = """
    WORKLOAD GAP
    Old plan: 170 sacks (not valid: it splits the cooperative of Boako and Punikrom)
    New plan: 330 sacks

    EXPECTED SACKS
    Officer      Depot   Old plan  New plan
    Kofi Mensah  Bekwai       380       300
    Ama Owusu    Wiawso       550       630

    CHANGED ASSIGNMENTS
    Village   Sacks  Old officer  New officer
    Punikrom     80  Kofi Mensah  Ama Owusu

    NEW TERRITORIES
    Officer      Village   Sacks  Cooperative
    Kofi Mensah  Bekwai      300
    Ama Owusu    Wiawso      300
    Ama Owusu    Boako       100  Adom
    Ama Owusu    Punikrom     80  Adom
    Ama Owusu    Dwinase      60
    Ama Owusu    Bodi         50
    Ama Owusu    Asafo        40

    """
  held = """
    WORKLOAD GAP
    Old plan: 170 sacks (not valid: it splits the cooperative of Boako and Punikrom)
    New plan: 330 sacks

    EXPECTED SACKS
    Officer      Depot   Old plan  New plan
    Kofi Mensah  Bekwai       380       630
    Ama Owusu    Wiawso       550       300

    CHANGED ASSIGNMENTS
    Village  Sacks  Old officer  New officer
    Boako      100  Ama Owusu    Kofi Mensah
    Dwinase     60  Ama Owusu    Kofi Mensah
    Bodi        50  Ama Owusu    Kofi Mensah
    Asafo       40  Ama Owusu    Kofi Mensah

    NEW TERRITORIES
    Officer      Village   Sacks  Cooperative
    Kofi Mensah  Boako       100  Adom
    Kofi Mensah  Punikrom     80  Adom
    Kofi Mensah  Dwinase      60
    Kofi Mensah  Bodi         50
    Kofi Mensah  Asafo        40
    Kofi Mensah  Bekwai      300
    Ama Owusu    Wiawso      300

    """
  sheets = Sheets {
    villages: "Wiawso,300,\nBoako,100,Adom\nPunikrom,80,Adom\nDwinase,60,\nBodi,50,\nAsafo,40,\n"
      + "Bekwai,300,",
    roads: "Wiawso,Boako\nBoako,Punikrom\nPunikrom,Bekwai\nBoako,Dwinase\nDwinase,Bodi\nBodi,Asafo",
    officers: kofi_and_ama,
    current: "Wiawso,Ama Owusu\nBoako,Ama Owusu\nPunikrom,Kofi Mensah\nDwinase,Ama Owusu\n"
      + "Bodi,Ama Owusu\nAsafo,Ama Owusu\nBekwai,Kofi Mensah",
  }

  with_sheets(sheets, () => {
    expect run_from_current() == CommandResult { stdout: free }
    expect run_from_current("--hold Punikrom") == CommandResult { stdout: held }
  })
}

test "one wrong row is put right, and the villages behind it stay" with scenarios {
  expected = """
    WORKLOAD GAP
    Old plan: 210 sacks (not valid: Boako is cut off from its depot)
    New plan: 410 sacks

    EXPECTED SACKS
    Officer      Depot   Old plan  New plan
    Ama Owusu    Wiawso       700       800
    Kofi Mensah  Bekwai       490       390

    CHANGED ASSIGNMENTS
    Village   Sacks  Old officer  New officer
    Asawinso    100  Kofi Mensah  Ama Owusu

    NEW TERRITORIES
    Officer      Village   Sacks  Cooperative
    Ama Owusu    Wiawso      400
    Ama Owusu    Asawinso    100
    Ama Owusu    Boako       150  Nkabom
    Ama Owusu    Punikrom     90  Nkabom
    Ama Owusu    Dwinase      60
    Kofi Mensah  Surano      110
    Kofi Mensah  Bekwai      280

    """
  sheets = Sheets {
    villages: "Wiawso,400,\nAsawinso,100,\nBoako,150,Nkabom\nPunikrom,90,Nkabom\nDwinase,60,\n"
      + "Surano,110,\nBekwai,280,",
    roads: "Wiawso,Asawinso\nAsawinso,Boako\nBoako,Punikrom\nPunikrom,Dwinase\nAsawinso,Surano\n"
      + "Surano,Bekwai",
    current: "Wiawso,Ama Owusu\nAsawinso,Kofi Mensah\nBoako,Ama Owusu\nPunikrom,Ama Owusu\n"
      + "Dwinase,Ama Owusu\nSurano,Kofi Mensah\nBekwai,Kofi Mensah",
  }

  with_sheets(sheets, () => {
    expect run_from_current("--max-changes 1") == CommandResult { stdout: expected }
  })
}

test "of two whole handovers that tie, the first in the villages sheet is made" with scenarios {
  expected = """
    WORKLOAD GAP
    Old plan: 210 sacks (not valid: Dwinase is cut off from its depot)
    New plan: 10 sacks

    EXPECTED SACKS
    Officer      Depot   Old plan  New plan
    Ama Owusu    Wiawso       450       560
    Kofi Mensah  Bekwai       660       550

    CHANGED ASSIGNMENTS
    Village  Sacks  Old officer  New officer
    Surano     110  Kofi Mensah  Ama Owusu

    NEW TERRITORIES
    Officer      Village  Sacks  Cooperative
    Ama Owusu    Wiawso     300
    Ama Owusu    Surano     110
    Ama Owusu    Dwinase     60
    Ama Owusu    Bodi        50
    Ama Owusu    Asafo       40
    Kofi Mensah  Boako      150
    Kofi Mensah  Bekwai     400

    """
  sheets = Sheets {
    villages: "Wiawso,300,\nSurano,110,\nBoako,150,\nDwinase,60,\nBodi,50,\nAsafo,40,\nBekwai,400,",
    roads: "Wiawso,Boako\nWiawso,Surano\nBoako,Bekwai\nSurano,Bekwai\nBoako,Dwinase\n"
      + "Surano,Dwinase\nDwinase,Bodi\nBodi,Asafo",
    current: "Wiawso,Ama Owusu\nSurano,Kofi Mensah\nBoako,Kofi Mensah\nDwinase,Ama Owusu\n"
      + "Bodi,Ama Owusu\nAsafo,Ama Owusu\nBekwai,Kofi Mensah",
  }

  with_sheets(sheets, () => {
    expect run_from_current("--max-changes 1") == CommandResult { stdout: expected }
  })
}

test "the report names each lost hold once, in the villages sheet's order" with scenarios {
  with_sheets(yaw_has_joined(), () => {
    expect run_from_current("--hold bodi --hold Boako --hold Juaboso --hold Bodi")
      == with_lost_holds(juaboso_report)
  })
}

test "a limit that the finished plan meets isn't refused, though the repair passes it"
    with scenarios {
  expected = """
    WORKLOAD GAP
    Old plan: 190 sacks (not valid: it splits the cooperative of Boako and Punikrom)
    New plan: 30 sacks

    EXPECTED SACKS
    Officer      Depot   Old plan  New plan
    Kofi Mensah  Bekwai       640       530
    Ama Owusu    Wiawso       450       560

    CHANGED ASSIGNMENTS
    Village   Sacks  Old officer  New officer
    Punikrom     80  Kofi Mensah  Ama Owusu
    Juaboso      30  Kofi Mensah  Ama Owusu

    NEW TERRITORIES
    Officer      Village   Sacks  Cooperative
    Kofi Mensah  Surano      110
    Kofi Mensah  Bekwai      420
    Ama Owusu    Wiawso      200
    Ama Owusu    Boako       100  Adom
    Ama Owusu    Punikrom     80  Adom
    Ama Owusu    Dwinase      60
    Ama Owusu    Bodi         50
    Ama Owusu    Asafo        40
    Ama Owusu    Juaboso      30

    """
  sheets = Sheets {
    villages: "Wiawso,200,\nBoako,100,Adom\nPunikrom,80,Adom\nDwinase,60,\nBodi,50,\nAsafo,40,\n"
      + "Juaboso,30,\nSurano,110,\nBekwai,420,",
    roads: "Wiawso,Boako\nBoako,Punikrom\nPunikrom,Surano\nSurano,Bekwai\nBoako,Dwinase\n"
      + "Dwinase,Bodi\nBodi,Asafo\nPunikrom,Juaboso",
    officers: kofi_and_ama,
    current: "Wiawso,Ama Owusu\nBoako,Ama Owusu\nPunikrom,Kofi Mensah\nDwinase,Ama Owusu\n"
      + "Bodi,Ama Owusu\nAsafo,Ama Owusu\nJuaboso,Kofi Mensah\nSurano,Kofi Mensah\n"
      + "Bekwai,Kofi Mensah",
  }

  with_sheets(sheets, () => {
    expect run_from_current(each("", "--max-changes 2")) == CommandResult { stdout: expected }
    expect run_from_current("--max-changes 1")
      == refusal(5, "repairing the current plan changes 4 villages, and the limit is 1")
  })
}
