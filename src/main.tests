// These tests run the real main, with the real Python module, on a simulated machine.
import server/scenarios {
  CommandResult, check_all_or_nothing, check_concurrent, main_host, read_file, run_command,
  write_file,
}
import ./old_planner { OldPlanner }

const example_villages: [u8] = embed "../example/villages.csv"
const example_roads: [u8] = embed "../example/roads.csv"
const example_officers: [u8] = embed "../example/officers.csv"
const example_report: Str = embed "../example/report.txt"

fn with_example(scene: fn()) {
  files = [("v", example_villages), ("r", example_roads), ("o", example_officers)]
  scenarios.run(main, autostart: false, files: files, scene)
}

// Runs the command on the road A - B - C - D, whose ends are the depots.
fn run_on_line(villages: Str) -> CommandResult {
  write_file("v", "village,sacks,cooperative\n{villages}")
  write_file("r", "from,to\nA,B\nB,C\nC,D")
  write_file("o", "officer,depot\nAma,A\nYaw,D")
  run_command("v r o")
}

fn refusal(exit_code: u8, message: Str) -> CommandResult {
  CommandResult { exit_code, stderr: "cocoa-districts: {message}\n" }
}

test "the README's example" with scenarios {
  with_example(() => {
    expect run_command("v r o") == CommandResult { stdout: example_report }
  })
}

test "an invalid old plan is marked as one" with scenarios {
  expected = """
    WORKLOAD GAP
    Old plan: 1 sack (not valid: it splits the cooperative of A and C)
    New plan: 3 sacks

    EXPECTED SACKS
    Officer  Depot  Old plan  New plan
    Ama      A             3         4
    Yaw      D             2         1

    CHANGED ASSIGNMENTS
    Village  Sacks  Old officer  New officer
    C            1  Yaw          Ama

    NEW TERRITORIES
    Officer  Village  Sacks  Cooperative
    Ama      A            1  Adom
    Ama      B            2
    Ama      C            1  Adom
    Yaw      D            1

    """
  with_example(() => {
    expect run_on_line("A,1,Adom\nB,2,\nC,1,Adom\nD,1,") == CommandResult { stdout: expected }
  })
}

test "the old plan's other faults are named too" with scenarios {
  faults: List<(List<Size>, Str)> = [
    ([0, 0, 0, 0], "Yaw loses their depot"),
    ([0, 1, 0, 1], "C is cut off from its depot"),
  ]
  (traded, fault) = faults[each(0..faults.size)]
  OldPlanner.plan.answer_next(old_planner.OldPlans { grown: traded, traded })
  with_example(() => {
    output = run_on_line("A,1,\nB,1,\nC,1,\nD,1,").stdout
    expect output.contains(" (not valid: {fault})\nNew plan: 0 sacks\n")
  })
}

test "the growth is used when it leads to the narrower gap" with scenarios {
  // No one move improves on C and D against E and F.
  OldPlanner.plan.answer_next(old_planner.OldPlans {
    grown: [0, 1, 0, 1, 0, 1],
    traded: [0, 1, 0, 0, 1, 1],
  })

  with_example(() => {
    write_file("v", "village,sacks,cooperative\nA,0,\nB,0,\nC,5,\nD,5,\nE,4,\nF,4,")
    write_file("r", "from,to\nA,C\nA,D\nA,E\nA,F\nB,C\nB,D\nB,E\nB,F")
    write_file("o", "officer,depot\nAma,A\nYaw,B")
    expect run_command("v r o").stdout.contains("Old plan: 2 sacks\nNew plan: 0 sacks\n")
  })
}

test "a name can't put a line of its own in the report" with scenarios {
  name = "\"B\nNew plan: 0 sacks\""
  with_example(() => {
    write_file("v", "village,sacks,cooperative\nA,1,Adom\nC,2,\n{name},1,Adom\nD,1,")
    write_file("r", "from,to\nA,C\nC,{name}\n{name},D")
    write_file("o", "officer,depot\nAma,A\nYaw,D")
    output = run_command("v r o").stdout
    expect output.contains("it splits the cooperative of A and B")
    expect output.lines().filter(line => line.starts_with("New plan")) == ["New plan: 3 sacks"]
  })
}

test "a cooperative isn't split for a difference in its name that nobody can see" with scenarios {
  twin = each("Kuapa Adom\u{200b}", "Kuapa\u{a0}Adom", "Kuapa  Adom")
  with_example(() => {
    output = run_on_line("A,1,\nB,2,Kuapa Adom\nC,2,{twin}\nD,1,").stdout
    expect output.contains("New plan: 4 sacks\n")
  })
}

test "cells that look blank don't make a cooperative" with scenarios {
  unseen = each("\u{200b}", "\u{200e}", "\u{feff}")
  with_example(() => {
    expect run_on_line("A,1,{unseen}\nB,2,\nC,2,\nD,1,{unseen}")
      == run_on_line("A,1,\nB,2,\nC,2,\nD,1,")
  })
}

// Runs the command on villages that lie along one road, in order, with a depot at each end.
fn run_on_road(
  villages: [Text],
  second_officer: Str = "Kofi Mensah",
  list: Str? = none,
) -> CommandResult {
  names = villages.map(row => row.cut(',').0)
  var roads = "from,to\n"
  for at in 1..names.size { roads += "{names[at - 1]},{names[at]}\n" }

  write_file("villages.csv", "village,sacks,cooperative\n{villages.join("\n")}\n")
  write_file("roads.csv", roads)
  write_file(
    "officers.csv",
    "officer,depot\nAma Owusu,{names[0]}\n{second_officer},{names[names.size - 1]}\n",
  )
  text = list else return run_command("villages.csv roads.csv officers.csv")
  write_file("list.csv", text)
  run_command("villages.csv roads.csv officers.csv --cooperatives list.csv")
}

test "N/A doesn't tie villages together" with scenarios {
  villages: List<Text> = ["Wiawso,300,N/A", "Boako,150,N/A", "Surano,110,N/A", "Bekwai,320,N/A"]
  expected = """
    WORKLOAD GAP
    Old plan: 20 sacks
    New plan: 20 sacks

    EXPECTED SACKS
    Officer      Depot   Old plan  New plan
    Ama Owusu    Wiawso       450       450
    Kofi Mensah  Bekwai       430       430

    CHANGED ASSIGNMENTS
    None

    NEW TERRITORIES
    Officer      Village  Sacks  Cooperative
    Ama Owusu    Wiawso     300
    Ama Owusu    Boako      150
    Kofi Mensah  Surano     110
    Kofi Mensah  Bekwai     320

    """
  with_example(() => {
    expect run_on_road(villages) == CommandResult { stdout: expected }
  })
}

test "the report shows no cooperative for any placeholder" with scenarios {
  villages: List<Text> = [
    "Wiawso,100,n/a", "Dwinase,110,#N/A", "Anyinabrim,120,NA", "Asawinso,130,None", "Boako,140,nil",
    "Punikrom,150,-", "Surano,160, - ", "Bodi,140,NIL", "Juaboso,130, none", "Asafo,120,na",
    "Chirano,110,#n/a", "Bekwai,100,N/A ",
  ]
  expected = """
    WORKLOAD GAP
    Old plan: 10 sacks
    New plan: 10 sacks

    EXPECTED SACKS
    Officer      Depot   Old plan  New plan
    Ama Owusu    Wiawso       750       750
    Kofi Mensah  Bekwai       760       760

    CHANGED ASSIGNMENTS
    None

    NEW TERRITORIES
    Officer      Village     Sacks  Cooperative
    Ama Owusu    Wiawso        100
    Ama Owusu    Dwinase       110
    Ama Owusu    Anyinabrim    120
    Ama Owusu    Asawinso      130
    Ama Owusu    Boako         140
    Ama Owusu    Punikrom      150
    Kofi Mensah  Surano        160
    Kofi Mensah  Bodi          140
    Kofi Mensah  Juaboso       130
    Kofi Mensah  Asafo         120
    Kofi Mensah  Chirano       110
    Kofi Mensah  Bekwai        100

    """
  with_example(() => {
    expect run_on_road(villages) == CommandResult { stdout: expected }
  })
}

test "Na is a village, Nil an officer and Na Nkabom a cooperative" with scenarios {
  villages: List<Text> = [
    "Wiawso,300,none",
    "Na,150,Na Nkabom",
    "Surano,110,Na Nkabom",
    "Bekwai,320,none",
  ]
  expected = """
    WORKLOAD GAP
    Old plan: 240 sacks
    New plan: 240 sacks

    EXPECTED SACKS
    Officer    Depot   Old plan  New plan
    Ama Owusu  Wiawso       560       560
    Nil        Bekwai       320       320

    CHANGED ASSIGNMENTS
    None

    NEW TERRITORIES
    Officer    Village  Sacks  Cooperative
    Ama Owusu  Wiawso     300
    Ama Owusu  Na         150  Na Nkabom
    Ama Owusu  Surano     110  Na Nkabom
    Nil        Bekwai     320

    """
  with_example(() => {
    expect run_on_road(villages, second_officer: "Nil") == CommandResult { stdout: expected }
  })
}

const mistyped: List<Text> = [
  "Wiawso,300,",
  "Boako,150,Kuapa Adom",
  "Surano,110,Kuapa Adon",
  "Bekwai,320,",
]

test "a misspelled cooperative is refused with a list, and only then" with scenarios {
  with_example(() => {
    expect run_on_road(mistyped, list: "cooperative\nKuapa Adom\n")
      == refusal(2, "villages.csv: there's no cooperative named Kuapa Adon, on line 4")
    expect run_on_road(mistyped).stdout.contains("\nKofi Mensah  Surano     110  Kuapa Adon\n")
  })
}

test "a list needs no placeholders, and its spelling isn't the report's" with scenarios {
  villages: List<Text> = [
    "Wiawso,300,N/A",
    "Boako,150,Kuapa Adom",
    "Surano,110,Kuapa Adom",
    "Bekwai,320,",
  ]
  expected = """
    WORKLOAD GAP
    Old plan: 240 sacks
    New plan: 240 sacks

    EXPECTED SACKS
    Officer      Depot   Old plan  New plan
    Ama Owusu    Wiawso       560       560
    Kofi Mensah  Bekwai       320       320

    CHANGED ASSIGNMENTS
    None

    NEW TERRITORIES
    Officer      Village  Sacks  Cooperative
    Ama Owusu    Wiawso     300
    Ama Owusu    Boako      150  Kuapa Adom
    Ama Owusu    Surano     110  Kuapa Adom
    Kofi Mensah  Bekwai     320

    """
  with_example(() => {
    expect run_on_road(villages, list: "members,Cooperative\n40,Nkabom\n\n85,KUAPA  ADOM\n")
      == CommandResult { stdout: expected }
  })
}

test "a list with only its heading allows no cooperatives" with scenarios {
  villages: List<Text> = [
    "Wiawso,300,-",
    "Boako,150,Kuapa Adom",
    "Surano,110,Kuapa Adom",
    "Bekwai,320,",
  ]
  with_example(() => {
    expect run_on_road(villages, list: "cooperative\n")
      == refusal(2, "villages.csv: there's no cooperative named Kuapa Adom, on line 3")
    expect run_on_road(["Wiawso,300,-", "Bekwai,320,"], list: "cooperative\n").exit_code == 0
  })
}

test "a placeholder in the list gets no report" with scenarios {
  villages = mistyped.map(row => row.replace("Adon", "Adom"))
  with_example(() => {
    expect run_on_road(villages, list: "cooperative\nKuapa Adom\nNA\n")
      == refusal(2, "list.csv: NA means no cooperative, on line 3")
  })
}

test "the list is checked before the other sheets" with scenarios {
  repeated = refusal(2, "list.csv: kuapa adom is listed twice, on line 3")
  with_example(() => {
    expect run_on_road(mistyped, list: "cooperative\nKuapa Adom\nkuapa adom\n") == repeated
    expect run_command("x r o --cooperatives list.csv") == repeated
    expect run_command("x r o --cooperatives y") == refusal(2, "y: no such file or folder")
  })
}

test "the first bad row is named, whether or not its mistake is an unlisted cooperative"
    with scenarios {
  with_example(() => {
    expect run_on_road(["A,1,Adon", "B,x,"], list: "cooperative\nAdom")
      == refusal(2, "villages.csv: there's no cooperative named Adon, on line 2")
    expect run_on_road(["A,x,", "B,1,Adon"], list: "cooperative\nAdom")
      == refusal(2, "villages.csv: sacks: must be a whole number, on line 2")
  })
}

test "an even district has no changes" with scenarios {
  with_example(() => {
    expect run_on_line("A,1,\nB,1,\nC,1,\nD,1,").stdout.contains("\nCHANGED ASSIGNMENTS\nNone\n")
  })
}

test "the largest total doesn't overflow" with scenarios {
  with_example(() => {
    output = run_on_line("A,0,\nB,9223372036854775806,\nC,1,\nD,0,").stdout
    expect output.contains("New plan: 9,223,372,036,854,775,805 sacks\n")
  })
}

test "a district with no valid plan gets no report" with scenarios {
  with_example(() => {
    expect run_on_line("A,1,Adom\nB,1,\nC,1,\nD,1,Adom")
      == refusal(1, "no plan keeps cooperatives whole and territories connected; look near A")
  })
}

test "bad input is reported with its file" with scenarios {
  with_example(() => {
    expect run_command("v x o") == refusal(2, "x: no such file or folder")
    write_file("o", "officer,depot")
    expect run_command("v r o") == refusal(2, "o: there are no officers")
    write_file("r", "from,to\nWiawso,Accra")
    expect run_command("v r o") == refusal(2, "r: there's no village named Accra, on line 2")
    expect run_on_line("A,1,\nA,1,") == refusal(2, "v: A is listed twice, on line 3")
  })
}

test "a bad answer from Python gets no report" with scenarios {
  OldPlanner.plan.answer_next(old_planner.OldPlans { grown: [], traded: [] })
  with_example(() => {
    expect run_command("v r o")
      == refusal(4, "the old Python module failed: it didn't give each village one officer")
  })
}

// Each argument is a sheet's rows. The current plan's file is current.csv.
fn write_sheets(villages: Str, roads: Str, current: Str, more_officers: Str = "") {
  write_file("v", "village,sacks,cooperative\n{villages}\n")
  write_file("r", "from,to\n{roads}\n")
  write_file("o", "officer,depot\nAma Owusu,Wiawso\nKofi Mensah,Bekwai\n{more_officers}")
  write_file("current.csv", "village,officer\n{current}\n")
}

// Ama could hand over Dwinase, or Asawinso and the two villages behind it.
fn write_uneven_season() {
  write_sheets(
    "Wiawso,700,\nAsawinso,120,\nBoako,100,Nkabom\nPunikrom,80,Nkabom\nDwinase,90,\n"
      + "Surano,110,\nBekwai,340,",
    "Wiawso,Asawinso\nAsawinso,Boako\nBoako,Punikrom\nAsawinso,Surano\nSurano,Bekwai\n"
      + "Wiawso,Dwinase\nDwinase,Bekwai",
    "Bekwai,Kofi Mensah\nSURANO,kofi mensah\nWiawso,Ama Owusu\nAsawinso,Ama Owusu\n"
      + "Boako,Ama Owusu\nPunikrom,Ama Owusu\nDwinase,Ama Owusu",
  )
}

const asawinso_report: Str = """
  WORKLOAD GAP
  Old plan: 640 sacks
  New plan: 40 sacks

  EXPECTED SACKS
  Officer      Depot   Old plan  New plan
  Ama Owusu    Wiawso      1090       790
  Kofi Mensah  Bekwai       450       750

  CHANGED ASSIGNMENTS
  Village   Sacks  Old officer  New officer
  Asawinso    120  Ama Owusu    Kofi Mensah
  Boako       100  Ama Owusu    Kofi Mensah
  Punikrom     80  Ama Owusu    Kofi Mensah

  NEW TERRITORIES
  Officer      Village   Sacks  Cooperative
  Ama Owusu    Wiawso      700
  Ama Owusu    Dwinase      90
  Kofi Mensah  Asawinso    120
  Kofi Mensah  Boako       100  Nkabom
  Kofi Mensah  Punikrom     80  Nkabom
  Kofi Mensah  Surano      110
  Kofi Mensah  Bekwai      340

  """

const dwinase_report: Str = """
  WORKLOAD GAP
  Old plan: 640 sacks
  New plan: 460 sacks

  EXPECTED SACKS
  Officer      Depot   Old plan  New plan
  Ama Owusu    Wiawso      1090      1000
  Kofi Mensah  Bekwai       450       540

  CHANGED ASSIGNMENTS
  Village  Sacks  Old officer  New officer
  Dwinase     90  Ama Owusu    Kofi Mensah

  NEW TERRITORIES
  Officer      Village   Sacks  Cooperative
  Ama Owusu    Wiawso      700
  Ama Owusu    Asawinso    120
  Ama Owusu    Boako       100  Nkabom
  Ama Owusu    Punikrom     80  Nkabom
  Kofi Mensah  Dwinase      90
  Kofi Mensah  Surano      110
  Kofi Mensah  Bekwai      340

  """

test "the current plan is the old plan, and the old module isn't asked" with scenarios {
  with_example(() => {
    write_uneven_season()
    limit = each("", " --max-changes 3", " --max-changes 99999999999999999999")
    expect run_command("v r o --current current.csv{limit}")
      == CommandResult { stdout: asawinso_report }
  })

  expect OldPlanner.plan.calls.is_empty()
}

// Yaw Boateng's depot is Juaboso, if he's an officer. `holder` has it and Bodi today.
fn write_juaboso_season(holder: Str, more_officers: Str = "") {
  write_sheets(
    "Wiawso,300,\nBoako,150,\nBekwai,420,\nDwinase,160,\nJuaboso,180,\nBodi,100,",
    "Bodi,Juaboso\nJuaboso,Dwinase\nDwinase,Wiawso\nWiawso,Boako\nBoako,Bekwai",
    "Wiawso,Ama Owusu\nBoako,Ama Owusu\nBekwai,Kofi Mensah\nDwinase,Ama Owusu\n"
      + "Juaboso,{holder}\nBodi,{holder}",
    more_officers,
  )
}

test "a current plan can't name an officer who has left" with scenarios {
  with_example(() => {
    write_juaboso_season("Yaw Boateng")
    expect run_command("v r o --current current.csv")
      == refusal(2, "current.csv: there's no officer named Yaw Boateng, on line 6")
  })
}

test "the current plan is opened after the other sheets are accepted" with scenarios {
  with_example(() => {
    expect run_command("v r o --current x") == refusal(2, "x: no such file or folder")
    expect run_command("v r o --current v") == refusal(2, "v: there's no column named officer")
    write_sheets("Wiawso,1,\nBekwai,1,\nBodi,1,", "", "")
    expect run_command("v r o --current x") == refusal(2, "r: no road leads to a depot from Bodi")
  })
}

test "a current plan is refused if the district has no valid plan" with scenarios {
  with_example(() => {
    write_sheets("Wiawso,1,Adom\nBekwai,1,Adom", "Wiawso,Bekwai", "Bekwai,Ama Owusu")
    expect run_command("v r o --current current.csv")
      == refusal(1, "no plan keeps cooperatives whole and territories connected; look near Wiawso")
  })
}

test "with a limit of 2, one village moves in place of three" with scenarios {
  with_example(() => {
    write_uneven_season()
    expect run_command("v r o --current current.csv --max-changes 2")
      == CommandResult { stdout: dwinase_report }
  })
}

// Ama has Boako, and Kofi the rest of its cooperative.
fn write_split_season() {
  write_sheets(
    "Wiawso,200,\nBoako,150,Kuapa Adom\nPunikrom,90,Kuapa Adom\nSurano,50,Kuapa Adom\n"
      + "Bekwai,320,",
    "Wiawso,Boako\nBoako,Punikrom\nPunikrom,Surano\nSurano,Bekwai",
    "Wiawso,Ama Owusu\nBoako,Ama Owusu\nPunikrom,Kofi Mensah\nSurano,Kofi Mensah\n"
      + "Bekwai,Kofi Mensah",
  )
}

test "a split cooperative is repaired by its one odd village" with scenarios {
  expected = """
    WORKLOAD GAP
    Old plan: 110 sacks (not valid: it splits the cooperative of Boako and Punikrom)
    New plan: 410 sacks

    EXPECTED SACKS
    Officer      Depot   Old plan  New plan
    Ama Owusu    Wiawso       350       200
    Kofi Mensah  Bekwai       460       610

    CHANGED ASSIGNMENTS
    Village  Sacks  Old officer  New officer
    Boako      150  Ama Owusu    Kofi Mensah

    NEW TERRITORIES
    Officer      Village   Sacks  Cooperative
    Ama Owusu    Wiawso      200
    Kofi Mensah  Boako       150  Kuapa Adom
    Kofi Mensah  Punikrom     90  Kuapa Adom
    Kofi Mensah  Surano       50  Kuapa Adom
    Kofi Mensah  Bekwai      320

    """
  with_example(() => {
    write_split_season()
    expect run_command("v r o --current current.csv --max-changes 1")
      == CommandResult { stdout: expected }
    expect run_command("v r o --current current.csv --max-changes 0")
      == refusal(5, "repairing the current plan changes 1 village, and the limit is 0")
  })
}

test "giving a new officer their depot counts toward the limit" with scenarios {
  expected = """
    WORKLOAD GAP
    Old plan: 890 sacks (not valid: Yaw Boateng loses their depot)
    New plan: 30 sacks

    EXPECTED SACKS
    Officer      Depot    Old plan  New plan
    Ama Owusu    Wiawso        890       450
    Kofi Mensah  Bekwai        420       420
    Yaw Boateng  Juaboso         0       440

    CHANGED ASSIGNMENTS
    Village  Sacks  Old officer  New officer
    Dwinase    160  Ama Owusu    Yaw Boateng
    Juaboso    180  Ama Owusu    Yaw Boateng
    Bodi       100  Ama Owusu    Yaw Boateng

    NEW TERRITORIES
    Officer      Village  Sacks  Cooperative
    Ama Owusu    Wiawso     300
    Ama Owusu    Boako      150
    Kofi Mensah  Bekwai     420
    Yaw Boateng  Dwinase    160
    Yaw Boateng  Juaboso    180
    Yaw Boateng  Bodi       100

    """
  with_example(() => {
    write_juaboso_season("Ama Owusu", more_officers: "Yaw Boateng,Juaboso")
    expect run_command("v r o --current current.csv --max-changes 3")
      == CommandResult { stdout: expected }
    expect run_command("v r o --current current.csv --max-changes 1")
      == refusal(5, "repairing the current plan changes 2 villages, and the limit is 1")
  })
}

test "a limit has to be a whole number, and needs a current plan" with scenarios {
  with_example(() => {
    write_uneven_season()
    for value in ["-1", "1.5", "two", "", "1e3", "-99999999999999999999"] {
      answer = run_command("v r o --current current.csv --max-changes={value}")
      expect answer.exit_code == 2 and answer.stdout == ""
      expect answer.stderr.contains("must be a whole number, 0 or more")
    }

    alone = run_command("v r o --max-changes 0")
    expect alone.exit_code == 2 and alone.stdout == ""
    expect alone.stderr.contains("--max-changes needs --current")
  })
}

test "new villages cost no changes, and the saved sheet starts the next season" with scenarios {
  first = """
    WORKLOAD GAP
    Old plan: 460 sacks (not valid: a village has no officer)
    New plan: 480 sacks

    EXPECTED SACKS
    Officer      Depot   Old plan  New plan
    Ama Owusu    Wiawso       660       720
    Kofi Mensah  Bekwai       200       240

    CHANGED ASSIGNMENTS
    Village  Sacks  Old officer  New officer
    Asafo       60  (none)       Ama Owusu
    Bodi        40  (none)       Kofi Mensah

    NEW TERRITORIES
    Officer      Village  Sacks  Cooperative
    Ama Owusu    Wiawso     400
    Ama Owusu    Boako      150
    Ama Owusu    Surano     110
    Ama Owusu    Asafo       60
    Kofi Mensah  Bekwai     200
    Kofi Mensah  Bodi        40

    """
  second = """
    WORKLOAD GAP
    Old plan: 480 sacks
    New plan: 40 sacks

    EXPECTED SACKS
    Officer      Depot   Old plan  New plan
    Ama Owusu    Wiawso       720       460
    Kofi Mensah  Bekwai       240       500

    CHANGED ASSIGNMENTS
    Village  Sacks  Old officer  New officer
    Boako      150  Ama Owusu    Kofi Mensah
    Surano     110  Ama Owusu    Kofi Mensah

    NEW TERRITORIES
    Officer      Village  Sacks  Cooperative
    Ama Owusu    Wiawso     400
    Ama Owusu    Asafo       60
    Kofi Mensah  Boako      150
    Kofi Mensah  Surano     110
    Kofi Mensah  Bekwai     200
    Kofi Mensah  Bodi        40

    """
  with_example(() => {
    write_sheets(
      "Wiawso,400,\nBoako,150,\nSurano,110,\nBekwai,200,\nAsafo,60,\nBodi,40,",
      "Asafo,Wiawso\nWiawso,Boako\nBoako,Surano\nSurano,Bekwai\nBekwai,Bodi",
      "Wiawso,Ama Owusu\nBoako,Ama Owusu\nSurano,Ama Owusu\nBekwai,Kofi Mensah\nBodi,",
    )
    expect run_command("v r o --current current.csv --max-changes 0 --save next.csv")
      == CommandResult { stdout: first }
    expect run_command("v r o --current next.csv") == CommandResult { stdout: second }
  })
}

test "the saved sheet has the district's order and spelling, and not the current plan's"
    with scenarios {
  expected = """
    village,officer
    Wiawso,Ama Owusu
    Asawinso,Kofi Mensah
    Boako,Kofi Mensah
    Punikrom,Kofi Mensah
    Dwinase,Ama Owusu
    Surano,Kofi Mensah
    Bekwai,Kofi Mensah

    """
  with_example(() => {
    write_uneven_season()
    expect run_command("v r o --current current.csv --save next.csv")
      == run_command("v r o --current current.csv")
    expect read_file("next.csv") == expected
  })
}

test "a save never overwrites, even the current plan" with scenarios {
  with_example(() => {
    write_uneven_season()
    write_file("empty", "")
    file = each("current.csv", "v", "empty")
    before = read_file(file)
    expect run_command("v r o --current current.csv --save {file}")
      == refusal(3, "{file}: it already exists")
    expect read_file(file) == before
  })
}

test "a save that fails leaves no sheet, and gives no report" with scenarios {
  with_example(() => {
    expect run_command("v r o --save x/next.csv")
      == refusal(3, "x/next.csv: no such file or folder")
    main_host().edit_disk(disk => { disk.free_bytes = 20 })
    expect run_command("v r o --save next.csv") == refusal(3, "next.csv: the disk is full")
    expect read_file("next.csv") is none
  })
}

test "a run that ends with no plan saves nothing" with scenarios {
  command = "v r o --current current.csv --max-changes 1 --save next.csv"
  with_example(() => {
    write_juaboso_season("Ama Owusu", more_officers: "Yaw Boateng,Juaboso")
    expect run_command(command).exit_code == 5
    write_juaboso_season("Yaw Boateng")
    expect run_command(command).exit_code == 2
    write_sheets("Wiawso,1,Adom\nBekwai,1,Adom", "Wiawso,Bekwai", "")
    expect run_command(command).exit_code == 1
    expect read_file("next.csv") is none
  })
}

test "a kill, a power cut or a failing disk leaves the whole sheet or none" with scenarios {
  with_example(() => {
    write_uneven_season()
    check_all_or_nothing("v r o --current current.csv --save next.csv")
  })
}

test "of two runs that save to one name at once, only one succeeds" with scenarios {
  command = "v r o --current current.csv --save next.csv"
  with_example(() => {
    write_uneven_season()
    check_concurrent(command, "{command} --max-changes 2")
  })
}

fn run_from_current(options: Str) -> CommandResult {
  run_command("v r o --current current.csv {options}")
}

test "a hold anywhere in a cluster keeps it, and another moves in its place" with scenarios {
  with_example(() => {
    write_uneven_season()
    expect run_from_current("--hold Asawinso") == CommandResult { stdout: dwinase_report }
    expect run_from_current("--hold ' punikrom '") == CommandResult { stdout: dwinase_report }
  })
}

test "holding a village that wouldn't move changes nothing" with scenarios {
  with_example(() => {
    write_uneven_season()
    expect run_from_current("--hold Dwinase") == CommandResult { stdout: asawinso_report }
    expect run_from_current("--hold Wiawso --save held.csv") == run_from_current("--save free.csv")
    expect read_file("held.csv") == read_file("free.csv")
  })
}

test "holds, with a limit or without, may leave no move" with scenarios {
  expected = """
    WORKLOAD GAP
    Old plan: 640 sacks
    New plan: 640 sacks

    EXPECTED SACKS
    Officer      Depot   Old plan  New plan
    Ama Owusu    Wiawso      1090      1090
    Kofi Mensah  Bekwai       450       450

    CHANGED ASSIGNMENTS
    None

    NEW TERRITORIES
    Officer      Village   Sacks  Cooperative
    Ama Owusu    Wiawso      700
    Ama Owusu    Asawinso    120
    Ama Owusu    Boako       100  Nkabom
    Ama Owusu    Punikrom     80  Nkabom
    Ama Owusu    Dwinase      90
    Kofi Mensah  Surano      110
    Kofi Mensah  Bekwai      340

    """
  with_example(() => {
    write_uneven_season()
    options = each("--hold Boako --hold Dwinase --hold BOAKO", "--hold Dwinase --max-changes 2")
    expect run_from_current(options) == CommandResult { stdout: expected }
  })
}

test "a hold needs a current plan" with scenarios {
  with_example(() => {
    alone = run_command("v r o --hold Boako")
    expect alone.exit_code == 2 and alone.stdout == ""
    expect alone.stderr.contains("--hold needs --current")
  })
}

test "held names are checked in the order given, once the current sheet is accepted"
    with scenarios {
  unknown = refusal(2, "--hold: there's no village named Asafo")
  unassigned = refusal(2, "--hold: Dwinase has no current officer")
  with_example(() => {
    write_uneven_season()
    expect run_from_current("--hold Boako --hold Asafo") == unknown

    sheet = read_file("current.csv") else panic("it was just written")
    write_file("current.csv", sheet.replace("Dwinase,Ama Owusu", each("Dwinase,", "")))
    expect run_from_current("--hold Dwinase") == unassigned
    expect run_from_current("--hold dwinase --hold Asafo") == unassigned
    expect run_from_current("--hold ' Asafo ' --hold Dwinase") == unknown

    write_file("current.csv", "village,officer\nBoako,Yaw")
    expect run_from_current("--hold Asafo")
      == refusal(2, "current.csv: there's no officer named Yaw, on line 2")
  })
}

test "a bad hold is named even if the district has no valid plan" with scenarios {
  with_example(() => {
    write_sheets("Wiawso,1,Adom\nBekwai,1,Adom", "Wiawso,Bekwai", "Bekwai,Ama Owusu")
    expect run_from_current("--hold Wiawso") == refusal(2, "--hold: Wiawso has no current officer")
    expect run_from_current("--hold Bekwai").exit_code == 1
  })
}

test "a hold isn't dropped to bring a repair within the limit" with scenarios {
  with_example(() => {
    write_split_season()
    expect run_from_current("--hold Boako --max-changes 1")
      == refusal(5, "repairing the current plan changes 2 villages, and the limit is 1")

    answer = run_from_current("--hold Boako --max-changes 2 --save next.csv")
    expect answer.exit_code == 0 and answer.stderr == ""
    expect read_file("next.csv")
      == "village,officer\nWiawso,Ama Owusu\nBoako,Ama Owusu\nPunikrom,Ama Owusu\n"
        + "Surano,Ama Owusu\nBekwai,Kofi Mensah\n"
  })
}

test "the order of the holds changes nothing, even if only one can be kept" with scenarios {
  with_example(() => {
    // Ama's Bodi and Kofi's Asafo both lie beyond Yaw's Boako.
    write_sheets(
      "Wiawso,1,\nBekwai,1,\nJuaboso,1,\nBoako,1,\nBodi,1,\nAsafo,1,",
      "Boako,Wiawso\nBoako,Bekwai\nBoako,Juaboso\nBoako,Bodi\nBoako,Asafo",
      "Boako,Yaw Boateng\nBodi,Ama Owusu\nAsafo,Kofi Mensah",
      more_officers: "Yaw Boateng,Juaboso",
    )
    answer = run_from_current("--hold Asafo --hold Bodi")
    expect answer.stdout.contains("\nAma Owusu    Bodi ")
    expect answer.stderr
      == "cocoa-districts: --hold: Asafo can't stay with Kofi Mensah, and goes to Ama Owusu\n"
    expect answer == run_from_current("--hold Bodi --hold Asafo --hold asafo")
  })
}

const juaboso_warnings: Str = """
  cocoa-districts: --hold: Juaboso can't stay with Ama Owusu, and goes to Yaw Boateng
  cocoa-districts: --hold: Bodi can't stay with Ama Owusu, and goes to Yaw Boateng

  """

test "holds that no valid plan keeps are named, and there's still a report" with scenarios {
  lost = """
    HOLDS NOT KEPT
    Village  Sacks  Old officer  New officer
    Juaboso    180  Ama Owusu    Yaw Boateng
    Bodi       100  Ama Owusu    Yaw Boateng

    """
  with_example(() => {
    write_juaboso_season("Ama Owusu", more_officers: "Yaw Boateng,Juaboso")
    possible = run_from_current("--hold Dwinase --save kept.csv")
    expect possible.stdout.contains("\nAma Owusu    Dwinase ") and possible.stderr == ""
    expect run_from_current("--hold Bodi --hold Dwinase --hold Juaboso --hold bodi --save lost.csv")
      == CommandResult {
        stdout: possible.stdout.replace("EXPECTED SACKS", lost + "\nEXPECTED SACKS"),
        stderr: juaboso_warnings,
      }

    expect read_file("lost.csv") == read_file("kept.csv")
  })
}

test "a washed-out road costs a cooperative, and not the neighbour's junction" with scenarios {
  expected = """
    WORKLOAD GAP
    Old plan: 60 sacks (not valid: Punikrom is cut off from its depot)
    New plan: 540 sacks

    EXPECTED SACKS
    Officer      Depot   Old plan  New plan
    Ama Owusu    Wiawso       540       300
    Kofi Mensah  Bekwai       600       840

    CHANGED ASSIGNMENTS
    Village   Sacks  Old officer  New officer
    Boako       150  Ama Owusu    Kofi Mensah
    Punikrom     90  Ama Owusu    Kofi Mensah

    NEW TERRITORIES
    Officer      Village   Sacks  Cooperative
    Ama Owusu    Wiawso      300
    Kofi Mensah  Boako       150  Nkabom
    Kofi Mensah  Punikrom     90  Nkabom
    Kofi Mensah  Surano      110
    Kofi Mensah  Dwinase      60
    Kofi Mensah  Bodi         50
    Kofi Mensah  Asafo        40
    Kofi Mensah  Bekwai      340

    """
  with_example(() => {
    write_sheets(
      "Wiawso,300,\nBoako,150,Nkabom\nPunikrom,90,Nkabom\nSurano,110,\nDwinase,60,\n"
        + "Bodi,50,\nAsafo,40,\nBekwai,340,",
      "Wiawso,Boako\nBoako,Surano\nPunikrom,Surano\nSurano,Bekwai\nSurano,Dwinase\n"
        + "Dwinase,Bodi\nBodi,Asafo",
      "Wiawso,Ama Owusu\nBoako,Ama Owusu\nPunikrom,Ama Owusu\nSurano,Kofi Mensah\n"
        + "Dwinase,Kofi Mensah\nBodi,Kofi Mensah\nAsafo,Kofi Mensah\nBekwai,Kofi Mensah",
    )
    expect run_from_current("--max-changes 2") == CommandResult { stdout: expected }
  })
}

fn list_kofi_first() {
  write_file("o", "officer,depot\nKofi Mensah,Bekwai\nAma Owusu,Wiawso\n")
}

test "a split cooperative goes where that hands over fewer, unless a hold is in the way"
    with scenarios {
  free = """
    WORKLOAD GAP
    Old plan: 170 sacks (not valid: it splits the cooperative of Boako and Punikrom)
    New plan: 330 sacks

    EXPECTED SACKS
    Officer      Depot   Old plan  New plan
    Kofi Mensah  Bekwai       380       300
    Ama Owusu    Wiawso       550       630

    CHANGED ASSIGNMENTS
    Village   Sacks  Old officer  New officer
    Punikrom     80  Kofi Mensah  Ama Owusu

    NEW TERRITORIES
    Officer      Village   Sacks  Cooperative
    Kofi Mensah  Bekwai      300
    Ama Owusu    Wiawso      300
    Ama Owusu    Boako       100  Adom
    Ama Owusu    Punikrom     80  Adom
    Ama Owusu    Dwinase      60
    Ama Owusu    Bodi         50
    Ama Owusu    Asafo        40

    """
  held = """
    WORKLOAD GAP
    Old plan: 170 sacks (not valid: it splits the cooperative of Boako and Punikrom)
    New plan: 330 sacks

    EXPECTED SACKS
    Officer      Depot   Old plan  New plan
    Kofi Mensah  Bekwai       380       630
    Ama Owusu    Wiawso       550       300

    CHANGED ASSIGNMENTS
    Village  Sacks  Old officer  New officer
    Boako      100  Ama Owusu    Kofi Mensah
    Dwinase     60  Ama Owusu    Kofi Mensah
    Bodi        50  Ama Owusu    Kofi Mensah
    Asafo       40  Ama Owusu    Kofi Mensah

    NEW TERRITORIES
    Officer      Village   Sacks  Cooperative
    Kofi Mensah  Boako       100  Adom
    Kofi Mensah  Punikrom     80  Adom
    Kofi Mensah  Dwinase      60
    Kofi Mensah  Bodi         50
    Kofi Mensah  Asafo        40
    Kofi Mensah  Bekwai      300
    Ama Owusu    Wiawso      300

    """
  with_example(() => {
    write_sheets(
      "Wiawso,300,\nBoako,100,Adom\nPunikrom,80,Adom\nDwinase,60,\nBodi,50,\nAsafo,40,\n"
        + "Bekwai,300,",
      "Wiawso,Boako\nBoako,Punikrom\nPunikrom,Bekwai\nBoako,Dwinase\nDwinase,Bodi\n" + "Bodi,Asafo",
      "Wiawso,Ama Owusu\nBoako,Ama Owusu\nPunikrom,Kofi Mensah\nDwinase,Ama Owusu\n"
        + "Bodi,Ama Owusu\nAsafo,Ama Owusu\nBekwai,Kofi Mensah",
    )
    list_kofi_first()
    expect run_from_current("") == CommandResult { stdout: free }
    expect run_from_current("--hold Punikrom") == CommandResult { stdout: held }
  })
}

test "one wrong row is put right, and the villages behind it stay" with scenarios {
  expected = """
    WORKLOAD GAP
    Old plan: 210 sacks (not valid: Boako is cut off from its depot)
    New plan: 410 sacks

    EXPECTED SACKS
    Officer      Depot   Old plan  New plan
    Ama Owusu    Wiawso       700       800
    Kofi Mensah  Bekwai       490       390

    CHANGED ASSIGNMENTS
    Village   Sacks  Old officer  New officer
    Asawinso    100  Kofi Mensah  Ama Owusu

    NEW TERRITORIES
    Officer      Village   Sacks  Cooperative
    Ama Owusu    Wiawso      400
    Ama Owusu    Asawinso    100
    Ama Owusu    Boako       150  Nkabom
    Ama Owusu    Punikrom     90  Nkabom
    Ama Owusu    Dwinase      60
    Kofi Mensah  Surano      110
    Kofi Mensah  Bekwai      280

    """
  with_example(() => {
    write_sheets(
      "Wiawso,400,\nAsawinso,100,\nBoako,150,Nkabom\nPunikrom,90,Nkabom\nDwinase,60,\n"
        + "Surano,110,\nBekwai,280,",
      "Wiawso,Asawinso\nAsawinso,Boako\nBoako,Punikrom\nPunikrom,Dwinase\nAsawinso,Surano\n"
        + "Surano,Bekwai",
      "Wiawso,Ama Owusu\nAsawinso,Kofi Mensah\nBoako,Ama Owusu\nPunikrom,Ama Owusu\n"
        + "Dwinase,Ama Owusu\nSurano,Kofi Mensah\nBekwai,Kofi Mensah",
    )
    expect run_from_current("--max-changes 1") == CommandResult { stdout: expected }
  })
}

test "of two whole handovers that tie, the first in the villages sheet is made" with scenarios {
  expected = """
    WORKLOAD GAP
    Old plan: 210 sacks (not valid: Dwinase is cut off from its depot)
    New plan: 10 sacks

    EXPECTED SACKS
    Officer      Depot   Old plan  New plan
    Ama Owusu    Wiawso       450       560
    Kofi Mensah  Bekwai       660       550

    CHANGED ASSIGNMENTS
    Village  Sacks  Old officer  New officer
    Surano     110  Kofi Mensah  Ama Owusu

    NEW TERRITORIES
    Officer      Village  Sacks  Cooperative
    Ama Owusu    Wiawso     300
    Ama Owusu    Surano     110
    Ama Owusu    Dwinase     60
    Ama Owusu    Bodi        50
    Ama Owusu    Asafo       40
    Kofi Mensah  Boako      150
    Kofi Mensah  Bekwai     400

    """
  with_example(() => {
    write_sheets(
      "Wiawso,300,\nSurano,110,\nBoako,150,\nDwinase,60,\nBodi,50,\nAsafo,40,\nBekwai,400,",
      "Wiawso,Boako\nWiawso,Surano\nBoako,Bekwai\nSurano,Bekwai\nBoako,Dwinase\n"
        + "Surano,Dwinase\nDwinase,Bodi\nBodi,Asafo",
      "Wiawso,Ama Owusu\nSurano,Kofi Mensah\nBoako,Kofi Mensah\nDwinase,Ama Owusu\n"
        + "Bodi,Ama Owusu\nAsafo,Ama Owusu\nBekwai,Kofi Mensah",
    )
    expect run_from_current("--max-changes 1") == CommandResult { stdout: expected }
  })
}

test "the report names each lost hold once, in the villages sheet's order" with scenarios {
  expected = """
    WORKLOAD GAP
    Old plan: 890 sacks (not valid: Yaw Boateng loses their depot)
    New plan: 30 sacks

    HOLDS NOT KEPT
    Village  Sacks  Old officer  New officer
    Juaboso    180  Ama Owusu    Yaw Boateng
    Bodi       100  Ama Owusu    Yaw Boateng

    EXPECTED SACKS
    Officer      Depot    Old plan  New plan
    Ama Owusu    Wiawso        890       450
    Kofi Mensah  Bekwai        420       420
    Yaw Boateng  Juaboso         0       440

    CHANGED ASSIGNMENTS
    Village  Sacks  Old officer  New officer
    Dwinase    160  Ama Owusu    Yaw Boateng
    Juaboso    180  Ama Owusu    Yaw Boateng
    Bodi       100  Ama Owusu    Yaw Boateng

    NEW TERRITORIES
    Officer      Village  Sacks  Cooperative
    Ama Owusu    Wiawso     300
    Ama Owusu    Boako      150
    Kofi Mensah  Bekwai     420
    Yaw Boateng  Dwinase    160
    Yaw Boateng  Juaboso    180
    Yaw Boateng  Bodi       100

    """
  with_example(() => {
    write_juaboso_season("Ama Owusu", more_officers: "Yaw Boateng,Juaboso")
    expect run_from_current("--hold bodi --hold Boako --hold Juaboso --hold Bodi")
      == CommandResult { stdout: expected, stderr: juaboso_warnings }
  })
}

test "a limit that the finished plan meets isn't refused, though the repair passes it"
    with scenarios {
  expected = """
    WORKLOAD GAP
    Old plan: 190 sacks (not valid: it splits the cooperative of Boako and Punikrom)
    New plan: 30 sacks

    EXPECTED SACKS
    Officer      Depot   Old plan  New plan
    Kofi Mensah  Bekwai       640       530
    Ama Owusu    Wiawso       450       560

    CHANGED ASSIGNMENTS
    Village   Sacks  Old officer  New officer
    Punikrom     80  Kofi Mensah  Ama Owusu
    Juaboso      30  Kofi Mensah  Ama Owusu

    NEW TERRITORIES
    Officer      Village   Sacks  Cooperative
    Kofi Mensah  Surano      110
    Kofi Mensah  Bekwai      420
    Ama Owusu    Wiawso      200
    Ama Owusu    Boako       100  Adom
    Ama Owusu    Punikrom     80  Adom
    Ama Owusu    Dwinase      60
    Ama Owusu    Bodi         50
    Ama Owusu    Asafo        40
    Ama Owusu    Juaboso      30

    """
  with_example(() => {
    write_sheets(
      "Wiawso,200,\nBoako,100,Adom\nPunikrom,80,Adom\nDwinase,60,\nBodi,50,\nAsafo,40,\n"
        + "Juaboso,30,\nSurano,110,\nBekwai,420,",
      "Wiawso,Boako\nBoako,Punikrom\nPunikrom,Surano\nSurano,Bekwai\nBoako,Dwinase\n"
        + "Dwinase,Bodi\nBodi,Asafo\nPunikrom,Juaboso",
      "Wiawso,Ama Owusu\nBoako,Ama Owusu\nPunikrom,Kofi Mensah\nDwinase,Ama Owusu\n"
        + "Bodi,Ama Owusu\nAsafo,Ama Owusu\nJuaboso,Kofi Mensah\nSurano,Kofi Mensah\n"
        + "Bekwai,Kofi Mensah",
    )
    list_kofi_first()
    expect run_from_current(each("", "--max-changes 2")) == CommandResult { stdout: expected }
    expect run_from_current("--max-changes 1")
      == refusal(5, "repairing the current plan changes 4 villages, and the limit is 1")
  })
}
