// Runs the command with --cooperatives.
import server/scenarios { CommandResult, run_command, write_file }
import ../main { along_road, refusal, run_on_sheets, with_sheets, write_sheets }

fn run_with_list(list: Str) -> CommandResult {
  write_file("list.csv", list)
  run_on_sheets("--cooperatives list.csv")
}

const mistyped: List<Text> = [
  "Wiawso,300,",
  "Boako,150,Kuapa Adom",
  "Surano,110,Kuapa Adon",
  "Bekwai,320,",
]

test "a misspelled cooperative is refused with a list, and only then" with scenarios {
  with_sheets(along_road(mistyped), () => {
    expect run_with_list("cooperative\nKuapa Adom\n")
      == refusal(2, "villages.csv: there's no cooperative named Kuapa Adon, on line 4")
    expect run_on_sheets().stdout.contains("\nKofi Mensah  Surano     110  Kuapa Adon\n")
  })
}

test "a list needs no placeholders, and its spelling isn't the report's" with scenarios {
  villages: List<Text> = [
    "Wiawso,300,N/A",
    "Boako,150,Kuapa Adom",
    "Surano,110,Kuapa Adom",
    "Bekwai,320,",
  ]
  expected = """
    WORKLOAD GAP
    Old plan: 240 sacks
    New plan: 240 sacks

    EXPECTED SACKS
    Officer      Depot   Old plan  New plan
    Ama Owusu    Wiawso       560       560
    Kofi Mensah  Bekwai       320       320

    CHANGED ASSIGNMENTS
    None

    NEW TERRITORIES
    Officer      Village  Sacks  Cooperative
    Ama Owusu    Wiawso     300
    Ama Owusu    Boako      150  Kuapa Adom
    Ama Owusu    Surano     110  Kuapa Adom
    Kofi Mensah  Bekwai     320

    """
  with_sheets(along_road(villages), () => {
    expect run_with_list("members,Cooperative\n40,Nkabom\n\n85,KUAPA  ADOM\n")
      == CommandResult { stdout: expected }
  })
}

test "a list with only its heading allows no cooperatives" with scenarios {
  villages: List<Text> = [
    "Wiawso,300,-",
    "Boako,150,Kuapa Adom",
    "Surano,110,Kuapa Adom",
    "Bekwai,320,",
  ]
  with_sheets(along_road(villages), () => {
    expect run_with_list("cooperative\n")
      == refusal(2, "villages.csv: there's no cooperative named Kuapa Adom, on line 3")
    write_sheets(along_road(["Wiawso,300,-", "Bekwai,320,"]))
    expect run_with_list("cooperative\n").exit_code == 0
  })
}

test "a placeholder in the list gets no report" with scenarios {
  villages = mistyped.map(row => row.replace("Adon", "Adom"))
  with_sheets(along_road(villages), () => {
    expect run_with_list("cooperative\nKuapa Adom\nNA\n")
      == refusal(2, "list.csv: NA means no cooperative, on line 3")
  })
}

test "the list is checked before the other sheets" with scenarios {
  repeated = refusal(2, "list.csv: kuapa adom is listed twice, on line 3")
  with_sheets(along_road(mistyped), () => {
    expect run_with_list("cooperative\nKuapa Adom\nkuapa adom\n") == repeated
    expect run_command("x roads.csv officers.csv --cooperatives list.csv") == repeated
    expect run_command("x roads.csv officers.csv --cooperatives y")
      == refusal(2, "y: no such file or folder")
  })
}

test "the first bad row is named, whether or not its mistake is an unlisted cooperative"
    with scenarios {
  with_sheets(along_road(["A,1,Adon", "B,x,"]), () => {
    expect run_with_list("cooperative\nAdom")
      == refusal(2, "villages.csv: there's no cooperative named Adon, on line 2")
    write_sheets(along_road(["A,x,", "B,1,Adon"]))
    expect run_with_list("cooperative\nAdom")
      == refusal(2, "villages.csv: sacks: must be a whole number, on line 2")
  })
}
