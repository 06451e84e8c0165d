// Runs the command with --hold.
import server/scenarios { CommandResult, read_file, write_file }
import ../main { Sheets, refusal, run_from_current, run_on_sheets, with_sheets }
import ./seasons {
  ama_kofi_and_yaw, asawinso_report, depots_together, dwinase_report, juaboso_report, split_season,
  uneven_season, yaw_has_joined,
}

test "a hold needs a current plan" with scenarios {
  with_sheets(uneven_season(), () => {
    alone = run_on_sheets("--hold Boako")
    expect alone.exit_code == 2 and alone.stdout == ""
    expect alone.stderr.contains("--hold needs --current")
  })
}

test "held names are checked in the order given, once the current sheet is accepted"
    with scenarios {
  unknown = refusal(2, "--hold: there's no village named Asafo")
  unassigned = refusal(2, "--hold: Dwinase has no current officer")
  with_sheets(uneven_season(), () => {
    expect run_from_current("--hold Boako --hold Asafo") == unknown

    sheet = read_file("current.csv") else panic("it was just written")
    write_file("current.csv", sheet.replace("Dwinase,Ama Owusu", each("Dwinase,", "")))
    expect run_from_current("--hold Dwinase") == unassigned
    expect run_from_current("--hold dwinase --hold Asafo") == unassigned
    expect run_from_current("--hold ' Asafo ' --hold Dwinase") == unknown

    write_file("current.csv", "village,officer\nBoako,Yaw")
    expect run_from_current("--hold Asafo")
      == refusal(2, "current.csv: there's no officer named Yaw, on line 2")
  })
}

test "a bad hold is named even if the district has no valid plan" with scenarios {
  with_sheets(depots_together(), () => {
    expect run_from_current("--hold Wiawso") == refusal(2, "--hold: Wiawso has no current officer")
    expect run_from_current("--hold Bekwai").exit_code == 1
  })
}

test "a hold anywhere in a cluster keeps it, and another moves in its place" with scenarios {
  with_sheets(uneven_season(), () => {
    expect run_from_current("--hold Asawinso") == CommandResult { stdout: dwinase_report }
    expect run_from_current("--hold ' punikrom '") == CommandResult { stdout: dwinase_report }
  })
}

test "holding a village that wouldn't move changes nothing" with scenarios {
  with_sheets(uneven_season(), () => {
    expect run_from_current("--hold Dwinase") == CommandResult { stdout: asawinso_report }
    expect run_from_current("--hold Wiawso --save held.csv") == run_from_current("--save free.csv")
    expect read_file("held.csv") == read_file("free.csv")
  })
}

test "holds, with a limit or without, may leave no move" with scenarios {
  expected = """
    WORKLOAD GAP
    Old plan: 640 sacks
    New plan: 640 sacks

    EXPECTED SACKS
    Officer      Depot   Old plan  New plan
    Ama Owusu    Wiawso      1090      1090
    Kofi Mensah  Bekwai       450       450

    CHANGED ASSIGNMENTS
    None

    NEW TERRITORIES
    Officer      Village   Sacks  Cooperative
    Ama Owusu    Wiawso      700
    Ama Owusu    Asawinso    120
    Ama Owusu    Boako       100  Nkabom
    Ama Owusu    Punikrom     80  Nkabom
    Ama Owusu    Dwinase      90
    Kofi Mensah  Surano      110
    Kofi Mensah  Bekwai      340

    """
  with_sheets(uneven_season(), () => {
    options = each("--hold Boako --hold Dwinase --hold BOAKO", "--hold Dwinase --max-changes 2")
    expect run_from_current(options) == CommandResult { stdout: expected }
  })
}

test "a held village that's cut off gets the villages on the road to it" with scenarios {
  expected = """
    WORKLOAD GAP
    Old plan: 230 sacks (not valid: Bodi is cut off from its depot)
    New plan: 290 sacks

    EXPECTED SACKS
    Officer      Depot   Old plan  New plan
    Ama Owusu    Wiawso       350       610
    Kofi Mensah  Bekwai       580       320

    CHANGED ASSIGNMENTS
    Village  Sacks  Old officer  New officer
    Boako      150  Kofi Mensah  Ama Owusu
    Surano     110  Kofi Mensah  Ama Owusu

    NEW TERRITORIES
    Officer      Village  Sacks  Cooperative
    Ama Owusu    Wiawso     300
    Ama Owusu    Boako      150
    Ama Owusu    Surano     110
    Ama Owusu    Bodi        50
    Kofi Mensah  Bekwai     320

    """
  sheets = Sheets {
    villages: "Wiawso,300,\nBoako,150,\nSurano,110,\nBodi,50,\nBekwai,320,",
    roads: "Wiawso,Boako\nBoako,Surano\nSurano,Bekwai\nSurano,Bodi",
    current: "Wiawso,Ama Owusu\nBoako,Kofi Mensah\nSurano,Kofi Mensah\nBodi,Ama Owusu\n"
      + "Bekwai,Kofi Mensah",
  }

  with_sheets(sheets, () => {
    expect run_from_current("--hold Bodi") == CommandResult { stdout: expected }
  })
}

test "a hold isn't dropped to bring a repair within the limit" with scenarios {
  with_sheets(split_season(), () => {
    expect run_from_current("--hold Boako --max-changes 1")
      == refusal(5, "repairing the current plan changes 2 villages, and the limit is 1")

    answer = run_from_current("--hold Boako --max-changes 2 --save next.csv")
    expect answer.exit_code == 0 and answer.stderr == ""
    expect read_file("next.csv")
      == "village,officer\nWiawso,Ama Owusu\nBoako,Ama Owusu\nPunikrom,Ama Owusu\n"
        + "Surano,Ama Owusu\nBekwai,Kofi Mensah\n"
  })
}

test "the order of the holds changes nothing, even if only one can be kept" with scenarios {
  // Ama's Bodi and Kofi's Asafo both lie beyond Yaw's Boako.
  sheets = Sheets {
    villages: "Wiawso,1,\nBekwai,1,\nJuaboso,1,\nBoako,1,\nBodi,1,\nAsafo,1,",
    roads: "Boako,Wiawso\nBoako,Bekwai\nBoako,Juaboso\nBoako,Bodi\nBoako,Asafo",
    officers: ama_kofi_and_yaw,
    current: "Boako,Yaw Boateng\nBodi,Ama Owusu\nAsafo,Kofi Mensah",
  }

  with_sheets(sheets, () => {
    answer = run_from_current("--hold Asafo --hold Bodi")
    expect answer.stdout.contains("\nAma Owusu    Bodi ")
    expect answer.stderr
      == "cocoa-districts: --hold: Asafo can't stay with Kofi Mensah, and goes to Ama Owusu\n"
    expect answer == run_from_current("--hold Bodi --hold Asafo --hold asafo")
  })
}

// The answer that has this report's plan, but says that the holds on Juaboso and Bodi were lost.
fn with_lost_holds(text: Str) -> CommandResult {
  section = """
    HOLDS NOT KEPT
    Village  Sacks  Old officer  New officer
    Juaboso    180  Ama Owusu    Yaw Boateng
    Bodi       100  Ama Owusu    Yaw Boateng

    """
  warnings = """
    cocoa-districts: --hold: Juaboso can't stay with Ama Owusu, and goes to Yaw Boateng
    cocoa-districts: --hold: Bodi can't stay with Ama Owusu, and goes to Yaw Boateng

    """
  CommandResult {
    stdout: text.replace("EXPECTED SACKS", section + "\nEXPECTED SACKS"),
    stderr: warnings,
  }
}

test "holds that no valid plan keeps are named, and there's still a report" with scenarios {
  with_sheets(yaw_has_joined(), () => {
    possible = run_from_current("--hold Dwinase --save kept.csv")
    expect possible.stdout.contains("\nAma Owusu    Dwinase ") and possible.stderr == ""
    expect run_from_current("--hold Bodi --hold Dwinase --hold Juaboso --hold bodi --save lost.csv")
      == with_lost_holds(possible.stdout)
    expect read_file("lost.csv") == read_file("kept.csv")
  })
}

test "the report names each lost hold once, in the villages sheet's order" with scenarios {
  with_sheets(yaw_has_joined(), () => {
    expect run_from_current("--hold bodi --hold Boako --hold Juaboso --hold Bodi")
      == with_lost_holds(juaboso_report)
  })
}
