// Runs the command with --max-changes.
import server/scenarios { CommandResult }
import ../main { Sheets, refusal, run_from_current, run_on_sheets, with_sheets }
import ./seasons { dwinase_report, juaboso_report, kofi_and_ama, uneven_season, yaw_has_joined }

test "a limit has to be a whole number, and needs a current plan" with scenarios {
  with_sheets(uneven_season(), () => {
    for value in ["-1", "1.5", "two", "", "1e3", "-99999999999999999999"] {
      answer = run_from_current("--max-changes={value}")
      expect answer.exit_code == 2 and answer.stdout == ""
      expect answer.stderr.contains("must be a whole number, 0 or more")
    }

    alone = run_on_sheets("--max-changes 0")
    expect alone.exit_code == 2 and alone.stdout == ""
    expect alone.stderr.contains("--max-changes needs --current")
  })
}

test "with a limit of 2, one village moves in place of three" with scenarios {
  with_sheets(uneven_season(), () => {
    expect run_from_current("--max-changes 2") == CommandResult { stdout: dwinase_report }
  })
}

test "giving a new officer their depot counts toward the limit" with scenarios {
  with_sheets(yaw_has_joined(), () => {
    expect run_from_current("--max-changes 3") == CommandResult { stdout: juaboso_report }
    expect run_from_current("--max-changes 1")
      == refusal(5, "repairing the current plan changes 2 villages, and the limit is 1")
  })
}

test "new villages cost no changes, and the saved sheet starts the next season" with scenarios {
  first = """
    WORKLOAD GAP
    Old plan: 460 sacks (not valid: a village has no officer)
    New plan: 480 sacks

    EXPECTED SACKS
    Officer      Depot   Old plan  New plan
    Ama Owusu    Wiawso       660       720
    Kofi Mensah  Bekwai       200       240

    CHANGED ASSIGNMENTS
    Village  Sacks  Old officer  New officer
    Asafo       60  (none)       Ama Owusu
    Bodi        40  (none)       Kofi Mensah

    NEW TERRITORIES
    Officer      Village  Sacks  Cooperative
    Ama Owusu    Wiawso     400
    Ama Owusu    Boako      150
    Ama Owusu    Surano     110
    Ama Owusu    Asafo       60
    Kofi Mensah  Bekwai     200
    Kofi Mensah  Bodi        40

    """
  second = """
    WORKLOAD GAP
    Old plan: 480 sacks
    New plan: 40 sacks

    EXPECTED SACKS
    Officer      Depot   Old plan  New plan
    Ama Owusu    Wiawso       720       460
    Kofi Mensah  Bekwai       240       500

    CHANGED ASSIGNMENTS
    Village  Sacks  Old officer  New officer
    Boako      150  Ama Owusu    Kofi Mensah
    Surano     110  Ama Owusu    Kofi Mensah

    NEW TERRITORIES
    Officer      Village  Sacks  Cooperative
    Ama Owusu    Wiawso     400
    Ama Owusu    Asafo       60
    Kofi Mensah  Boako      150
    Kofi Mensah  Surano     110
    Kofi Mensah  Bekwai     200
    Kofi Mensah  Bodi        40

    """
  sheets = Sheets {
    villages: "Wiawso,400,\nBoako,150,\nSurano,110,\nBekwai,200,\nAsafo,60,\nBodi,40,",
    roads: "Asafo,Wiawso\nWiawso,Boako\nBoako,Surano\nSurano,Bekwai\nBekwai,Bodi",
    current: "Wiawso,Ama Owusu\nBoako,Ama Owusu\nSurano,Ama Owusu\nBekwai,Kofi Mensah\nBodi,",
  }

  with_sheets(sheets, () => {
    expect run_from_current("--max-changes 0 --save next.csv") == CommandResult { stdout: first }
    expect run_on_sheets("--current next.csv") == CommandResult { stdout: second }
  })
}

test "a limit that the finished plan meets isn't refused, though the repair passes it"
    with scenarios {
  expected = """
    WORKLOAD GAP
    Old plan: 190 sacks (not valid: it splits the cooperative of Boako and Punikrom)
    New plan: 30 sacks

    EXPECTED SACKS
    Officer      Depot   Old plan  New plan
    Kofi Mensah  Bekwai       640       530
    Ama Owusu    Wiawso       450       560

    CHANGED ASSIGNMENTS
    Village   Sacks  Old officer  New officer
    Punikrom     80  Kofi Mensah  Ama Owusu
    Juaboso      30  Kofi Mensah  Ama Owusu

    NEW TERRITORIES
    Officer      Village   Sacks  Cooperative
    Kofi Mensah  Surano      110
    Kofi Mensah  Bekwai      420
    Ama Owusu    Wiawso      200
    Ama Owusu    Boako       100  Adom
    Ama Owusu    Punikrom     80  Adom
    Ama Owusu    Dwinase      60
    Ama Owusu    Bodi         50
    Ama Owusu    Asafo        40
    Ama Owusu    Juaboso      30

    """
  sheets = Sheets {
    villages: "Wiawso,200,\nBoako,100,Adom\nPunikrom,80,Adom\nDwinase,60,\nBodi,50,\nAsafo,40,\n"
      + "Juaboso,30,\nSurano,110,\nBekwai,420,",
    roads: "Wiawso,Boako\nBoako,Punikrom\nPunikrom,Surano\nSurano,Bekwai\nBoako,Dwinase\n"
      + "Dwinase,Bodi\nBodi,Asafo\nPunikrom,Juaboso",
    officers: kofi_and_ama,
    current: "Wiawso,Ama Owusu\nBoako,Ama Owusu\nPunikrom,Kofi Mensah\nDwinase,Ama Owusu\n"
      + "Bodi,Ama Owusu\nAsafo,Ama Owusu\nJuaboso,Kofi Mensah\nSurano,Kofi Mensah\n"
      + "Bekwai,Kofi Mensah",
  }

  with_sheets(sheets, () => {
    expect run_from_current(each("", "--max-changes 2")) == CommandResult { stdout: expected }
    expect run_from_current("--max-changes 1")
      == refusal(5, "repairing the current plan changes 4 villages, and the limit is 1")
  })
}
