// Runs the command with --current. The tests of repairs set a limit to show how small they are.
import server/scenarios { CommandResult }
import ../main { Sheets, refusal, run_from_current, run_on_sheets, with_sheets, write_sheets }
import ../old_planner { OldPlanner }
import ./seasons {
  asawinso_report, depots_together, kofi_and_ama, split_season, uneven_season, yaw_has_left,
}

test "the current plan is the old plan, and the old module isn't asked" with scenarios {
  with_sheets(uneven_season(), () => {
    limit = each("", "--max-changes 3", "--max-changes 99999999999999999999")
    expect run_from_current(limit) == CommandResult { stdout: asawinso_report }
  })

  expect OldPlanner.plan.calls.is_empty()
}

test "a current plan can't name an officer who has left" with scenarios {
  with_sheets(yaw_has_left(), () => {
    expect run_from_current()
      == refusal(2, "current.csv: there's no officer named Yaw Boateng, on line 6")
  })
}

test "the current plan is opened after the other sheets are accepted" with scenarios {
  with_sheets(uneven_season(), () => {
    expect run_on_sheets("--current x") == refusal(2, "x: no such file or folder")
    expect run_on_sheets("--current villages.csv")
      == refusal(2, "villages.csv: there's no column named officer")
    write_sheets(Sheets { villages: "Wiawso,1,\nBekwai,1,\nBodi,1,", roads: "" })
    expect run_on_sheets("--current x")
      == refusal(2, "roads.csv: no road leads to a depot from Bodi")
  })
}

test "a current plan is refused if the district has no valid plan" with scenarios {
  with_sheets(depots_together(), () => {
    expect run_from_current()
      == refusal(1, "no plan keeps cooperatives whole and territories connected; look near Wiawso")
  })
}

test "a split cooperative is repaired by its one odd village" with scenarios {
  expected = """
    WORKLOAD GAP
    Old plan: 110 sacks (not valid: it splits the cooperative of Boako and Punikrom)
    New plan: 410 sacks

    EXPECTED SACKS
    Officer      Depot   Old plan  New plan
    Ama Owusu    Wiawso       350       200
    Kofi Mensah  Bekwai       460       610

    CHANGED ASSIGNMENTS
    Village  Sacks  Old officer  New officer
    Boako      150  Ama Owusu    Kofi Mensah

    NEW TERRITORIES
    Officer      Village   Sacks  Cooperative
    Ama Owusu    Wiawso      200
    Kofi Mensah  Boako       150  Kuapa Adom
    Kofi Mensah  Punikrom     90  Kuapa Adom
    Kofi Mensah  Surano       50  Kuapa Adom
    Kofi Mensah  Bekwai      320

    """
  with_sheets(split_season(), () => {
    expect run_from_current("--max-changes 1") == CommandResult { stdout: expected }
    expect run_from_current("--max-changes 0")
      == refusal(5, "repairing the current plan changes 1 village, and the limit is 0")
  })
}

test "a washed-out road costs a cooperative, and not the neighbour's junction" with scenarios {
  expected = """
    WORKLOAD GAP
    Old plan: 60 sacks (not valid: Punikrom is cut off from its depot)
    New plan: 540 sacks

    EXPECTED SACKS
    Officer      Depot   Old plan  New plan
    Ama Owusu    Wiawso       540       300
    Kofi Mensah  Bekwai       600       840

    CHANGED ASSIGNMENTS
    Village   Sacks  Old officer  New officer
    Boako       150  Ama Owusu    Kofi Mensah
    Punikrom     90  Ama Owusu    Kofi Mensah

    NEW TERRITORIES
    Officer      Village   Sacks  Cooperative
    Ama Owusu    Wiawso      300
    Kofi Mensah  Boako       150  Nkabom
    Kofi Mensah  Punikrom     90  Nkabom
    Kofi Mensah  Surano      110
    Kofi Mensah  Dwinase      60
    Kofi Mensah  Bodi         50
    Kofi Mensah  Asafo        40
    Kofi Mensah  Bekwai      340

    """
  sheets = Sheets {
    villages: "Wiawso,300,\nBoako,150,Nkabom\nPunikrom,90,Nkabom\nSurano,110,\nDwinase,60,\n"
      + "Bodi,50,\nAsafo,40,\nBekwai,340,",
    roads: "Wiawso,Boako\nBoako,Surano\nPunikrom,Surano\nSurano,Bekwai\nSurano,Dwinase\n"
      + "Dwinase,Bodi\nBodi,Asafo",
    current: "Wiawso,Ama Owusu\nBoako,Ama Owusu\nPunikrom,Ama Owusu\nSurano,Kofi Mensah\n"
      + "Dwinase,Kofi Mensah\nBodi,Kofi Mensah\nAsafo,Kofi Mensah\nBekwai,Kofi Mensah",
  }

  with_sheets(sheets, () => {
    expect run_from_current("--max-changes 2") == CommandResult { stdout: expected }
  })
}

test "a split cooperative goes where that hands over fewer, unless a hold is in the way"
    with scenarios {
  free = """
    WORKLOAD GAP
    Old plan: 170 sacks (not valid: it splits the cooperative of Boako and Punikrom)
    New plan: 330 sacks

    EXPECTED SACKS
    Officer      Depot   Old plan  New plan
    Kofi Mensah  Bekwai       380       300
    Ama Owusu    Wiawso       550       630

    CHANGED ASSIGNMENTS
    Village   Sacks  Old officer  New officer
    Punikrom     80  Kofi Mensah  Ama Owusu

    NEW TERRITORIES
    Officer      Village   Sacks  Cooperative
    Kofi Mensah  Bekwai      300
    Ama Owusu    Wiawso      300
    Ama Owusu    Boako       100  Adom
    Ama Owusu    Punikrom     80  Adom
    Ama Owusu    Dwinase      60
    Ama Owusu    Bodi         50
    Ama Owusu    Asafo        40

    """
  held = """
    WORKLOAD GAP
    Old plan: 170 sacks (not valid: it splits the cooperative of Boako and Punikrom)
    New plan: 330 sacks

    EXPECTED SACKS
    Officer      Depot   Old plan  New plan
    Kofi Mensah  Bekwai       380       630
    Ama Owusu    Wiawso       550       300

    CHANGED ASSIGNMENTS
    Village  Sacks  Old officer  New officer
    Boako      100  Ama Owusu    Kofi Mensah
    Dwinase     60  Ama Owusu    Kofi Mensah
    Bodi        50  Ama Owusu    Kofi Mensah
    Asafo       40  Ama Owusu    Kofi Mensah

    NEW TERRITORIES
    Officer      Village   Sacks  Cooperative
    Kofi Mensah  Boako       100  Adom
    Kofi Mensah  Punikrom     80  Adom
    Kofi Mensah  Dwinase      60
    Kofi Mensah  Bodi         50
    Kofi Mensah  Asafo        40
    Kofi Mensah  Bekwai      300
    Ama Owusu    Wiawso      300

    """
  sheets = Sheets {
    villages: "Wiawso,300,\nBoako,100,Adom\nPunikrom,80,Adom\nDwinase,60,\nBodi,50,\nAsafo,40,\n"
      + "Bekwai,300,",
    roads: "Wiawso,Boako\nBoako,Punikrom\nPunikrom,Bekwai\nBoako,Dwinase\nDwinase,Bodi\nBodi,Asafo",
    officers: kofi_and_ama,
    current: "Wiawso,Ama Owusu\nBoako,Ama Owusu\nPunikrom,Kofi Mensah\nDwinase,Ama Owusu\n"
      + "Bodi,Ama Owusu\nAsafo,Ama Owusu\nBekwai,Kofi Mensah",
  }

  with_sheets(sheets, () => {
    expect run_from_current() == CommandResult { stdout: free }
    expect run_from_current("--hold Punikrom") == CommandResult { stdout: held }
  })
}

test "one wrong row is put right, and the villages behind it stay" with scenarios {
  expected = """
    WORKLOAD GAP
    Old plan: 210 sacks (not valid: Boako is cut off from its depot)
    New plan: 410 sacks

    EXPECTED SACKS
    Officer      Depot   Old plan  New plan
    Ama Owusu    Wiawso       700       800
    Kofi Mensah  Bekwai       490       390

    CHANGED ASSIGNMENTS
    Village   Sacks  Old officer  New officer
    Asawinso    100  Kofi Mensah  Ama Owusu

    NEW TERRITORIES
    Officer      Village   Sacks  Cooperative
    Ama Owusu    Wiawso      400
    Ama Owusu    Asawinso    100
    Ama Owusu    Boako       150  Nkabom
    Ama Owusu    Punikrom     90  Nkabom
    Ama Owusu    Dwinase      60
    Kofi Mensah  Surano      110
    Kofi Mensah  Bekwai      280

    """
  sheets = Sheets {
    villages: "Wiawso,400,\nAsawinso,100,\nBoako,150,Nkabom\nPunikrom,90,Nkabom\nDwinase,60,\n"
      + "Surano,110,\nBekwai,280,",
    roads: "Wiawso,Asawinso\nAsawinso,Boako\nBoako,Punikrom\nPunikrom,Dwinase\nAsawinso,Surano\n"
      + "Surano,Bekwai",
    current: "Wiawso,Ama Owusu\nAsawinso,Kofi Mensah\nBoako,Ama Owusu\nPunikrom,Ama Owusu\n"
      + "Dwinase,Ama Owusu\nSurano,Kofi Mensah\nBekwai,Kofi Mensah",
  }

  with_sheets(sheets, () => {
    expect run_from_current("--max-changes 1") == CommandResult { stdout: expected }
  })
}

test "of two whole handovers that tie, the first in the villages sheet is made" with scenarios {
  expected = """
    WORKLOAD GAP
    Old plan: 210 sacks (not valid: Dwinase is cut off from its depot)
    New plan: 10 sacks

    EXPECTED SACKS
    Officer      Depot   Old plan  New plan
    Ama Owusu    Wiawso       450       560
    Kofi Mensah  Bekwai       660       550

    CHANGED ASSIGNMENTS
    Village  Sacks  Old officer  New officer
    Surano     110  Kofi Mensah  Ama Owusu

    NEW TERRITORIES
    Officer      Village  Sacks  Cooperative
    Ama Owusu    Wiawso     300
    Ama Owusu    Surano     110
    Ama Owusu    Dwinase     60
    Ama Owusu    Bodi        50
    Ama Owusu    Asafo       40
    Kofi Mensah  Boako      150
    Kofi Mensah  Bekwai     400

    """
  sheets = Sheets {
    villages: "Wiawso,300,\nSurano,110,\nBoako,150,\nDwinase,60,\nBodi,50,\nAsafo,40,\nBekwai,400,",
    roads: "Wiawso,Boako\nWiawso,Surano\nBoako,Bekwai\nSurano,Bekwai\nBoako,Dwinase\n"
      + "Surano,Dwinase\nDwinase,Bodi\nBodi,Asafo",
    current: "Wiawso,Ama Owusu\nSurano,Kofi Mensah\nBoako,Kofi Mensah\nDwinase,Ama Owusu\n"
      + "Bodi,Ama Owusu\nAsafo,Ama Owusu\nBekwai,Kofi Mensah",
  }

  with_sheets(sheets, () => {
    expect run_from_current("--max-changes 1") == CommandResult { stdout: expected }
  })
}

test "in a tie between whole handovers, a cooperative's place is that of its first village"
    with scenarios {
  expected = """
    WORKLOAD GAP
    Old plan: 470 sacks (not valid: Dwinase is cut off from its depot)
    New plan: 70 sacks

    EXPECTED SACKS
    Officer      Depot   Old plan  New plan
    Ama Owusu    Wiawso       450       650
    Kofi Mensah  Bekwai       920       720

    CHANGED ASSIGNMENTS
    Village   Sacks  Old officer  New officer
    Punikrom     90  Kofi Mensah  Ama Owusu
    Surano      110  Kofi Mensah  Ama Owusu

    NEW TERRITORIES
    Officer      Village   Sacks  Cooperative
    Ama Owusu    Wiawso      300
    Ama Owusu    Punikrom     90  Adom
    Ama Owusu    Surano      110  Adom
    Ama Owusu    Dwinase      60
    Ama Owusu    Bodi         50
    Ama Owusu    Asafo        40
    Kofi Mensah  Bekwai      500
    Kofi Mensah  Boako       150  Nkabom
    Kofi Mensah  Chirano      70  Nkabom

    """
  sheets = Sheets {
    villages: "Wiawso,300,\nBekwai,500,\nPunikrom,90,Adom\nBoako,150,Nkabom\nChirano,70,Nkabom\n"
      + "Surano,110,Adom\nDwinase,60,\nBodi,50,\nAsafo,40,",
    roads: "Wiawso,Boako\nBoako,Chirano\nChirano,Bekwai\nWiawso,Surano\nSurano,Punikrom\n"
      + "Punikrom,Bekwai\nBoako,Dwinase\nDwinase,Bodi\nBodi,Asafo\nSurano,Dwinase",
    current: "Wiawso,Ama Owusu\nBekwai,Kofi Mensah\nPunikrom,Kofi Mensah\nBoako,Kofi Mensah\n"
      + "Chirano,Kofi Mensah\nSurano,Kofi Mensah\nDwinase,Ama Owusu\nBodi,Ama Owusu\n"
      + "Asafo,Ama Owusu",
  }

  with_sheets(sheets, () => {
    expect run_from_current("--max-changes 2") == CommandResult { stdout: expected }
  })
}
