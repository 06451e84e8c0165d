// Runs the command with --save.
import server/scenarios { check_all_or_nothing, check_concurrent, main_host, read_file, write_file }
import ../main {
  Sheets, district_files, junction_district, refusal, run_from_current, run_on_sheets, with_sheets,
  write_sheets,
}
import ./seasons { depots_together, uneven_season, yaw_has_joined, yaw_has_left }

test "the saved sheet has the district's order and spelling, and not the current plan's"
    with scenarios {
  expected = """
    village,officer
    Wiawso,Ama Owusu
    Asawinso,Kofi Mensah
    Boako,Kofi Mensah
    Punikrom,Kofi Mensah
    Dwinase,Ama Owusu
    Surano,Kofi Mensah
    Bekwai,Kofi Mensah

    """
  with_sheets(uneven_season(), () => {
    expect run_from_current("--save next.csv") == run_from_current()
    expect read_file("next.csv") == expected
  })
}

test "a save never overwrites, even the current plan" with scenarios {
  with_sheets(uneven_season(), () => {
    write_file("empty", "")
    file = each("current.csv", "villages.csv", "empty")
    before = read_file(file)
    expect run_from_current("--save {file}") == refusal(3, "{file}: it already exists")
    expect read_file(file) == before
  })
}

test "an empty file isn't saved over in the first season either" with scenarios {
  with_sheets(junction_district(), () => {
    write_file("first.csv", "")
    expect run_on_sheets("--save first.csv") == refusal(3, "first.csv: it already exists")
    expect read_file("first.csv") == ""
  })
}

test "a save that fails leaves no sheet, and gives no report" with scenarios {
  with_sheets(uneven_season(), () => {
    expect run_on_sheets("--save x/next.csv") == refusal(3, "x/next.csv: no such file or folder")
    main_host().edit_disk(disk => { disk.free_bytes = 20 })
    expect run_on_sheets("--save next.csv") == refusal(3, "next.csv: the disk is full")
    expect read_file("next.csv") is none
  })
}

test "a run that ends with no plan saves nothing" with scenarios {
  options = "--max-changes 1 --save next.csv"
  with_sheets(yaw_has_joined(), () => {
    expect run_from_current(options).exit_code == 5
    write_sheets(yaw_has_left())
    expect run_from_current(options).exit_code == 2
    write_sheets(Sheets { ..depots_together(), current: "" })
    expect run_from_current(options).exit_code == 1
    expect read_file("next.csv") is none
  })
}

test "a kill, a power cut or a failing disk leaves the whole sheet or none" with scenarios {
  with_sheets(uneven_season(), () => {
    check_all_or_nothing("{district_files} --current current.csv --save next.csv")
  })
}

test "of two runs that save to one name at once, only one succeeds" with scenarios {
  command = "{district_files} --current current.csv --save next.csv"
  with_sheets(uneven_season(), () => { check_concurrent(command, "{command} --max-changes 2") })
}
