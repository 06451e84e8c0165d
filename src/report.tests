import ./samples { random_current, random_district, random_held }

test "the report lists just the held villages that are handed over, after the gap" (seed: u64) {
  district = random_district(seed, max_villages: 12, max_officers: 4)
  current = random_current(seed, district)
  held = random_held(seed, current)
  comparison = Comparison.from_current(district, current, none, held.reversed() + held) catch _ {
    return
  }

  var rows = List<Text>()
  for village in held {
    before = current[village] else panic("a held village has an officer")
    after = comparison.new_plan[village]
    if before != after {
      rows.push("V{village} {district.villages[village].sacks} O{before} O{after}")
    }
  }

  text = report(comparison)
  sections = text.split_text("\n\n").list()
  if rows.is_empty() {
    expect sections.size == 4 and not text.contains("HOLDS")
  } else {
    lines = sections[1].lines().map(line => line.words().list().join(" "))
    expect sections.size == 5
    expect lines == ["HOLDS NOT KEPT", "Village Sacks Old officer New officer"] + rows
  }
}
