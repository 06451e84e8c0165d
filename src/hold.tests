import ./sheets { read_district }

test "a held name matches as it would in the sheets" {
  district = read_district(
    "village,sacks,cooperative\nNa,1,\n\"Beso, Old\",2,\nNkɔsoɔ,3,",
    "from,to\nNa,Nkɔsoɔ\nNa,\"Beso, Old\"",
    "officer,depot\nAma,Na",
  )
  current: List<Size?> = [0, 0, 0]
  expect find_held(district, current, ["NKƆSOƆ\u{200b}", "na", " Na"]) == [0, 2]
  expect find_held(district, current, ["beso,\u{a0} old"]) == [1]
  expect find_held(district, current, [each("", " ", "Beso")]) fails BadHold { .. }
}
