import ./samples { district_of, line }

test "a way gains the fewest villages, however long it is, and avoids those that are barred" {
  // V3 is three roads from the depot by V1 and V2, and two by V4. Only V3 leads to V5.
  district = district_of([1; 6], line + [(0, 4), (4, 3), (3, 5)], [0])
  access: List<Access> = [:own, :own, :own, :gained, each(:gained, :barred), :barred]
  var ways = Ways(district, 0), counts = Map<Size, Int>()
  while ways.next(district, at => access[at]) is some((village, count)) { counts[village] = count }
  expect ways.to(3) == [0, 1, 2, 3] and counts.get(3) == 1
  expect counts.has(4) == (access[4] is :gained) and not counts.has(5)
}
