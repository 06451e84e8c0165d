// Why the moves come to an end: each lowers the sum of the loads' squares.
part of rebalance

spec fn sum_of_squares(district: District, owners: [Size]) -> Int {
  claim result >= 0

  range_list(0, district.officers.size).sum(officer => squared_load(district, owners, officer))
}

spec fn squared_load(district: District, owners: [Size], officer: Int) -> Int {
  claim result >= 0

  load_of(district, owners, officer) * load_of(district, owners, officer)
}

proof fn move_lowers_squares(district: District, owners: [Size], village: Int, next: [Size]) {
  require is_valid(district, owners), is_useful_move(district, owners, village, next)
  claim sum_of_squares(district, next) < sum_of_squares(district, owners)

  (giver, taker) = (owners[village], next[village])

  sums_differ_at_two(
    district.officers.size,
    officer => squared_load(district, owners, officer),
    officer => squared_load(district, next, officer),
    giver,
    taker,
  )
  closer_has_smaller_squares(
    load_of(district, owners, giver),
    load_of(district, owners, taker),
    load_of(district, next, giver),
    load_of(district, next, taker),
  )
}

proof fn closer_has_smaller_squares(a: Int, b: Int, next_a: Int, next_b: Int) {
  require next_a + next_b == a + b, (next_a - next_b).abs() < (a - b).abs()
  claim next_a * next_a + next_b * next_b < a * a + b * b
}

proof fn sums_differ_at_two(count: Int, f: fn(Int) -> Int, g: fn(Int) -> Int, a: Int, b: Int) {
  require count >= 0, a >= 0, b >= 0, a != b
  require every at in 0..count { at == a or at == b or f(at) == g(at) }
  claim range_list(0, count).sum(f) - range_list(0, count).sum(g)
    == (if a < count { f(a) - g(a) } else { 0 }) + (if b < count { f(b) - g(b) } else { 0 })
  decreases count

  if count > 0 { sums_differ_at_two(count - 1, f, g, a, b) }
}

// After a useful move, the giver has more than the taker had before it.
proof fn giver_keeps_more(district: District, owners: [Size], village: Int, next: [Size]) {
  require is_valid(district, owners), is_useful_move(district, owners, village, next)
  claim load_in(district, territory_of(next, owners[village]))
    > load_of(district, owners, next[village])

  (giver, taker) = (owners[village], next[village])
  prove load_of(district, next, giver) <= load_of(district, owners, giver)
  prove load_of(district, next, giver) + load_of(district, next, taker)
    == load_of(district, owners, giver) + load_of(district, owners, taker)
}
