import random

fn fact(number: Size, is_joined: Bool = true) -> Fact {
  Fact { link: Link { anchor: 99, village: number }, is_joined }
}

test "a conflict takes back unrelated guesses, and is remembered" {
  var solver = Solver()
  for number in 0..3 { solver.guess(fact(number).link) }
  solver.reject([fact(0), fact(2)])
  expect solver.joined_links() == [fact(0).link] and solver.knows(fact(2, false))

  solver.reject([fact(2, false)])
  expect solver.joined_links() == [fact(2).link] and solver.knows(fact(0, false))
  expect solver.reject([fact(0, false)]) fails Contradiction {}
}

fn settle_all(link_count: Size, conflicts: [List<Fact>]) {
  var solver = Solver()
  links = List.filled_by(link_count, number => fact(number).link)
  loop {
    if conflicts.first_where(facts => facts.all(each => solver.knows(each))) is some(conflict) {
      solver.reject(conflict)
    } else {
      solver.guess(links.first_where(link => not solver.positions.has(link)) else return)
    }
  }
}

test "it finds a contradiction exactly when every combination has a conflict" (seed: u64) {
  // About half of such puzzles can be solved.
  var rng = random.new(seed)
  conflicts = List.filled_by(35, _ => List.filled_by(3, _ => fact(rng.below(8), rng.below(2) == 0)))
  has_solution = List
    .filled_by(256, bits => bits)
    .any(
      bits => not conflicts.any(
        facts => facts.all(each => each.is_joined == ((bits >> each.link.village) % 2 == 1))
      )
    )
  if has_solution {
    settle_all(8, conflicts)
  } else {
    expect settle_all(8, conflicts) fails Contradiction {}
  }
}
