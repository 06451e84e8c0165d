// Keeps track of guesses about which villages each cooperative's corridor runs through, and learns
// from the wrong ones so that no mistake is made twice. This is conflict-driven clause learning, as
// in a SAT solver.

// A cooperative, known by its first village, and a village that its corridor might use.
pub data Link { anchor: Size, village: Size }

// Whether the corridor uses the village.
pub data Fact { link: Link, is_joined: Bool }

// There's no way left to settle the links.
pub data Contradiction {}

type Entry {
  fact: Fact,
  depth: Int,          // How many guesses stood when this became known, counting itself.
  causes: List<Size>,  // The positions of the entries that it follows from. A guess has none.
}

pub type Solver {
  trail: List<Entry> = [],
  positions: Map<Link, Size> = Map(),  // Where each known link is in the trail.
  followed_count: Size = 0,            // How many entries have had their consequences worked out.
  lessons: List<List<Fact>> = [],      // Each is a set of facts that can't all be true.
  lessons_by_fact: Map<Fact, List<Size>> = Map(),
}
  claim every link, position in @positions {
    position < @trail.size and @trail[position].fact.link == link
  }
  claim every at, entry in @trail {
    @positions.get(entry.fact.link) is some(position) and position == at
  }

  claim every at, entry in @trail {
    entry.depth >= 0 and every cause in entry.causes { cause < at }
  }

  claim every later in 0..@trail.size {
    every earlier in 0..later { @trail[earlier].depth <= @trail[later].depth }
  }

// Whether a fact is true of a plan, if each cooperative's corridor is taken to be its whole
// territory.
pub spec fn Fact.holds(self, owners: [Size]) -> Bool {
  @is_joined == (owners.get(@link.anchor) == owners.get(@link.village))
}

pub spec fn all_hold(facts: [Fact], owners: [Size]) -> Bool {
  every fact in facts { fact.holds(owners) }
}

// Whether a plan agrees with all that has been learned and deduced. It needn't agree with the
// guesses.
pub spec fn Solver.allows(self, owners: [Size]) -> Bool {
  (every lesson in @lessons { not all_hold(lesson, owners) }) and every at, entry in @trail {
    if entry.depth == 0
        or (at > 0
          and @trail[at - 1].depth == entry.depth
          and hold_at(@trail, entry.causes, owners)) {
      entry.fact.holds(owners)
    }
  }
}

spec fn hold_at(trail: [Entry], positions: [Size], owners: [Size]) -> Bool {
  every position in positions { position < trail.size and trail[position].fact.holds(owners) }
}

pub fn Solver.new() -> Solver {
  claim every owners: List<Size> { result.allows(owners) }

  Solver {}
}

pub fn Solver.knows(self, fact: Fact) -> Bool {
  @positions.get(fact.link) is some(position) and @trail[position].fact == fact
}

pub fn Solver.lesson_count(self) -> Size { @lessons.size }

// This is higher the more recently joining a link led to a dead end, and 0 if it never has.
pub fn Solver.suspicion(self, link: Link) -> Int {
  lessons = @lessons_by_fact.get(Fact { link, is_joined: true }) else return 0
  lessons[lessons.size - 1] + 1
}

pub fn Solver.joined_links(self) -> List<Link> {
  claim every link in result { @knows(Fact { link, is_joined: true }) }

  @trail.filter_map(entry => if entry.fact.is_joined { entry.fact.link } else { none })
}

pub fn Solver.closed_links(self) -> List<Link> {
  @trail.filter_map(entry => if entry.fact.is_joined { none } else { entry.fact.link })
}

// Supposes that a link is joined, until that's found to be wrong.
pub fn Solver.guess(edit self, link: Link) {
  require not @positions.has(link)
  claim every owners: List<Size> {
    if (old self).allows(owners) { succeeds and @allows(owners) }
  }

  @record(Entry { fact: Fact { link, is_joined: true }, depth: @depth() + 1, causes: [] })
  @settle()
}

// Takes note that these known facts can't all be true, and takes back the guesses that led to them.
pub fn Solver.reject(edit self, conflict: [Fact]) {
  // The only plans that it rules out are those that have the conflict.
  claim every owners: List<Size> {
    if (old self).allows(owners) and not all_hold(conflict, owners) { succeeds and @allows(owners) }
  }

  @learn(conflict)
  @settle()
}

fn Solver.depth(self) -> Int { @trail.last()?.depth else 0 }

fn Solver.position_of(self, fact: Fact) -> Size {
  require @knows(fact)
  claim result < @trail.size and @trail[result].fact == fact

  @positions.get(fact.link) else panic("a known fact has a position")
}

fn Solver.positions_of(self, facts: [Fact]) -> List<Size> {
  claim every position in result { position < @trail.size }
  claim every owners: List<Size> { hold_at(@trail, result, owners) == all_hold(facts, owners) }

  facts.map(fact => @position_of(fact))
}

fn Solver.record(edit self, take entry: Entry) {
  proved require every known in @trail { known.fact.link != entry.fact.link }
  proved require entry.depth >= @depth() and every cause in entry.causes { cause < @trail.size }
  claim @trail == old @trail + [entry]

  @positions[entry.fact.link] = @trail.size
  @trail.push(entry)
}

fn Solver.deduce_opposite(edit self, fact: Fact, take causes: List<Size>) {
  proved require every known in @trail { known.fact.link != fact.link }
  proved require every cause in causes { cause < @trail.size }
  claim every owners: List<Size> {
    if (old self).allows(owners)
        and not (hold_at(old @trail, causes, owners) and fact.holds(owners)) {
      @allows(owners)
    }
  }

  @record(Entry { fact: Fact { ..fact, is_joined: not fact.is_joined }, depth: @depth(), causes })
}

fn Solver.settle(edit self) {
  claim every owners: List<Size> {
    if (old self).allows(owners) { succeeds and @allows(owners) }
  }

  while @apply_lessons() is some(conflict) {
    invariant every owners: List<Size> {
      if (old self).allows(owners) { @allows(owners) }
    }

    @learn(conflict)
  }
}

// Where all of a lesson's facts but one are true, that one is false. Stops at a lesson whose facts
// are all true, and returns it.
fn Solver.apply_lessons(edit self) -> List<Fact>? {
  claim if result is some(lesson) { @lessons.has(lesson) }
  claim every owners: List<Size> {
    if (old self).allows(owners) { @allows(owners) }
  }

  while @followed_count < @trail.size {
    news = @trail[@followed_count].fact
    @followed_count += 1
    affected = @lessons_by_fact.get(news) else continue
    for index in affected.filter(index => @knows_all_but_one(@lessons[index])) {
      lesson = @lessons[index]
      last = lesson.first_where(fact => not @knows(fact)) else return lesson
      if @positions.has(last.link) { continue }
      causes = @positions_of(lesson.filter(fact => fact != last))

      @deduce_opposite(last, causes)
    }
  }

  none
}

fn Solver.knows_all_but_one(self, facts: [Fact]) -> Bool {
  at = facts.find_where(fact => not @knows(fact)) else return true
  facts[at + 1..].all(fact => @knows(fact))
}

// Replaces a conflict's latest fact by its causes, until it's the only one that rests on its guess.
// The others then show that it's false, without that guess or any unrelated ones before it.
fn Solver.learn(edit self, conflict: [Fact]) {
  claim every owners: List<Size> {
    if (old self).allows(owners) and not all_hold(conflict, owners) { succeeds and @allows(owners) }
  }

  var others = @positions_of(conflict)
  loop {
    invariant every owners: List<Size> {
      if @allows(owners) and hold_at(@trail, others, owners) { all_hold(conflict, owners) }
    }

    others.retain(position => @trail[position].depth > 0)
    others.sort()
    others.dedup()

    prove every owners: List<Size> {
      if @allows(owners) and hold_at(@trail, others, owners) { all_hold(conflict, owners) }
    }

    latest = @trail[others.pop() else fail Contradiction {}]
    depth = if others.last() is some(position) { @trail[position].depth } else { 0 }
    if depth == latest.depth {
      // A guess is the first entry at its depth, so this one was deduced.
      prove every owners: List<Size> {
        if @allows(owners) and hold_at(@trail, latest.causes, owners) { latest.fact.holds(owners) }
      }

      others.extend(latest.causes)
      continue
    }

    mistake = latest.fact
    @remember(others.map(position => @trail[position].fact) + [mistake])
    @go_back_to(depth)
    return @deduce_opposite(mistake, others)
  }
}

fn Solver.remember(edit self, take lesson: List<Fact>) {
  claim every owners: List<Size> {
    if (old self).allows(owners) and not all_hold(lesson, owners) { @allows(owners) }
  }

  for fact in lesson { @lessons_by_fact.get_or_insert(fact, []).push(@lessons.size) }
  @lessons.push(lesson)
}

fn Solver.go_back_to(edit self, depth: Int) {
  claim @trail.is_prefix_of(old @trail)
  claim every at, entry in old @trail { (at < @trail.size) == (entry.depth <= depth) }
  claim every owners: List<Size> {
    if (old self).allows(owners) { @allows(owners) }
  }

  kept_count = @trail.partition_point(entry => entry.depth <= depth)
  for at, entry in @trail.split_off(kept_count) {
    invariant every link: Link {
      was = (old @positions).get(link)
      if was is some(position) and kept_count <= position < kept_count + at {
        not @positions.has(link)
      } else {
        @positions.get(link) == was
      }
    }

    _ = @positions.swap_remove(entry.fact.link)
  }

  @followed_count = min(@followed_count, kept_count)
}
