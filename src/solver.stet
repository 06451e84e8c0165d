// Keeps track of guesses about which villages each cooperative's corridor runs through, and learns
// from the wrong ones so that no mistake is made twice. This is conflict-driven clause learning, as
// in a SAT solver.

// A cooperative, known by its first village, and a village that its corridor might use.
pub data Link { anchor: Size, village: Size }

// Whether the corridor uses the village.
pub data Fact { link: Link, is_joined: Bool }

// There's no way left to settle the links.
pub data Contradiction {}

type Entry {
  fact: Fact,
  depth: Int,          // How many guesses stood when this became known, counting itself.
  causes: List<Size>,  // The positions of the entries that it follows from. A guess has none.
}

pub type Solver {
  trail: List<Entry> = [],
  positions: Map<Link, Size> = Map(),  // Where each known link is in the trail.
  followed_count: Size = 0,            // How many entries have had their consequences worked out.
  lessons: List<List<Fact>> = [],      // Each is a set of facts that can't all be true.
  lessons_by_fact: Map<Fact, List<Size>> = Map(),
}

pub fn Solver.new() -> Solver { Solver {} }

pub fn Solver.knows(self, fact: Fact) -> Bool {
  @positions.get(fact.link) is some(position) and @trail[position].fact == fact
}

pub fn Solver.lesson_count(self) -> Size { @lessons.size }

// This is higher the more recently joining a link led to a dead end, and 0 if it never has.
pub fn Solver.suspicion(self, link: Link) -> Int {
  lessons = @lessons_by_fact.get(Fact { link, is_joined: true }) else return 0
  lessons[lessons.size - 1] + 1
}

pub fn Solver.joined_links(self) -> List<Link> {
  @trail.filter_map(entry => if entry.fact.is_joined { entry.fact.link } else { none })
}

// Supposes that a link is joined, until that's found to be wrong.
pub fn Solver.guess(edit self, link: Link) {
  require not @positions.has(link)

  @record(Entry { fact: Fact { link, is_joined: true }, depth: @depth() + 1, causes: [] })
  @settle()
}

// Takes note that these known facts can't all be true, and takes back the guesses that led to them.
pub fn Solver.reject(edit self, conflict: [Fact]) {
  @learn(conflict)
  @settle()
}

fn Solver.depth(self) -> Int { @trail.last()?.depth else 0 }

fn Solver.position_of(self, fact: Fact) -> Size {
  require @knows(fact)

  @positions.get(fact.link) else panic("a known fact has a position")
}

fn Solver.record(edit self, take entry: Entry) {
  @positions[entry.fact.link] = @trail.size
  @trail.push(entry)
}

fn Solver.deduce_opposite(edit self, fact: Fact, take causes: List<Size>) {
  @record(Entry { fact: Fact { ..fact, is_joined: not fact.is_joined }, depth: @depth(), causes })
}

fn Solver.settle(edit self) {
  while @apply_lessons() is some(conflict) { @learn(conflict) }
}

// Where all of a lesson's facts but one are true, that one is false. Stops at a lesson whose facts
// are all true, and returns it.
fn Solver.apply_lessons(edit self) -> List<Fact>? {
  while @followed_count < @trail.size {
    news = @trail[@followed_count].fact
    @followed_count += 1
    affected = @lessons_by_fact.get(news) else continue
    for index in affected.filter(index => @knows_all_but_one(@lessons[index])) {
      lesson = @lessons[index]
      last = lesson.first_where(fact => not @knows(fact)) else return lesson
      if @positions.has(last.link) { continue }
      @deduce_opposite(last, lesson.filter(fact => fact != last).map(fact => @position_of(fact)))
    }
  }

  none
}

fn Solver.knows_all_but_one(self, facts: [Fact]) -> Bool {
  at = facts.find_where(fact => not @knows(fact)) else return true
  facts[at + 1..].all(fact => @knows(fact))
}

// Replaces a conflict's latest fact by its causes, until it's the only one that rests on its guess.
// The others then show that it's false, without that guess or any unrelated ones before it.
fn Solver.learn(edit self, conflict: [Fact]) {
  var others = conflict.map(fact => @position_of(fact))
  loop {
    others.retain(position => @trail[position].depth > 0)
    others.sort()
    others.dedup()
    latest = @trail[others.pop() else fail Contradiction {}]
    depth = if others.last() is some(position) { @trail[position].depth } else { 0 }
    if depth == latest.depth {
      others.extend(latest.causes)
      continue
    }

    mistake = latest.fact
    @remember(others.map(position => @trail[position].fact) + [mistake])
    @go_back_to(depth)
    return @deduce_opposite(mistake, others)
  }
}

fn Solver.remember(edit self, take lesson: List<Fact>) {
  for fact in lesson { @lessons_by_fact.get_or_insert(fact, []).push(@lessons.size) }
  @lessons.push(lesson)
}

fn Solver.go_back_to(edit self, depth: Int) {
  kept_count = @trail.partition_point(entry => entry.depth <= depth)
  for entry in @trail.split_off(kept_count) { _ = @positions.swap_remove(entry.fact.link) }
  @followed_count = min(@followed_count, kept_count)
}
