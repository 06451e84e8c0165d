// Which officers could still have each village, while `repair` searches for a valid plan.
import ./area { cut_off }
import ./district { District }

pub type Choices {
  pub readonly allowed: List<List<Bool>>,  // For each officer, the area that they could have.
  officer_counts: List<Int>,               // For each village, how many officers could have it.
  history: List<(Size, Size)> = [],        // Each officer and village that was ruled out, in order.
}

// Gives a village to an officer, or denies it to them. The rest of its cooperative goes with it.
pub data Decision { village: Size, officer: Size, is_given: Bool = true }

// Allows all that doesn't take a depot from its officer.
pub fn Choices.new(district: District) -> Choices {
  village_count = district.villages.size
  officer_count = district.officers.size
  var choices = Choices {
    allowed: List.filled(officer_count, List.filled(village_count, true)),
    officer_counts: List.filled(village_count, Int(officer_count)),
  }

  for at, officer in district.officers { choices.rule_out_others(district, at, officer.depot) }
  for officer in 0..officer_count { choices.rule_out_unreachable(district, officer) }
  choices
}

// A village that no officer could have, which shows that the decisions so far lead to no plan.
pub fn Choices.orphan(self) -> Size? { @officer_counts.find(0) }

pub fn Choices.decide(edit self, district: District, decision: Decision) {
  if decision.is_given {
    rivals = List
      .filled_by(@allowed.size, at => at)
      .filter(officer => officer != decision.officer and @allowed[officer][decision.village])
    @rule_out_others(district, decision.officer, decision.village)
    for rival in rivals { @rule_out_unreachable(district, rival) }
  } else {
    @rule_out(district, decision.officer, decision.village)
    @rule_out_unreachable(district, decision.officer)
  }
}

pub fn Choices.checkpoint(self) -> Size { @history.size }

pub fn Choices.restore(edit self, checkpoint: Size) {
  for (officer, village) in @history.split_off(checkpoint) {
    @allowed[officer][village] = true
    @officer_counts[village] += 1
  }
}

fn Choices.rule_out(edit self, district: District, officer: Size, village: Size) {
  if not @allowed[officer][village] { return }
  for member in district.group(village) {
    @allowed[officer][member] = false
    @officer_counts[member] -= 1
    @history.push((officer, member))
  }
}

fn Choices.rule_out_others(edit self, district: District, officer: Size, village: Size) {
  for other in 0..@allowed.size {
    if other != officer { @rule_out(district, other, village) }
  }
}

// Losing a village means losing its cooperative, which may close more roads, so this repeats.
fn Choices.rule_out_unreachable(edit self, district: District, officer: Size) {
  loop {
    stranded = cut_off(district, @allowed[officer], district.officers[officer].depot)
    if stranded.is_empty() { return }
    for village in stranded { @rule_out(district, officer, village) }
  }
}
