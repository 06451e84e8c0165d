// Lays out a Comparison as the text that the command prints.
import printf
import unicode { format_table }
import ./comparison { Comparison }
import ./district { District }
import ./plan { Fault }

pub fn report(comparison: Comparison) -> Text {
  var sections: List<Text> = [gaps(comparison)]
  lost = comparison.lost_holds()
  if not lost.is_empty() {
    sections.push("HOLDS NOT KEPT\n" + change_table(comparison, lost))
  }

  sections.extend([expected_sacks(comparison), changes(comparison), territories(comparison)])
  sections.join("\n")
}

fn gaps(comparison: Comparison) -> Text {
  old_verdict = if comparison.old_fault is some(fault) {
    " (not valid: {printf.replace_control_chars(describe(comparison.district, fault))})"
  } else {
    ""
  }

  """
    WORKLOAD GAP
    Old plan: {comparison.old_workloads.gap.with_noun("sack", "sacks")}{old_verdict}
    New plan: {comparison.new_workloads.gap.with_noun("sack", "sacks")}

    """
}

fn describe(district: District, fault: Fault) -> Text {
  villages = district.villages
  match fault {
    :incomplete => "a village has no officer"
    :lost_depot(officer) => "{district.officers[officer].name} loses their depot"
    :cut_off(village) => "{villages[village].name} is cut off from its depot"
    :split(a, b) => "it splits the cooperative of {villages[a].name} and {villages[b].name}"
  }
}

fn expected_sacks(comparison: Comparison) -> Text {
  district = comparison.district
  var rows: List<List<Text>> = [["Officer", "Depot", "Old plan", "New plan"]]
  for at, officer in district.officers {
    depot = district.villages[officer.depot]
    rows.push([
      officer.name,
      depot.name,
      "{comparison.old_workloads.loads[at]}",
      "{comparison.new_workloads.loads[at]}",
    ])
  }

  "EXPECTED SACKS\n" + format_table(rows, [:left, :left, :right, :right])
}

fn changes(comparison: Comparison) -> Text {
  changed = comparison.changed_villages()
  if changed.is_empty() { return "CHANGED ASSIGNMENTS\nNone\n" }
  "CHANGED ASSIGNMENTS\n" + change_table(comparison, changed)
}

fn change_table(comparison: Comparison, villages: [Size]) -> Text {
  district = comparison.district
  var rows: List<List<Text>> = [["Village", "Sacks", "Old officer", "New officer"]]
  for at in villages {
    village = district.villages[at]
    old_name = if comparison.old_plan[at] is some(officer) {
      district.officers[officer].name
    } else {
      "(none)"
    }

    new_name = district.officers[comparison.new_plan[at]].name
    rows.push([village.name, "{village.sacks}", old_name, new_name])
  }

  format_table(rows, [:left, :right])
}

fn territories(comparison: Comparison) -> Text {
  district = comparison.district
  owners = comparison.new_plan
  var rows: List<List<Text>> = [["Officer", "Village", "Sacks", "Cooperative"]]
  for at in List.filled_by(owners.size, village => village).sorted_by(village => owners[village]) {
    village = district.villages[at]
    var row: List<Text> = [district.officers[owners[at]].name, village.name, "{village.sacks}"]
    if village.cooperative is some(cooperative) { row.push(district.cooperatives[cooperative]) }
    rows.push(row)
  }

  "NEW TERRITORIES\n" + format_table(rows, [:left, :left, :right])
}

// This goes to standard error.
pub fn lost_hold_warning(comparison: Comparison, village: Size) -> Text {
  district = comparison.district
  holder = comparison.old_plan[village] else panic("a held village has an officer")
  old_name = district.officers[holder].name
  new_name = district.officers[comparison.new_plan[village]].name
  "--hold: {district.villages[village].name} can't stay with {old_name}, and goes to {new_name}"
}
