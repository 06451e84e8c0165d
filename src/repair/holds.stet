// Keeps held villages with their officers, ahead of every preference.
part of repair

fn Repair.loses_any(self, current: [Size?], held: [Size]) -> Bool {
  claim if not result { keeps_holds(current, held, @owners) }

  held.any(village => current[village] != @owners[village])
}

fn Repair.redo_with_holds(
  edit self,
  district: District,
  baseline: Baseline,
  current: [Size?],
  held: [Size],
) {
  claim if can_keep_holds(district, current, held) { keeps_holds(current, held, @owners) }

  @start_over(district)
  promised = @hold(district, current, held)
  @target = baseline.target(district, @promises)
  @follow_preferences(district, baseline)
  if @loses_any(current, promised) { panic("a repair keeps its promises") }
}

// Promises each held village that can stay, and returns those. The ones that already do come first,
// so that where holds clash, the usual preferences decide.
fn Repair.hold(edit self, district: District, current: [Size?], held: [Size]) -> List<Size> {
  claim every owners: List<Size> {
    if (old self).allows(district, owners) and keeps_holds(current, held, owners) {
      every village in held { result.has(village) }
    }
  }

  queue = held.sorted_by(village => current[village] != @owners[village])
  for at, village in queue {
    invariant every owners: List<Size> {
      if (old self).allows(district, owners) and keeps_holds(current, held, owners) {
        @allows(district, owners)
          and every earlier in queue[..at] { @promises.get(earlier) is some(some(_)) }
      }
    }

    officer = current[village] else panic("a held village has an officer")
    @win_back(district, village, officer, :hold(village))
  }

  held.filter(village => @promises[village] == current[village])
}
