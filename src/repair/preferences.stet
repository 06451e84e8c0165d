// What the usual repair would prefer, and in what order.
part of repair

// The current plan as the preferences see it, once each depot has gone to its own officer.
type Baseline {
  listed: List<Size?>,     // Each village's officer, whether or not it reaches their depot.
  connected: List<Size?>,  // The same, but with no officer for a village that's cut off.
}

fn Baseline.new(district: District, current: [Size?]) -> Baseline {
  var listed = copy current
  for at, officer in district.officers { listed[officer.depot] = at }
  Baseline { connected: connected_part(district, listed), listed }
}

fn Repair.follow_preferences(edit self, district: District, baseline: Baseline) {
  Baseline { listed, connected } = baseline
  for anchor in district.anchors() {
    if claimants(listed, district.group(anchor)).size > 1 {
      @settle_split(district, listed, anchor)
    }
  }

  // A cooperative with one officer isn't lost for a village that's cut off, or has only just
  // joined.
  for anchor in district.anchors() {
    members = district.group(anchor)
    officer = claimants(connected, members).first() else continue
    if members.any(village => connected[village] is none) { @prefer(district, anchor, officer) }
  }

  @keep(district, connected)
  @keep(district, connected_part(district, @target))
}

fn Repair.settle_split(edit self, district: District, listed: [Size?], anchor: Size) {
  members = district.group(anchor)

  // A scrambled sheet leaves few villages connected, and would send every officer across the
  // district. So once there's a tangle, the villages that are cut off bar the way too.
  others = without(listed, members)
  barriers = if @is_tangled { others } else { connected_part(district, others) }
  for officer in contenders(district, listed, barriers, members) {
    @prefer(district, anchor, officer)
  }
}

// The claimants who can get to a cooperative without crossing another officer's `barriers`. Taking
// those wouldn't be for keeping it whole, and one mistyped row could cut through the district.
fn contenders(
  district: District,
  listed: [Size?],
  barriers: [Size?],
  members: [Size],
) -> List<Size> {
  claimants(listed, members).filter(officer => {
    is_open =
      List.filled_by(district.villages.size, at => barriers[at] is none or barriers[at] == officer)
    is_reached = reachable(district, is_open, district.officers[officer].depot)
    members.any(village => is_reached[village])
  })
}

// Prefers each of a partial plan's assignments. Those that are already met come first, so that no
// village is won back at the cost of others.
fn Repair.keep(edit self, district: District, partial: [Size?]) {
  for village, owner in partial {
    if owner == @owners[village] { @prefer(district, village, @owners[village]) }
  }

  for village, owner in partial {
    if owner is some(officer) { @win_back(district, village, officer, :preference) }
  }
}

// The plan to steer toward. It gives each cooperative to the officer who is promised it, or else
// who has most of it, of those who still reach any.
fn Baseline.target(self, district: District, promises: [Size?]) -> List<Size?> {
  var target = copy @listed
  for anchor in district.anchors() {
    members = district.group(anchor)
    reaching = claimants(@connected, members)
    officer = claimants(@listed, members).first_where(each => reaching.has(each)) else continue
    give(district, edit target, anchor, officer)
  }

  for village, promise in promises { target[village] = promise else target[village] }
  for officer in 0..district.officers.size { bridge_gaps(district, edit target, officer) }
  target
}

// Gives an officer the villages with no officer that lead to their own, so that a row that's
// missing from the sheet doesn't cost them all that lies behind it.
fn bridge_gaps(district: District, edit owners: [Size?], officer: Size) {
  var ways = Ways(district, officer)
  while ways.next(district, at => gap_access(owners[at], officer)) is some((village, gap_count)) {
    if gap_count > 0 and owners[village] == officer {
      for at in ways.to(village) { owners[at] = officer }
    }
  }
}

fn gap_access(owner: Size?, officer: Size) -> Access {
  if owner is none { :gained } else if owner == officer { :own } else { :barred }
}
