import system { FakeLog }
import ./old_planner
import ./partial { as_partial }
import ./samples { district_of, fork, mingled_district }

fn fact(anchor: Size, village: Size, is_joined: Bool = true) -> Fact {
  Fact { link: Link { anchor, village }, is_joined }
}

// There are two ways from 1 to 2, by 0 and by 4. The road to 3 starts at 4.
const diamond: List<(Size, Size)> = [(1, 0), (0, 2), (1, 4), (4, 2), (4, 3)]

test "a corridor keeps within its territory if it can" {
  district = district_of([1; 6], diamond + [(0, 5)], [5, 3], [[1, 2]])
  expect find_bundles(district, [0, 0, 1, 1, 1, 0]) == [0, 0, 0, 3, 4, 5]
  expect find_bundles(district, [0, 1, 0, 1, 1, 0]) == [0, 1, 1, 3, 1, 5]
}

test "a corridor goes round a depot, so that its cooperative is still free to move" {
  district = district_of([1; 5], diamond, [0, 3], [[1, 2]])
  expect find_bundles(district, [0, 0, 1, 1, 1]) == [0, 1, 1, 3, 1]
}

test "a chain's links can face either way, but have to meet" {
  expect far_end(0, [fact(1, 0), fact(1, 2), fact(3, 2)]) == 3
  expect far_end(0, [fact(1, 0), fact(3, 2)]) is none
}

test "an area is closed in by the villages just outside it" {
  district = district_of([1, 1, 1, 1], fork, [0], [[0, 3]])
  expect closures_around(district, 0, [true, true, false, false])
    == [fact(0, 2, false), fact(0, 3, false)]
}

test "the search never goes on with two villages in a bundle that it knows to be apart" (
  seed: u64,
) {
  set_time_limit(120s)
  district = mingled_district(seed)
  start: List<Size?> = List.filled(district.villages.size, 0)
  var solver = Solver()
  for _ in 0..400 {
    unfinished = district.anchors().first_where(
      anchor => not corridor(district, solver, anchor).has_all(Set.of(district.group(anchor)))
    ) else return
    extend_corridor(district, start, edit solver, unfinished) catch _ { return }

    labels = label_bundles(district, solver)
    for a in district.anchors() {
      for b, label in labels {
        if label != labels[a] { continue }
        expect not solver.knows(fact(a, b, false)) and not solver.knows(fact(b, a, false))
      }
    }
  }
}

// These seeds are fixed, since about 1 in 400 does need a long search.
test "overlapping cooperatives are settled in few dead ends" with Log = FakeLog.new() {
  district = mingled_district(u64(each(0..100)))
  _ = find_bundles(district, as_partial(old_planner.run(district).grown)) catch _ {}
  expect Log.lines.is_empty()
}
