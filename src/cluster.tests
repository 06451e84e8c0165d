import ./samples { district_of, fork, line }

fn cluster_of(district: District, owners: [Size], village: Size) -> Cluster {
  Cluster.of(district, owners, mark_territory(owners, owners[village]), village)
    else panic("the village can leave")
}

test "a village takes along those that are reached only through it" {
  district = district_of([50, 5, 7, 5], fork, [0, 3])
  cluster = cluster_of(district, [0, 0, 0, 1], 1)
  expect cluster.villages == [1, 2] and cluster.sacks == 12
  expect cluster.bordering_officers(district, [0, 0, 0, 1]) == [1]
  expect cluster.moved_to(district, [0, 0, 0, 1], 1) == [0, 1, 1, 1]
}

test "a village that has another road to the depot stays" {
  district = district_of([50, 5, 7, 5], fork + [(0, 2)], [0, 3])
  expect cluster_of(district, [0, 0, 0, 1], 1).villages == [1]
}

test "cooperatives and side roads pull each other along" {
  // V2 is behind V1, and its partner V4 is in front of V5.
  roads = fork + [(0, 4), (4, 5), (0, 6)]
  owners: List<Size> = [0, 0, 0, 1, 0, 0, 0]
  district = district_of([1, 1, 1, 1, 1, 1, 1], roads, [0, 3], [[2, 4]])
  cluster = cluster_of(district, owners, 1)
  expect cluster.villages == [1, 2, 4, 5]
  expect cluster.moved_to(district, owners, 1) is none

  linked = district_of([1, 1, 1, 1, 1, 1, 1], roads + [(3, 5)], [0, 3], [[2, 4]])
  expect cluster_of(linked, owners, 1).moved_to(linked, owners, 1) == [0, 1, 1, 1, 1, 1, 0]
}

test "a depot can't leave, and nor can the road to its cooperative" {
  district = district_of([1, 1, 1, 1], line, [0, 3], [[0, 2]])
  expect Cluster.of(district, [0, 0, 0, 1], [true, true, true, false], each(0, 1, 2)) is none
}
