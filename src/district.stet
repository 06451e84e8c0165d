// A buying district: its villages, roads, officers and cooperatives. Each is known by its position
// in the district's list of them.

pub type Sacks = Int where it >= 0, "can't be negative"

pub data Village { name: Text, sacks: Sacks, cooperative: Size? = none }
pub data Officer { name: Text, depot: Size }

// A road runs both ways.
pub data Road { from: Size, to: Size }

pub type District {
  pub readonly villages: List<Village>,
  pub readonly roads: List<Road>,
  pub readonly officers: List<Officer>,
  pub readonly cooperatives: List<Text>,
  pub readonly neighbours: List<List<Size>>,  // For each village, those that are one road away.
  pub readonly members: List<List<Size>>,     // For each cooperative, its villages.
}
  claim @officers.size > 0
  claim @neighbours.size == @villages.size
  claim lists_roads(@neighbours, @roads)
  claim lists_members(@members, @villages)

pub spec fn has_road(roads: [Road], a: Int, b: Int) -> Bool {
  any road in roads {
    (road.from == a and road.to == b) or (road.from == b and road.to == a)
  }
}

spec fn lists_roads(neighbours: [List<Size>], roads: [Road]) -> Bool {
  every a in 0..neighbours.size {
    every b: Size { neighbours[a].has(b) == has_road(roads, a, b) }
  }
}

spec fn lists_members(members: [List<Size>], villages: [Village]) -> Bool {
  every cooperative in 0..members.size {
    every village: Size {
      members[cooperative].has(village)
        == (village < villages.size
          and villages[village].cooperative is some(own)
          and own == cooperative)
    }
  }
}

pub fn District.new(
  take villages: List<Village>,
  take roads: List<Road>,
  take officers: List<Officer>,
  take cooperatives: List<Text>,
) -> District {
  require officers.size > 0
  claim result.villages == villages and result.roads == roads
  claim result.officers == officers and result.cooperatives == cooperatives

  neighbours = neighbours_of(villages.size, roads)
  members = members_of(cooperatives.size, villages)
  District { villages, roads, officers, cooperatives, neighbours, members }
}

fn neighbours_of(village_count: Size, roads: [Road]) -> List<List<Size>> {
  claim result.size == village_count and lists_roads(result, roads)

  var neighbours = List.filled(village_count, List<Size>())
  for road in roads {
    neighbours[road.from].push(road.to)
    neighbours[road.to].push(road.from)
  }

  neighbours
}

fn members_of(cooperative_count: Size, villages: [Village]) -> List<List<Size>> {
  claim lists_members(result, villages)

  var members = List.filled(cooperative_count, List<Size>())
  for at, village in villages {
    if village.cooperative is some(cooperative) { members[cooperative].push(at) }
  }

  members
}

pub spec fn District.share_cooperative(self, a: Int, b: Int) -> Bool {
  0 <= a < @villages.size
    and 0 <= b < @villages.size
    and @villages[a].cooperative is not none
    and @villages[a].cooperative == @villages[b].cooperative
}

// A village, and the rest of its cooperative if it has one.
pub fn District.group(self, village: Size) -> List<Size> {
  claim every other: Size {
    result.has(other) == (other == village or @share_cooperative(village, other))
  }

  if @villages[village].cooperative is some(cooperative) {
    @members[cooperative]
  } else {
    [village]
  }
}

// The first village of a village's cooperative, which stands for all of it. A village with no
// cooperative is its own anchor.
pub fn District.anchor(self, village: Size) -> Size {
  claim result == village or @share_cooperative(village, result)

  if @villages[village].cooperative is some(cooperative) {
    @members[cooperative][0]
  } else {
    village
  }
}

// The anchor of each cooperative that has a village, in the cooperatives' order.
pub fn District.anchors(self) -> List<Size> { @members.filter_map(villages => villages.first()) }
