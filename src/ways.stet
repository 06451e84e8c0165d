// Searches outward from an officer's depot, along the ways on which they'd gain the fewest
// villages.
import graph
import ./district { District }

// Whether an officer has a village already, would have to gain it, or can't go through it.
pub type Access = own | gained | barred

pub type Ways { search: graph.Search }

pub fn Ways.new(district: District, officer: Size) -> Ways {
  var search = graph.Search(district.villages.size)

  // allow(slow-guard): the list has one item
  search.start([graph.Step { to: district.officers[officer].depot, cost: 0 }])
  Ways { search }
}

// The next village, and how many are gained on the way to it. Those with the fewest come first.
pub fn Ways.next(edit self, district: District, access: fn(Size) -> Access) -> (Size, Int)? {
  (village, gained_count) = try @search.next()
  for to in district.neighbours[village] {
    cost: u32 = match access(to) {
      :own => 0
      :gained => 1
      :barred => continue
    }

    _ = @search.relax(graph.Step { to, cost })
  }

  (village, gained_count)
}

// The villages from the depot to one that `next` has returned, in order.
pub fn Ways.to(self, village: Size) -> List<Size> {
  path = @search.paths.path(village) else panic("the search has reached this village")
  path.nodes.map(at => Size(at))
}
