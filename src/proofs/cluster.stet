// Why trying each officer on a cluster's border finds just the moves that `is_cluster_move` allows.
part of cluster

// A village's cluster moves are just the valid plans in which another officer has its cluster.
pub proof fn cluster_makes_move(
  district: District,
  owners: [Size],
  village: Int,
  cluster: Cluster,
  taker: Int,
  next: [Size],
) {
  require cluster.is_of(district, owners, village), taker != cluster.giver
  require cluster.is_moved(owners, taker, next), is_valid(district, next)
  claim is_cluster_move(district, owners, village, next) and next[village] == taker
}

pub proof fn move_takes_cluster(
  district: District,
  owners: [Size],
  village: Int,
  cluster: Cluster,
  next: [Size],
) {
  require is_valid(district, owners), cluster.is_of(district, owners, village)
  require is_cluster_move(district, owners, village, next)
  claim cluster.is_moved(owners, next[village], next)
  claim borders(district, owners, cluster.villages, next[village])
  claim load_of(district, next, cluster.giver)
    == load_of(district, owners, cluster.giver) - cluster.sacks
  claim load_of(district, next, next[village])
    == load_of(district, owners, next[village]) + cluster.sacks

  taker = next[village]
  prove can_spare(district, owners, village, territory_of(next, cluster.giver))
  prove is_part_of(cluster.remainder, territory_of(next, cluster.giver))
  route_crosses(
    district,
    territory_of(next, taker),
    territory_of(owners, taker),
    district.officers[taker].depot,
    village,
  )
}
