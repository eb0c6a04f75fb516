// Which cluster holds each square.
import ./cluster { Cluster }
import ./grid { Square }

// The position of the cluster that each square is in.
pub fn find_holders(clusters: [Cluster]) -> Map<Square, Size> {
  claim are_holders(result, clusters)

  var holders = Map<Square, Size>()
  for at, cluster in clusters {
    for entry in cluster.squares { holders[entry.square] = at }
  }

  holders
}

pub spec fn holds(cluster: Cluster, square: Square) -> Bool {
  any entry in cluster.squares { entry.square == square }
}

pub spec fn are_holders(holders: Map<Square, Size>, clusters: [Cluster]) -> Bool {
  (every square, at in holders { at < clusters.size and holds(clusters[at], square) })
    and every cluster in clusters {
      every entry in cluster.squares { holders.has(entry.square) }
    }
}

pub spec fn share_no_square(clusters: [Cluster]) -> Bool {
  every i in 0..clusters.size {
    every j in 0..i {
      every a in clusters[j].squares {
        every b in clusters[i].squares { a.square != b.square }
      }
    }
  }
}
