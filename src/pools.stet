// Which parts of the brine are connected. A point is wet if it's below the level. The wet part of
// a triangle is one piece that holds its wet corners, so the pools are the groups of wet points
// that edges connect.
import graph { UnionFind }
import ./brine { liters_at }
import ./facet { Facet, volume_never_falls, volume_of, volume_per_liter }
import ./geometry { Height, Point }
import ./mesh { sides_of }
import ./surface { Surface }
import ./volume { Holding, facets_of, holdings, liters_never_fall, liters_of }

part proofs/pools

// A pool is named by its deepest point. `floor` has the triangles that it stands on.
pub data Pool { deepest: Point, holding: Holding, floor: ProofOnly<List<Facet>> }

// A pool runs into a deeper one once the level passes the sill.
pub data Join { pool: Point, deeper: Point, sill: Point }

// How many pools there are at a level, and how they differ from those at the level before.
pub data PoolChanges { count: Int, formed: List<Point>, joins: List<Join> }

pub fn changes(surface: Surface, levels: [Height]) -> List<PoolChanges> {
  require levels.is_sorted()

  var basins = Basins(surface)
  levels.map(level => basins.rise_to(level))
}

// The deepest pool comes first.
pub fn at_level(surface: Surface, level: Height) -> List<Pool> {
  // Each pool holds the brine over its own floor, and each wet triangle is in just one floor.
  claim every pool in result {
    pool.holding.level == level
      and pool.holding.liters == liters_of(pool.floor, level)
      and pool.holding.liters >= 0
  }

  claim every facet: Facet {
    result.sum(pool => pool.floor.count_of(facet))
      == if facet.low < level { facets_of(surface).count_of(facet) } else { 0 }
  }

  // So they add up to the table's volume, give or take half a liter for each rounding.
  claim {
    excess = result.sum(pool => pool.holding.liters) - liters_at(surface.mesh, level)
    -(result.size + 1) <= 2 * excess <= result.size + 1
  }

  var basins = Basins(surface)
  _ = basins.rise_to(level)
  floors = floors_of(surface, facets_of(surface), edit basins, level)
  pools = floors.map(floor => pool_on(floor.value, basins.points[floor.key], level))
  proof same_floors(floors, pools, level)
  proof roundings_add_up(pools, level)
  pools
}

// Groups the wet triangles by the rank of their pool's deepest point, lowest first.
fn floors_of(
  surface: Surface,
  facets: [Facet],
  edit basins: Basins,
  level: Height,
) -> List<MapEntry<Rank, List<Facet>>> {
  claim are_shared_out(facets, result, level)

  var floors = Map<Rank, List<Facet>>()
  for triangle, facet in facets {
    invariant are_shared_out(facets[..triangle], floors.entry_list(), level)

    prove volume_in(facets[..triangle + 1], level)
      == volume_in(facets[..triangle], level) + volume_of(facet, level)
    if facet.low >= level { continue }
    corners = sides_of(3 * triangle).map(side => basins.ranks[surface.mesh.sides[side].from])
    lowest = min(corners[0], min(corners[1], corners[2]))
    add_to_floor(edit floors, basins.pools.find(lowest), facet)
  }

  floors.entry_list().sorted_by(floor => floor.key)
}

fn add_to_floor(edit floors: Map<Rank, List<Facet>>, pool: Rank, facet: Facet) {
  claim every level: Height {
    floors.entry_list().sum(floor => volume_in(floor.value, level))
      == (old floors).entry_list().sum(floor => volume_in(floor.value, level))
        + volume_of(facet, level)
  }

  claim every each: Facet {
    floors.entry_list().sum(floor => floor.value.count_of(each))
      == (old floors).entry_list().sum(floor => floor.value.count_of(each)) + Int(each == facet)
  }

  floors.get_or_insert(pool, []).push(facet)
}

fn pool_on(floor: [Facet], deepest: Point, level: Height) -> Pool {
  claim result.floor == floor and result.holding.level == level
  claim result.holding.liters == liters_of(floor, level) and result.holding.liters >= 0 by {
    liters_never_fall(floor, level, level)
  }

  Pool { deepest, holding: holdings(floor, [level])[0], floor: proof_only(floor) }
}

// A point's place when they're sorted by height. A set's root is its smallest member, and so is the
// pool's deepest point.
type Rank = Size

data Edge { upper: Rank, lower: Rank }

type Basins {
  points: List<Point>,    // by rank
  ranks: List<Rank>,      // by the point's number in the surface
  dry_edges: List<Edge>,  // highest first
  pools: UnionFind = UnionFind(),
  wet_count: Size = 0,
  pool_count: Int = 0,
}

fn Basins.new(surface: Surface) -> Basins {
  points = surface.mesh.points
  by_height =
    List.filled_by(points.size, id => id).sorted_by(id => (points[id].z, points[id].spot()))
  var ranks: List<Rank> = List.filled(points.size, 0)
  for rank, id in by_height { ranks[id] = rank }

  var dry_edges = List<Edge>()
  for side in surface.mesh.sides {
    (a, b) = (ranks[side.from], ranks[side.to])
    if a > b or side.twin is none { dry_edges.push(Edge { upper: max(a, b), lower: min(a, b) }) }
  }

  dry_edges.sort_by_int(edge => -edge.upper)
  Basins { points: by_height.map(id => points[id]), ranks, dry_edges }
}

fn Basins.rise_to(edit self, level: Height) -> PoolChanges {
  was_wet = @wet_count
  @wet_count = @points.partition_point(point => point.z < level)

  var joins = List<Join>(), formed = List<Point>()
  while @dry_edges.last() is some(edge) and edge.upper < @wet_count {
    (a, b) = (@pools.find(edge.upper), @pools.find(edge.lower))
    if @pools.union(a, b) and max(a, b) < was_wet {
      joins.push(Join {
        pool: @points[max(a, b)],
        deeper: @points[min(a, b)],
        sill: @points[edge.upper],
      })
    }

    @dry_edges.pop()
  }

  for rank in was_wet..@wet_count {
    if @pools.find(rank) == rank { formed.push(@points[rank]) }
  }

  @pool_count += formed.size - joins.size
  PoolChanges { count: @pool_count, formed, joins }
}
