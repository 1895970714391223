// Which parts of the brine are connected. A point is wet if it's below the level. The wet part of
// a triangle is one piece that holds its wet corners, so the pools are the groups of wet points
// that edges connect.
import graph { UnionFind }
import ./facet { Facet }
import ./geometry { Height, Point }
import ./mesh { sides_of }
import ./surface { Surface }
import ./volume { Holding, facets_of, holdings }

// A pool is named by its deepest point.
pub data Pool { deepest: Point, holding: Holding }

// A pool runs into a deeper one once the level passes the sill.
pub data Join { pool: Point, deeper: Point, sill: Point }

// How many pools there are at a level, and how they differ from those at the level before.
pub data PoolChanges { count: Int, formed: List<Point>, joins: List<Join> }

pub fn changes(surface: Surface, levels: [Height]) -> List<PoolChanges> {
  require levels.is_sorted()

  var basins = Basins(surface)
  levels.map(level => basins.rise_to(level))
}

// The deepest pool comes first.
pub fn at_level(surface: Surface, level: Height) -> List<Pool> {
  var basins = Basins(surface), floors = Map<Rank, List<Facet>>()
  _ = basins.rise_to(level)
  for triangle, facet in facets_of(surface) {
    if facet.low >= level { continue }
    corners = sides_of(3 * triangle).map(side => basins.ranks[surface.mesh.sides[side].from])
    lowest = min(corners[0], min(corners[1], corners[2]))
    floors.get_or_insert(basins.pools.find(lowest), []).push(facet)
  }

  floors.entry_list().sorted_by(floor => floor.key).map(floor => Pool {
    deepest: basins.points[floor.key],
    holding: holdings(floor.value, [level])[0],
  })
}

// A point's place when they're sorted by height. A set's root is its smallest member, and so is the
// pool's deepest point.
type Rank = Size

data Edge { upper: Rank, lower: Rank }

type Basins {
  points: List<Point>,    // by rank
  ranks: List<Rank>,      // by the point's number in the surface
  dry_edges: List<Edge>,  // highest first
  pools: UnionFind = UnionFind(),
  wet_count: Size = 0,
  pool_count: Int = 0,
}

fn Basins.new(surface: Surface) -> Basins {
  points = surface.mesh.points
  by_height =
    List.filled_by(points.size, id => id).sorted_by(id => (points[id].z, points[id].spot()))
  var ranks: List<Rank> = List.filled(points.size, 0)
  for rank, id in by_height { ranks[id] = rank }

  var dry_edges = List<Edge>()
  for side in surface.mesh.sides {
    (a, b) = (ranks[side.from], ranks[side.to])
    if a > b or side.twin is none { dry_edges.push(Edge { upper: max(a, b), lower: min(a, b) }) }
  }

  dry_edges.sort_by_int(edge => -edge.upper)
  Basins { points: by_height.map(id => points[id]), ranks, dry_edges }
}

fn Basins.rise_to(edit self, level: Height) -> PoolChanges {
  was_wet = @wet_count
  @wet_count = @points.partition_point(point => point.z < level)

  var joins = List<Join>(), formed = List<Point>()
  while @dry_edges.last() is some(edge) and edge.upper < @wet_count {
    (a, b) = (@pools.find(edge.upper), @pools.find(edge.lower))
    if @pools.union(a, b) and max(a, b) < was_wet {
      joins.push(Join {
        pool: @points[max(a, b)],
        deeper: @points[min(a, b)],
        sill: @points[edge.upper],
      })
    }

    @dry_edges.pop()
  }

  for rank in was_wet..@wet_count {
    if @pools.find(rank) == rank { formed.push(@points[rank]) }
  }

  @pool_count += formed.size - joins.size
  PoolChanges { count: @pool_count, formed, joins }
}
