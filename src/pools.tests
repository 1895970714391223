import random
import ./model
import ./outline
import ./patch { patch }
import ./samples { at, fine, random_pond, square }

test "two hollows are separate until the level is above their sill" {
  rim = outline.triangulate([at(0, 0, 9), at(3000, 0, 9), at(3000, 1000, 9), at(0, 1000, 9)])
  (west, sill, east) = (at(1000, 500, 0), at(1500, 500, 6), at(2000, 500, 3))
  expect changes(patch(rim, [west, sill, east]).surface, [0, 3, 4, 6, 7]) == [
    PoolChanges { count: 0, formed: [], joins: [] },
    PoolChanges { count: 1, formed: [west], joins: [] },
    PoolChanges { count: 2, formed: [east], joins: [] },
    PoolChanges { count: 2, formed: [], joins: [] },
    PoolChanges { count: 1, formed: [], joins: [Join { pool: east, deeper: west, sill }] },
  ]
}

test "a flat floor is one pool" {
  expect at_level(Surface(square()), 0).is_empty()
  expect at_level(Surface(square()), 1).map(pool => pool.deepest) == [at(0, 0)]
}

fn deepest_of(triangles: [List<Point>]) -> Point {
  triangles.flat_map(corners => corners).min_by(p => (p.z, p.x, p.y)) else panic("a pool is wet")
}

test "the pools, their volumes and their changes agree with the model" (seed: u64) {
  var rng = random.new(seed), before = Set<Point>()
  pond = random_pond(edit rng, fine(100_000))
  var levels: List<Height> = List.filled_by(5, _ => rng.below(22))
  levels.sort()
  for row, change in changes(pond, levels) {
    level = levels[row]
    volumes = Map.of(model.pools(pond.mesh, level), floor => {
      (deepest_of(floor), floor.sum(corners => model.brine_over(corners, level).1))
    })

    pools = at_level(pond, level)
    now = Set.of(volumes.keys())
    expect Set.of(pools.map(pool => pool.deepest)) == now
    for pool in pools {
      volume = volumes.get(pool.deepest) else panic("the sets are equal")
      expect (F64(Int(pool.holding.liters)) - volume / 1e6).abs() < 0.5001
    }

    expect pools.map(pool => (pool.deepest.z, pool.deepest.x, pool.deepest.y)).is_sorted()
    expect change.count == now.size and pools.size == now.size
    expect Set.of(change.formed) == now.difference(before)
    expect Set.of(change.joins.map(join => join.pool)) == before.difference(now)
    before = now
  }
}

// The deepest point of the model's pool that's over a wet point.
fn pool_over(floors: [List<List<Point>>], point: Point) -> Point? {
  floors
    .first_where(floor => floor.any(corners => corners.has(point)))
    .map(floor => deepest_of(floor))
}

test "two pools are apart at their sill's level, and one just above it" (seed: u64) {
  var rng = random.new(seed)
  pond = random_pond(edit rng, fine(100_000))
  for change in changes(pond, [3, 6, 9, 15, 21]) {
    for join in change.joins {
      at_sill = model.pools(pond.mesh, join.sill.z)
      above = model.pools(pond.mesh, join.sill.z + 1)
      expect join.pool != join.deeper and join.deeper.z <= join.pool.z
      expect pool_over(at_sill, join.pool) == join.pool
        and pool_over(at_sill, join.deeper) == join.deeper
      expect pool_over(above, join.deeper) == pool_over(above, join.pool)
      expect pool_over(above, join.sill) == pool_over(above, join.pool)
    }
  }
}

test "a pool joins its neighbor, which needn't be the deepest in the pond" {
  rim = outline.triangulate([at(0, 0, 9), at(600, 0, 9), at(600, 900, 9), at(0, 900, 9)])
  (middle, sill, east) = (at(300, 450, 1), at(350, 450, 4), at(400, 450, 2))
  pond = patch(rim, [at(200, 450, 0), at(250, 450, 8), middle, sill, east, at(450, 450, 5)]).surface
  expect changes(pond, [3, 7])[1].joins == [Join { pool: east, deeper: middle, sill }]
}
