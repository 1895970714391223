// The table of volume by level.
import ./brine { liters_at }
import ./geometry { Height, Point }
import ./pools { PoolChanges }
import ./surface { Surface, is_brim, is_deepest }
import ./volume { Holding, facets_of, holdings, liters_never_fall }

pub type Step = Int where it > 0

// The two lists have an item for each row. `brim` is where the pond overflows.
pub data LevelTable { holdings: List<Holding>, pool_changes: List<PoolChanges>, brim: Point }

// Whether a table that runs from `bottom` to `top` should have a row for a level.
pub spec fn is_row(level: Int, bottom: Int, brim: Int, top: Int, step: Step) -> Bool {
  level <= top
    and (level == bottom
      or level == brim
      or level == top
      or (level >= bottom and level.floor_mod(step) == 0))
}

// The table runs from the deepest point to `top`, or else to the brim.
pub fn LevelTable.new(surface: Surface, step: Step, top: Height?) -> LevelTable {
  claim every one in result.holdings {
    every other in result.holdings {
      if one.level <= other.level { 0 <= one.liters <= other.liters }
    }
  }

  claim every row in result.holdings { row.liters == liters_at(surface.mesh, row.level) }
  claim is_brim(surface.mesh, result.brim)
  claim any deepest in surface.mesh.points {
    is_deepest(surface.mesh, deepest) and every level: Height {
      (any row in result.holdings { row.level == level })
        == is_row(level, deepest.z, result.brim.z, top else result.brim.z, step)
    }
  }

  claim every at in 1..result.holdings.size {
    result.holdings[at - 1].level < result.holdings[at].level
  }

  brim = surface.brim()
  levels = row_levels(surface.deepest().z, brim.z, top else brim.z, step)
  facets = facets_of(surface)
  rows = holdings(facets, levels)
  prove every one in rows {
    every other in rows {
      if one.level <= other.level { 0 <= one.liters <= other.liters }
    }
  } by {
    liters_never_fall(facets, one.level, other.level)
  }

  LevelTable { holdings: rows, pool_changes: pools.changes(surface, levels), brim }
}

// The rows between the ends are at multiples of the step, so that each month's table lines up with
// the last.
fn row_levels(bottom: Height, brim: Height, top: Height, step: Step) -> List<Height> {
  claim every level: Height { result.has(level) == is_row(level, bottom, brim, top, step) }
  claim every at in 1..result.size { result[at - 1] < result[at] }

  var levels: List<Height> = [bottom, brim, top].filter(level => level <= top)
  for multiple in bottom.ceil_div(step)..top.floor_div(step) + 1 {
    invariant every level: Height {
      levels.has(level)
        == (is_row(level, bottom, brim, top, step)
          and (level == bottom
            or level == brim
            or level == top
            or level.floor_div(step) < multiple))
    }

    levels.push(multiple * step)
  }

  levels.sort()
  levels.dedup()
  levels
}

test "there's a row for the bottom, the brim, the top and each step between" {
  expect row_levels(-25, 13, 31, 10) == [-25, -20, -10, 0, 10, 13, 20, 30, 31]
  expect row_levels(0, 20, 20, 10) == [0, 10, 20]
  expect row_levels(1, 20, 5, Int.max_value()) == [1, 5]
  expect row_levels(0, 20, -7, 10) == [-7]
}
