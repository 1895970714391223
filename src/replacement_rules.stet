// What `--replace` has to do. These terms are only for claims. The mesh that they call `patched` is
// the one that a plain `patch` would save.
import ./cover { point_at }
import ./geometry { Point, blocks, power_of, same_spot }
import ./mesh { Mesh, Side }

pub spec fn is_measured(survey: [Point], point: Point) -> Bool {
  any new in survey { same_spot(new, point) }
}

pub spec fn is_bank_point(mesh: Mesh, id: Int) -> Bool {
  any side in mesh.sides { side.is_bank() and (side.from == id or side.to == id) }
}

pub spec fn is_rim_point(mesh: Mesh, id: Int) -> Bool {
  any side in mesh.sides { side.twin is none and (side.from == id or side.to == id) }
}

pub spec fn is_floor_shot(patched: Mesh, survey: [Point], shot: Point) -> Bool {
  is_measured(survey, shot)
    and any id, point in patched.points { point == shot and not is_bank_point(patched, id) }
}

pub spec fn is_behind_bank(mesh: Mesh, shot: Point, point: Point) -> Bool {
  any side in mesh.sides {
    side.is_bank()
      and blocks(point_at(mesh.points, side.from), point_at(mesh.points, side.to), shot, point)
  }
}

// A shot on the floor supersedes an old point that's within reach, with no bank in between.
pub spec fn supersedes(
  patched: Mesh,
  survey: [Point],
  reach: Int,
  shot: Point,
  point: Point,
) -> Bool {
  opaque
  is_floor_shot(patched, survey, shot)
    and not is_measured(survey, point)
    and power_of(point, shot, shot) <= reach * reach
    and not is_behind_bank(patched, shot, point)
}

pub spec fn is_retired(patched: Mesh, survey: [Point], reach: Int, id: Int) -> Bool {
  not is_bank_point(patched, id) and any shot: Point {
    supersedes(patched, survey, reach, shot, point_at(patched.points, id))
  }
}

pub spec fn is_left(patched: Mesh, survey: [Point], reach: Int, id: Int) -> Bool {
  not is_bank_point(patched, id)
    and not is_measured(survey, point_at(patched.points, id))
    and not is_retired(patched, survey, reach, id)
}

// A point of an inner bank is raised if it's superseded, and lower than all that supersede it.
pub spec fn is_raised(patched: Mesh, survey: [Point], reach: Int, id: Int) -> Bool {
  point = point_at(patched.points, id)
  is_bank_point(patched, id)
    and not is_rim_point(patched, id)
    and (any shot: Point { supersedes(patched, survey, reach, shot, point) })
    and every shot: Point {
      if supersedes(patched, survey, reach, shot, point) { point.z < shot.z }
    }
}

// The height that a point has afterward is that of the lowest shot that supersedes it, or else
// its own.
pub spec fn is_new_height(patched: Mesh, survey: [Point], reach: Int, id: Int, z: Int) -> Bool {
  point = point_at(patched.points, id)
  if not is_raised(patched, survey, reach, id) { return z == point.z }
  (any shot: Point {
    supersedes(patched, survey, reach, shot, point) and shot.z == z
  })
    and every shot: Point {
      if supersedes(patched, survey, reach, shot, point) { z <= shot.z }
    }
}

pub spec fn becomes(patched: Mesh, survey: [Point], reach: Int, id: Int, now: Point) -> Bool {
  opaque
  not is_retired(patched, survey, reach, id)
    and same_spot(now, point_at(patched.points, id))
    and is_new_height(patched, survey, reach, id, now.z)
}

// Each point that isn't retired is there at its new height, and no other is.
pub spec fn has_new_floor(patched: Mesh, survey: [Point], reach: Int, after: [Point]) -> Bool {
  (every id in 0..patched.points.size {
    is_retired(patched, survey, reach, id)
      or any now in after { becomes(patched, survey, reach, id, now) }
  })
    and every now in after {
      any id in 0..patched.points.size { becomes(patched, survey, reach, id, now) }
    }
}

// Whatever is superseded, the banks have the same edges on the map, and the same lines as first
// marked. No edge is lower, and the rim's are just as they were.
pub spec fn only_raises_inner_banks(patched: Mesh, after: Mesh) -> Bool {
  (every was in patched.sides {
    if was.is_bank() {
      any now in after.sides { stands_for(patched, was, after, now) }
    }
  })
    and (every now in after.sides {
      if now.is_bank() {
        any was in patched.sides { stands_for(patched, was, after, now) }
      }
    })
    and after.stretches.size == patched.stretches.size
    and every id, stretch in patched.stretches {
      same_spot(
        point_at(after.points, after.stretches[id].start),
        point_at(patched.points, stretch.start),
      )
        and same_spot(
          point_at(after.points, after.stretches[id].end),
          point_at(patched.points, stretch.end),
        )
    }
}

spec fn stands_for(patched: Mesh, was: Side, after: Mesh, now: Side) -> Bool {
  is_rim = was.twin is none
  now.stretch == was.stretch
    and (now.twin is none) == is_rim
    and is_no_lower(point_at(patched.points, was.from), point_at(after.points, now.from), is_rim)
    and is_no_lower(point_at(patched.points, was.to), point_at(after.points, now.to), is_rim)
}

pub spec fn is_no_lower(was: Point, now: Point, is_rim: Bool) -> Bool {
  same_spot(was, now) and if is_rim { now.z == was.z } else { now.z >= was.z }
}
