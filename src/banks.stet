// What it means for a mesh to have its banks. These terms are only for claims.
import ./cover { point_at }
import ./geometry { lies_along, lies_on }
import ./mesh { Mesh, Side, StretchId, keeps_spots }

part proofs/banks

// Each marked edge belongs to a stretch, and its ends are within 50 mm of its first line.
pub spec fn stretches_follow_lines(mesh: Mesh) -> Bool {
  every side in mesh.sides {
    if side.stretch is some(stretch) {
      is_by_stretch(mesh, stretch, side.from) and is_by_stretch(mesh, stretch, side.to)
    }
  }
}

pub spec fn is_by_stretch(mesh: Mesh, stretch: Int, point: Int) -> Bool {
  mesh.stretches.get(stretch) is some(marked)
    and mesh.points.get(marked.start) is some(start)
    and mesh.points.get(marked.end) is some(end)
    and mesh.points.get(point) is some(found)
    and lies_along(found, start, end)
}

// Each stretch's own edges lead from one of its ends to the other.
pub spec fn stretches_are_unbroken(mesh: Mesh) -> Bool {
  every id, stretch in mesh.stretches { is_reached(mesh.sides, id, stretch.start, stretch.end) }
}

spec data Steps { count: Int }

pub spec fn is_reached(sides: [Side], stretch: Int, from: Int, to: Int) -> Bool {
  opaque
  any steps: Steps { leads(sides, stretch, from, to, steps.count) }
}

// At most so many of a stretch's edges lead from one point to the other, whichever way they run.
spec fn leads(sides: [Side], stretch: Int, from: Int, to: Int, steps: Int) -> Bool {
  decreases steps

  from == to
    or (steps > 0 and any side in sides {
      side.stretch is some(id)
        and id == stretch
        and (side.from == to or side.to == to)
        and leads(sides, stretch, from, if side.to == to { side.from } else { side.to }, steps - 1)
    })
}

// A side runs between these points, is in the same stretch as `like`, and is on the rim if that is.
pub spec fn runs(side: Side, from: Int, to: Int, like: Side) -> Bool {
  side.from == from
    and side.to == to
    and side.stretch == like.stretch
    and (side.twin is none) == (like.twin is none)
}

pub spec fn is_like(side: Side, like: Side) -> Bool { runs(side, like.from, like.to, like) }

// Whether an edge of the same stretch as `like` runs from one point to the other.
pub spec fn has_bank(sides: [Side], from: Int, to: Int, like: Side) -> Bool {
  any side in sides { runs(side, from, to, like) }
}

// Every bank edge is still there, whole and in the same stretch.
pub spec fn keeps_banks(before: [Side], after: [Side]) -> Bool {
  every side in before {
    if side.is_bank() { has_bank(after, side.from, side.to, side) }
  }
}

// Two meshes have the same banks, edge for edge, however their points are numbered.
pub spec fn has_same_banks(before: Mesh, after: Mesh) -> Bool {
  (every was in before.sides {
    if was.is_bank() {
      any now in after.sides { is_same_edge(before, was, after, now) }
    }
  })
    and (every now in after.sides {
      if now.is_bank() {
        any was in before.sides { is_same_edge(before, was, after, now) }
      }
    })
    and after.stretches.size == before.stretches.size
    and every id, stretch in before.stretches {
      point_at(after.points, after.stretches[id].start) == point_at(before.points, stretch.start)
        and point_at(after.points, after.stretches[id].end) == point_at(before.points, stretch.end)
    }
}

spec fn is_same_edge(before: Mesh, was: Side, after: Mesh, now: Side) -> Bool {
  now.stretch == was.stretch
    and (now.twin is none) == (was.twin is none)
    and point_at(after.points, now.from) == point_at(before.points, was.from)
    and point_at(after.points, now.to) == point_at(before.points, was.to)
}

// Every bank edge is still in its stretch, whole or as two halves that meet at the one new point.
// The list of stretches that a surface is checked against only grows.
pub spec fn keeps_or_divides_banks(before: Mesh, after: Mesh) -> Bool {
  added = before.points.size
  before.stretches.is_prefix_of(after.stretches) and every side in before.sides {
    if side.is_bank() {
      has_bank(after.sides, side.from, side.to, side)
        or (has_bank(after.sides, side.from, added, side)
          and has_bank(after.sides, added, side.to, side))
    }
  }
}

// The same after any number of edits: every bank edge is still in its stretch, whole or as a row
// of pieces that meet at new points.
pub spec fn keeps_bank_edges(before: Mesh, after: Mesh) -> Bool {
  before.stretches.is_prefix_of(after.stretches) and every side in before.sides {
    if side.is_bank() {
      is_in_pieces(after, side.from, side.to, side, before.points.size)
    }
  }
}

// An edge is there, though the points from number `first` on may each have divided it or a piece.
spec fn is_in_pieces(mesh: Mesh, from: Int, to: Int, like: Side, first: Int) -> Bool {
  decreases mesh.points.size - first

  if first >= mesh.points.size { return has_bank(mesh.sides, from, to, like) }
  is_in_pieces(mesh, from, to, like, first + 1)
    or (is_in_pieces(mesh, from, first, like, first + 1)
      and is_in_pieces(mesh, first, to, like, first + 1))
}

// Stretches lead from `start` as far as `reached`, and meet exactly on the way to `end`.
pub spec fn is_straight_bank(mesh: Mesh, start: Int, end: Int, reached: Int) -> Bool {
  opaque
  any steps: Steps { leads_straight(mesh, start, end, reached, steps.count) }
}

spec fn leads_straight(mesh: Mesh, start: Int, end: Int, reached: Int, steps: Int) -> Bool {
  decreases steps

  reached == start
    or (steps > 0 and any before in 0..mesh.points.size {
      is_on_way(mesh, before, reached, end) and leads_straight(mesh, start, end, before, steps - 1)
    })
}

pub spec fn is_on_way(mesh: Mesh, from: Int, to: Int, end: Int) -> Bool {
  opaque
  mesh.points.get(from) is some(here)
    and mesh.points.get(to) is some(there)
    and mesh.points.get(end) is some(target)
    and lies_on(there, here, target)
    and are_in_one_stretch(mesh, from, to)
}

// Both points are part of one stretch, however it's been bent between them.
pub spec fn are_in_one_stretch(mesh: Mesh, from: Int, to: Int) -> Bool {
  any stretch: StretchId {
    is_in_stretch(mesh, stretch, from) and is_in_stretch(mesh, stretch, to)
  }
}

pub spec fn is_in_stretch(mesh: Mesh, stretch: StretchId, point: Int) -> Bool {
  any side in mesh.sides {
    side.stretch == stretch and (side.from == point or side.to == point)
  }
}
