// Picks out the points of a survey that are well outside the pond. A search of the triangles would
// have to cross the pond, and go around its whole rim, to be sure of each one.
import ./cover { along_rim, around_rim, is_in_pond, spot_of }
import ./geometry { Point, bank_tolerance, turn }
import ./mesh { Mesh, Side }
import ./surface { Surface }

const max_strips = 1024

// A point that's within the tolerance of a bank's line is at most this far from one of its edges.
const strip_margin = 2 * bank_tolerance

// For each point, whether it's outside the pond, and too far from the rim to bend it.
pub fn far_outside(surface: Surface, points: [Point]) -> List<Bool> {
  claim result.size == points.size
  claim every at, point in points {
    if result[at] { not is_in_pond(surface.mesh, spot_of(point)) }
  }

  mesh = surface.mesh
  rim = mesh.sides.filter(side => side.twin is none)
  prove every point: Point {
    turns_of(mesh, rim, point) == around_rim(mesh, :turns(spot_of(point)))
  }

  strips = Strips(rim.map(side => mesh.points[side.from]))
  nearby = List.filled_by(strips.count, strip => sides_in(mesh, rim, strips, strip))
  points.map(point => is_clear_of(mesh, nearby[strips.at(point.y)], point))
}

// The pond is cut into strips that run east and west, so that a point is only compared with the few
// sides of the rim that overlap its own.
data Strips { south: Int, width: Int, count: Size } where width > 0 and count > 0

fn Strips.new(corners: [Point]) -> Strips {
  ys = corners.map(corner => corner.y)
  south = ys.min() else panic("a surface has a rim")
  north = ys.max() else panic("a surface has a rim")
  count = min(corners.size, max_strips)
  Strips { south, width: (north - south) / count + 1, count }
}

// The first strip and the last also take in all that's beyond them.
fn Strips.at(self, y: Int) -> Int { Int(min(max(i128(y) - @south, 0) / @width, @count - 1)) }

// How many times some of the rim's sides go around a point.
spec fn turns_of(mesh: Mesh, sides: [Side], point: Point) -> Int {
  sides.sum(side => along_rim(:turns(spot_of(point)), mesh.points, side))
}

fn sides_in(mesh: Mesh, rim: [Side], strips: Strips, strip: Int) -> List<Side> {
  claim every side in result { rim.has(side) }
  claim every point: Point {
    if strips.at(point.y) == strip { turns_of(mesh, result, point) == turns_of(mesh, rim, point) }
  }

  rim.filter(side => overlaps_strip(mesh, side, strips, strip))
}

fn overlaps_strip(mesh: Mesh, side: Side, strips: Strips, strip: Int) -> Bool {
  claim every point: Point {
    if strips.at(point.y) == strip and not result {
      along_rim(:turns(spot_of(point)), mesh.points, side) == 0
    }
  }

  (a, b) = (mesh.points[side.from], mesh.points[side.to])
  strips.at(min(a.y, b.y) - strip_margin) <= strip <= strips.at(max(a.y, b.y) + strip_margin)
}

fn is_clear_of(mesh: Mesh, sides: [Side], point: Point) -> Bool {
  claim if result and sides.all(side => side.twin is none) { turns_of(mesh, sides, point) == 0 }

  sides.sum(side => crossing_west(mesh, side, point)) == 0
    and not sides.any(
      side => mesh.stretch_ends(side) is some((start, end)) and point.is_along(start, end)
    )
}

// 1 if a side passes due west of the point going south, and -1 if it does so going north.
fn crossing_west(mesh: Mesh, side: Side, point: Point) -> Int {
  claim if side.twin is none {
    result == along_rim(:turns(spot_of(point)), mesh.points, side)
  }

  (a, b) = (mesh.points[side.from], mesh.points[side.to])
  Int(b.y <= point.y < a.y and turn(a, b, point) > 0)
    - Int(a.y <= point.y < b.y and turn(a, b, point) < 0)
}
