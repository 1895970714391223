// Ponds that the tests of several modules share.
import random
import ./bank_line
import ./contact { find_contact }
import ./geometry { Coordinate, Height, Point }
import ./mesh { MarkedStretch, Mesh, SideId }
import ./outline
import ./patch { patch }
import ./surface { Surface }

pub fn at(x: Coordinate, y: Coordinate, z: Height = 0) -> Point { Point { x, y, z } }

// A square meter, with sides 2 and 3 as its diagonal from point 0 to point 2.
pub fn square() -> Mesh {
  Mesh.of_triangles(
    [at(0, 0), at(1000, 0), at(1000, 1000), at(0, 1000)],
    [[0, 1, 2], [0, 2, 3]],
  ) catch _ {
    panic("the square is sound")
  }
}

// Makes an edge a stretch by itself, unless it's part of one.
pub fn mark_edge(edit mesh: Mesh, side: SideId) {
  edge = mesh.sides[side]
  if not edge.is_bank() {
    mesh.mark_stretch(MarkedStretch { start: edge.from, end: edge.to }, [side])
  }
}

// A square of `width` by `width` spots, which are `spacing` millimeters apart.
pub data Grid { width: Int, spacing: Int = 1 }

// In a narrow grid, many points line up or coincide. With this spacing, a bank takes in the points
// up to two spots away, and the rest are floor.
pub fn coarse(width: Int) -> Grid { Grid { width, spacing: 25 } }

// With this spacing, a bank takes in few points but those that are exactly on it.
pub fn sparse(width: Int) -> Grid { Grid { width, spacing: 1000 } }

// With this spacing, a narrow grid is all within 50 mm of its banks.
pub fn fine(width: Int) -> Grid { Grid { width } }

pub fn Grid.at(self, x: Int, y: Int, z: Height = 0) -> Point { at(@spacing * x, @spacing * y, z) }

pub fn random_point(edit rng: random.Rng, grid: Grid) -> Point {
  grid.at(rng.below(grid.width), rng.below(grid.width), rng.below(20))
}

// An outline with deep bays, made by adding corners wherever they leave it simple.
pub fn random_outline(edit rng: random.Rng, grid: Grid) -> List<Point> {
  far = grid.width - 1
  var ring: List<Point> = [grid.at(0, 0, 20), grid.at(far, 1, 20), grid.at(1, far, 20)]
  for _ in 0..rng.below(80) {
    place = rng.below(ring.size)
    ring.insert(place, random_point(edit rng, grid))
    if find_contact(ring) is not none { _ = ring.remove(place) }
  }

  ring
}

// Up to 60 points, no two at the same spot.
pub fn random_survey(edit rng: random.Rng, grid: Grid) -> List<Point> {
  points = List.filled_by(rng.below(60), _ => random_point(edit rng, grid))
  Map.of(points, point => (point.spot(), point)).values()
}

// A bumpy pond whose heights run from 0 to 20, so that many are equal.
pub fn random_pond(edit rng: random.Rng, grid: Grid) -> Surface {
  empty = outline.triangulate(random_outline(edit rng, grid))
  patch(empty, random_survey(edit rng, grid)).surface
}

// A bumpy pond with a few dikes, which may be open or closed. Every other one is a square, since
// the bays of the rest leave little floor.
pub fn random_diked_pond(edit rng: random.Rng, grid: Grid) -> Surface {
  far = grid.width - 1
  corners: List<Point> = [grid.at(0, 0), grid.at(far, 0), grid.at(far, far), grid.at(0, far)]
  var pond =
    outline.triangulate(if rng.below(2) == 0 { corners } else { random_outline(edit rng, grid) })
  for _ in 0..rng.below(6) {
    line = List.filled_by(2 + rng.below(2), _ => random_point(edit rng, grid))
    pond = bank_line.mark(pond, line) catch _ { continue }
  }

  patch(pond, random_survey(edit rng, grid)).surface
}
