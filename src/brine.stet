// What it means for a surface to hold so much brine. These terms are only for claims, and are
// worked out another way than in the code: the wet part of each triangle is cut off at the
// shoreline.
import ./cover { start_of }
import ./geometry { Point, area_of }
import ./mesh { Mesh }

// The volume over all the triangles, to the nearest liter.
pub spec fn liters_at(mesh: Mesh, level: Int) -> Int {
  liter = 6 * 1_000_000_000 * 1_000_000
  (volume_at(mesh, level) + liter / 2) / liter
}

pub spec fn volume_at(mesh: Mesh, level: Int) -> Int {
  range_list(0, mesh.sides.size / 3).sum(triangle => volume_over_triangle(mesh, triangle, level))
}

pub spec fn volume_over_triangle(mesh: Mesh, triangle: Int, level: Int) -> Int {
  volume_over(
    start_of(mesh, 3 * triangle),
    start_of(mesh, 3 * triangle + 1),
    start_of(mesh, 3 * triangle + 2),
    level,
  )
}

// Six times the volume over one triangle, in billionths of a cubic millimeter.
pub spec fn volume_over(a: Point, b: Point, c: Point, level: Int) -> Int {
  opaque
  area_of(a, b, c) * depth_over(level - a.z, level - b.z, level - c.z)
}

// Three times the mean depth over a triangle whose corners are this deep, rounded down to a
// billionth. A wet triangle adds its share of the whole one's area times its corners' depths.
pub spec fn depth_over(a: Int, b: Int, c: Int) -> Int {
  match (a > 0, b > 0, c > 0) {
    (false, false, false) => 0
    (true, false, false) => one_wet(a, b, c)
    (false, true, false) => one_wet(b, c, a)
    (false, false, true) => one_wet(c, a, b)
    (true, true, false) => two_wet(a, b, c)
    (false, true, true) => two_wet(b, c, a)
    (true, false, true) => two_wet(c, a, b)
    (true, true, true) => 1_000_000_000 * (a + b + c)
  }
}

// The shore cuts the wet corner's two edges, a / (a - b) and a / (a - c) of the way along.
pub spec fn one_wet(a: Int, b: Int, c: Int) -> Int {
  opaque

  require a > 0, b <= 0, c <= 0

  1_000_000_000 * a * a * a / ((a - b) * (a - c))
}

// The wet part is two triangles. One has both wet corners, and a share of b / (b - c). The other
// has only the first of them, and a / (a - c) of the rest.
pub spec fn two_wet(a: Int, b: Int, c: Int) -> Int {
  opaque

  require a > 0, b > 0, c <= 0

  1_000_000_000 * (b * (a - c) * (a + b) - c * a * a) / ((a - c) * (b - c))
}
