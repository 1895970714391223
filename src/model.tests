// Slow, plain versions of the rules, for small ponds. They call none of the program's functions.
import ./geometry { Point }
import ./mesh { Mesh }

fn area(a: Point, b: Point, c: Point) -> Int { ring_area([a, b, c]) }

// Twice the signed area, by the shoelace formula.
pub fn ring_area(ring: [Point]) -> Int {
  var total = 0
  for at, a in ring {
    b = ring[(at + 1) % ring.size]
    total += a.x * b.y - b.x * a.y
  }

  total
}

pub fn triangles(mesh: Mesh) -> List<List<Point>> {
  mesh.sides.chunks(3).map(sides => sides.map(side => mesh.points[side.from]))
}

// Two triangles are apart if an edge of one has all of the other on its outer side.
pub fn has_overlap(mesh: Mesh) -> Bool {
  all = triangles(mesh)
  for at, one in all {
    if all[..at].any(other => not shuts_out(one, other) and not shuts_out(other, one)) {
      return true
    }
  }

  false
}

fn shuts_out(one: [Point], other: [Point]) -> Bool {
  [0, 1, 2].any(at => other.all(corner => area(one[at], one[(at + 1) % 3], corner) <= 0))
}
