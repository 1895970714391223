// Slow, plain versions of the rules, for small ponds. They call none of the program's functions.
import ./geometry { Point }
import ./mesh { Mesh }

fn area(a: Point, b: Point, c: Point) -> Int { ring_area([a, b, c]) }

// Twice the signed area, by the shoelace formula.
pub fn ring_area(ring: [Point]) -> Int {
  var total = 0
  for at, a in ring {
    b = ring[(at + 1) % ring.size]
    total += a.x * b.y - b.x * a.y
  }

  total
}

pub fn triangles(mesh: Mesh) -> List<List<Point>> {
  mesh.sides.chunks(3).map(sides => sides.map(side => mesh.points[side.from]))
}

// Two triangles are apart if an edge of one has all of the other on its outer side.
pub fn has_overlap(mesh: Mesh) -> Bool {
  all = triangles(mesh)
  for at, one in all {
    if all[..at].any(other => not shuts_out(one, other) and not shuts_out(other, one)) {
      return true
    }
  }

  false
}

fn shuts_out(one: [Point], other: [Point]) -> Bool {
  [0, 1, 2].any(at => other.all(corner => area(one[at], one[(at + 1) % 3], corner) <= 0))
}

pub fn total_area(mesh: Mesh) -> Int { triangles(mesh).sum(corners => ring_area(corners).abs()) }

// Across each edge that isn't a bank, the far corner is outside the triangle's circle, or on it.
pub fn is_delaunay(mesh: Mesh) -> Bool {
  all = triangles(mesh)
  for at, side in mesh.sides {
    if side.twin is some(twin) and side.stretch is none {
      if all[twin / 3].any(corner => is_in_circle(corner, all[at / 3])) { return false }
    }
  }

  true
}

fn is_in_circle(p: Point, corners: [Point]) -> Bool {
  var determinant: i128 = 0
  for at, a in corners {
    lift = (a.x - p.x).pow(2) + (a.y - p.y).pow(2)
    determinant += i128(lift) * area(p, corners[(at + 1) % 3], corners[(at + 2) % 3])
  }

  determinant > 0
}

pub fn holds(corners: [Point], point: Point) -> Bool {
  [0, 1, 2].all(at => area(corners[at], corners[(at + 1) % 3], point) >= 0)
}

pub fn banked_pairs(mesh: Mesh) -> Set<(Int, Int)> {
  Set.of(
    mesh.sides.filter(side => side.stretch is not none).map(side => (Int(side.from), Int(side.to)))
  )
}

pub fn is_floor(mesh: Mesh, point: Point) -> Bool {
  not bank_edges(mesh).any(((a, b, _, _)) => a == point or b == point)
}

// Each marked side's ends, its stretch, and whether it's on the rim.
pub fn bank_edges(mesh: Mesh) -> List<(Point, Point, Int, Bool)> {
  mesh.sides.filter_map(side => {
    (mesh.points[side.from], mesh.points[side.to], Int(try side.stretch), side.twin is none)
  })
}

// The points that a stretch runs through, from one of its ends.
pub fn route(mesh: Mesh, stretch: Int, start: Point) -> List<Point> {
  var edges = mesh.sides.filter(side => side.stretch == stretch).flat_map(side => {
    (a, b) = (mesh.points[side.from], mesh.points[side.to])
    [(a, b), (b, a)]
  })

  var points: List<Point> = [start], here = start
  while edges.first_where(((from, _)) => from == here) is some((_, next)) {
    edges.retain(((from, to)) => from != here and to != here)
    points.push(next)
    here = next
  }

  points
}

// The bank edges are as they were, but for any that now run through the one new point, which is
// within 50 mm of their stretch's line.
pub fn only_divides_banks(before: Mesh, after: Mesh) -> Bool {
  (now, added) = (banked_pairs(after), Int(before.points.size))
  var expected = Set<(Int, Int)>()
  for side in before.sides {
    stretch = before.stretches[side.stretch else continue]
    if now.has((side.from, side.to)) {
      expected.add((side.from, side.to))
      continue
    }

    (a, b) = (before.points[stretch.start], before.points[stretch.end])
    point = after.points.get(added) else return false
    if area(a, b, point).pow(2) > 2500 * ((a.x - b.x).pow(2) + (a.y - b.y).pow(2)) { return false }
    expected.extend([(side.from, added), (added, side.to)])
  }

  now == expected
}

data Vertex { x: F64, y: F64, depth: F64 }

// The wet area and the volume over a triangle, in square and cubic millimeters. It cuts the
// triangle at the shoreline, and adds up the prisms over what's left.
pub fn brine_over(corners: [Point], level: Int) -> (F64, F64) {
  vertices = corners.map(p => Vertex { x: F64(p.x), y: F64(p.y), depth: F64(level - p.z) })
  var wet = List<Vertex>()
  for at, a in vertices {
    b = vertices[(at + 1) % 3]
    if a.depth > 0 { wet.push(a) }
    if (a.depth > 0) != (b.depth > 0) {
      share = a.depth / (a.depth - b.depth)
      wet.push(Vertex { x: a.x + share * (b.x - a.x), y: a.y + share * (b.y - a.y), depth: 0 })
    }
  }

  var wet_area = 0.0, volume = 0.0
  for at in 2..wet.size {
    (a, b, c) = (wet[0], wet[at - 1], wet[at])
    base = ((b.x - a.x) * (c.y - a.y) - (b.y - a.y) * (c.x - a.x)) / 2
    wet_area += base
    volume += base * (a.depth + b.depth + c.depth) / 3
  }

  (wet_area, volume)
}

// The triangles under each pool. Brine passes between two triangles wherever they share a corner
// that's below the level.
pub fn pools(mesh: Mesh, level: Int) -> List<List<List<Point>>> {
  var found = List<List<List<Point>>>()
  for corners in triangles(mesh) {
    wet = corners.filter(corner => corner.z < level)
    if wet.is_empty() { continue }
    joined = found.filter(pool => touches(pool, wet)).flat_map(pool => pool)
    found.retain(pool => not touches(pool, wet))
    found.push(joined + [corners])
  }

  found
}

fn touches(pool: [List<Point>], points: [Point]) -> Bool {
  pool.any(corners => points.any(point => corners.has(point)))
}

pub fn is_on(p: Point, a: Point, b: Point) -> Bool {
  area(a, b, p) == 0 and (p.x - a.x) * (p.x - b.x) <= 0 and (p.y - a.y) * (p.y - b.y) <= 0
}

// Whether a point is within 50 mm of the line ab along x or along y, and in the circle across it.
pub fn is_near(p: Point, a: Point, b: Point) -> Bool {
  (dx, dy, offset) = (b.x - a.x, b.y - a.y, area(a, b, p).abs())
  (offset <= 50 * dx.abs() or offset <= 50 * dy.abs())
    and (2 * p.x - a.x - b.x).pow(2) + (2 * p.y - a.y - b.y).pow(2) <= dx * dx + dy * dy
}

// Whether a new point in the pond is near a bank and abreast of one of its edges, with no point or
// bank in between.
pub fn has_way_to_bank(mesh: Mesh, p: Point) -> Bool {
  mesh.sides.any(side => {
    stretch = mesh.stretches[side.stretch else return false]
    (start, end) = (mesh.points[stretch.start], mesh.points[stretch.end])
    (a, b) = (mesh.points[side.from], mesh.points[side.to])
    [from, to] = [a, b].map(q => (q.x - p.x) * (end.x - start.x) + (q.y - p.y) * (end.y - start.y))
      else panic("an edge has two ends")

    is_near(p, start, end)
      and from.sign() * to.sign() <= 0
      and area(a, b, p) > 0
      and not mesh.points.any(q => q != a and q != b and holds([a, b, p], q))
      and not cuts_a_bank(mesh, a, p)
      and not cuts_a_bank(mesh, b, p)
  })
}

// The old points that disagree with a new line, each with its height above it, in the order in
// which they're named.
pub fn disagreements(points: [Point], line: [Point]) -> List<(Point, Int)> {
  var found = List<(Point, Int)>()
  for p in points {
    if line.any(listed => listed.x == p.x and listed.y == p.y) { continue }
    var differences = List<Int>()
    for at in 1..line.size {
      (a, b) = (line[at - 1], line[at])
      if is_near(p, a, b) { differences.push(p.z - height_beside(p, a, b)) }
    }

    greatest = differences.max_by(difference => (difference.abs(), -difference)) else continue
    if greatest.abs() > 100 { found.push((p, greatest)) }
  }

  found.sorted_by(((p, difference)) => (-difference.abs(), p.x, p.y))
}

// Tries every height between the ends' for the nearest.
fn height_beside(p: Point, a: Point, b: Point) -> Int {
  (dx, dy) = (b.x - a.x, b.y - a.y)
  along = (p.x - a.x) * dx + (p.y - a.y) * dy
  heights = List.filled_by((b.z - a.z).abs() + 1, step => min(a.z, b.z) + step)
  heights.min_by(z => (((z - a.z) * (dx * dx + dy * dy) - (b.z - a.z) * along).abs(), z.abs() % 2))
    else panic("there's a height")
}

// Whether bank edges join all the points on the segment ab, from one end to the other.
pub fn is_banked(mesh: Mesh, a: Point, b: Point) -> Bool {
  ids = List.filled_by(mesh.points.size, id => id).filter(id => is_on(mesh.points[id], a, b))
  (row, edges) = (ids.sorted_by(id => (mesh.points[id].x, mesh.points[id].y)), banked_pairs(mesh))
  for at in 1..row.size {
    if not edges.has((row[at - 1], row[at])) and not edges.has((row[at], row[at - 1])) {
      return false
    }
  }

  true
}

// Whether two points are part of one of the first `count` stretches, or of several that meet
// exactly between them.
pub fn is_joined(mesh: Mesh, count: Int, a: Point, b: Point) -> Bool {
  members = bank_edges(mesh).flat_map(((from, to, stretch, _)) => [(from, stretch), (to, stretch)])
  var reached: List<Point> = [a]
  for p in mesh.points
      .filter(p => is_on(p, a, b))
      .sorted_by(p => (p.x - a.x).abs() + (p.y - a.y).abs()) {
    if members.any(
      ((q, stretch)) => stretch < count and reached.has(q) and members.has((p, stretch))
    ) {
      reached.push(p)
    }
  }

  reached.has(b)
}

pub fn cuts_a_bank(mesh: Mesh, a: Point, b: Point) -> Bool {
  banked_pairs(mesh).any(((from, to)) => {
    (c, d) = (mesh.points[from], mesh.points[to])
    i128(area(a, b, c)) * area(a, b, d) < 0 and i128(area(c, d, a)) * area(c, d, b) < 0
  })
}

// Whether the line from a shot to an old point touches the edge ab, except at the old point. This
// works out how far along that line they meet.
fn is_blocked(shot: Point, point: Point, a: Point, b: Point) -> Bool {
  (dx, dy) = (shot.x - point.x, shot.y - point.y)
  (off_a, off_b) = (i128(area(point, shot, a)), i128(area(point, shot, b)))
  [on_a, on_b] = [a, b].map(q => i128((q.x - point.x) * dx + (q.y - point.y) * dy))
    else panic("an edge has two ends")

  whole = dx * dx + dy * dy
  if off_a == 0 and off_b == 0 { return max(on_a, on_b) > 0 and min(on_a, on_b) <= whole }
  if off_a * off_b > 0 { return false }
  meeting = on_a * off_b.abs() + on_b * off_a.abs()
  0 < meeting <= whole * (off_a.abs() + off_b.abs())
}

// The heights of the shots that supersede an old point.
pub fn superseding_heights(
  point: Point,
  shots: [Point],
  edges: [(Point, Point)],
  reach: Int,
) -> List<Int> {
  shots
    .filter(shot => (shot.x - point.x).pow(2) + (shot.y - point.y).pow(2) <= reach * reach)
    .filter(shot => not edges.any(((a, b)) => is_blocked(shot, point, a, b)))
    .map(shot => Int(shot.z))
}

// The points that `--replace` should save, the raised ones with their rises in the order in which
// they're named, and how many old floor points are left.
pub fn replaced(
  before: Mesh,
  patched: Mesh,
  survey: [Point],
  reach: Int,
) -> (List<Point>, List<(Point, Int)>, Int) {
  edges = bank_edges(patched).map(((a, b, _, _)) => (a, b))
  shots = survey.filter(point => patched.points.has(point) and is_floor(patched, point))
  var points = List<Point>(), rises = List<(Point, Int)>(), left = 0
  for p in patched.points {
    is_old = before.points.has(p) and not survey.any(new => new.x == p.x and new.y == p.y)
    is_rim = bank_edges(patched).any(((a, b, _, on_rim)) => on_rim and (a == p or b == p))
    heights = if is_old and not is_rim { superseding_heights(p, shots, edges, reach) } else { [] }
    if is_floor(patched, p) {
      if heights.is_empty() { points.push(p) }
      if heights.is_empty() and is_old { left += 1 }
    } else if heights.all(z => p.z < z) and heights.min() is some(z) {
      points.push(Point { ..p, z })
      rises.push((p, z - p.z))
    } else {
      points.push(p)
    }
  }

  (points, rises.sorted_by(((p, rise)) => (-rise, p.x, p.y)), left)
}

// Where `--snap` puts a shot.
pub fn landing(shot: Point, points: [Point], distance: Int) -> Point {
  ranks = points.map(p => ((p.x - shot.x).pow(2) + (p.y - shot.y).pow(2), p.x, p.y))
  (square, x, y) = ranks.min() else return shot
  if square <= distance * distance { Point { x, y, z: shot.z } } else { shot }
}
