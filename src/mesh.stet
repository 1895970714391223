// Points, triangles and the links between them. Only this module can change a link.
import ./geometry { Point }

pub type PointId = Size
pub type SideId = Size

// One side of one triangle, which lies to its left. An inner edge is two sides that run opposite
// ways, each the other's twin. A side with no twin is on the pond's rim.
pub data Side { from: PointId, to: PointId, twin: SideId?, is_bank: Bool = false }

// Triangle t is made of sides 3t, 3t + 1 and 3t + 2.
pub type Mesh { pub readonly points: List<Point>, pub readonly sides: List<Side> }
  claim forms_triangles(@sides)
  claim links_are_mutual(@sides)

// What's wrong with a surface, in words for the user.
pub data Defects { messages: List<Text> }

pub spec fn forms_triangles(sides: [Side]) -> Bool {
  sides.size % 3 == 0 and every at, side in sides {
    side.from != side.to and side.to == sides[if at % 3 == 2 { at - 2 } else { at + 1 }].from
  }
}

// Each side's twin links back, has the same two ends, and agrees on whether it's a bank.
pub spec fn links_are_mutual(sides: [Side]) -> Bool {
  every at, side in sides {
    if side.twin is some(twin) {
      twin < sides.size
        and sides[twin].twin is some(back)
        and back == at
        and sides[twin].from == side.to
        and sides[twin].to == side.from
        and sides[twin].is_bank == side.is_bank
    }
  }
}

// The next side of the same triangle, counterclockwise.
pub fn next(side: SideId) -> SideId {
  if side % 3 == 2 { side - 2 } else { side + 1 }
}

pub fn previous(side: SideId) -> SideId {
  if side % 3 == 0 { side + 2 } else { side - 1 }
}

// Checks every corner and link, and fails with all that are wrong.
pub fn Mesh.new(take points: List<Point>, take sides: List<Side>) -> Mesh {
  require sides.size % 3 == 0

  var messages = List<Text>()
  for at in 0..sides.size {
    invariant if messages.is_empty() {
      every done in 0..at { side_defect(points.size, sides, done) is none }
    }

    if side_defect(points.size, sides, at) is some(defect) {
      messages.push("triangle {at / 3}, side {at % 3}: {defect.message}")
    }
  }

  if not messages.is_empty() { fail Defects { messages } }
  Mesh { points, sides }
}

table SideDefect   | message: Str {
  missing_point    | "it starts at a point that doesn't exist"
  repeated_corner  | "it starts and ends at the same point"
  gap              | "it doesn't end where the next side starts"
  unmarked_rim     | "it has no neighbor, but isn't marked as a bank"
  missing_neighbor | "its neighbor doesn't exist"
  one_way_link     | "its neighbor doesn't link back"
  different_edge   | "its neighbor links back from a different edge"
  one_sided_bank   | "its neighbor disagrees on whether it's a bank"
}

fn side_defect(point_count: Size, sides: [Side], at: SideId) -> SideDefect? {
  side = sides[at]
  if side.from >= point_count { return :missing_point }
  if side.from == side.to { return :repeated_corner }
  if side.to != sides[next(at)].from { return :gap }

  twin_id = side.twin else return if side.is_bank { none } else { :unmarked_rim }
  twin = sides.get(twin_id) else return :missing_neighbor
  if twin.twin != at { return :one_way_link }
  if twin.from != side.to or twin.to != side.from { return :different_edge }
  if twin.is_bank != side.is_bank { return :one_sided_bank }
  none
}

// Links the triangles that share an edge, and marks the other edges as banks.
pub fn Mesh.of_triangles(take points: List<Point>, triangles: [[PointId; 3]]) -> Mesh {
  ends = triangles.flat_map(([a, b, c]) => [(a, b), (b, c), (c, a)])
  var side_ids = Map<(PointId, PointId), SideId>()
  for at, pair in ends { side_ids[pair] = at }

  sides = ends.map(((from, to)) => {
    twin: SideId? = side_ids.get((to, from))
    Side { from, to, twin, is_bank: twin is none }
  })

  Mesh(points, sides)
}

pub fn Mesh.triangle_count(self) -> Size { @sides.size / 3 }

pub fn Mesh.ends(self, side: SideId) -> (Point, Point) {
  (@points[@sides[side].from], @points[@sides[side].to])
}

// The corner that faces a side.
pub fn Mesh.apex(self, side: SideId) -> Point { @points[@sides[previous(side)].from] }

// The corners of a side's triangle, starting with the side's own ends.
pub fn Mesh.corners(self, side: SideId) -> (Point, Point, Point) {
  (a, b) = @ends(side)
  (a, b, @apex(side))
}

// The sides along the rim, in order, from `first` until they come back to it.
pub fn Mesh.rim_from(self, first: SideId) -> List<SideId> {
  require @sides[first].twin is none

  var rim = List<SideId>(), side = first
  loop {
    rim.push(side)
    side = next(side)
    while @sides[side].twin is some(twin) { side = next(twin) }
    if side == first { return rim }
  }
}
