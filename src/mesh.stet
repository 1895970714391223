// Points, triangles and the links between them. Only this module can change a link.
import ./banks { has_bank, has_same_banks, is_like, keeps_banks, keeps_or_divides_banks, runs }
import ./cover {
  Measure, along, along_rim, around_rim, bend_adds_sliver, corners_at, folds_only, halves_are_sound,
  has_bent_rim, has_no_repeat, has_same_pond, is_convex_at, is_counterclockwise, is_rim_loop,
  is_strictly_inside, point_at, same_pond_same_cover, same_spots_same_shapes, spot_of,
  sum_of_chosen, total_area, triangle_area, twin_of,
}
import ./geometry { Height, Point, area_of, lies_along, lies_on, rotates }
import ./revision { division_revises, is_by_mark, is_half, is_revision, whole_banks_revise }

part proofs/edits, proofs/merge, proofs/mesh

pub type PointId = Size
pub type SideId = Size
pub type StretchId = Size

// A straight stretch of bank as it was first marked, by the numbers of its ends. It may since have
// been divided into many edges. The printed text calls stretch 3 "bank 3".
pub data MarkedStretch { start: PointId, end: PointId }

// One side of one triangle, which lies to its left. An inner edge is two sides that run opposite
// ways, each the other's twin. A side with no twin is on the pond's rim.
pub data Side { from: PointId, to: PointId, twin: SideId?, stretch: StretchId? = none }

pub fn Side.is_bank(self) -> Bool { @stretch is not none }

// Triangle t is made of sides 3t, 3t + 1 and 3t + 2.
pub type Mesh {
  pub readonly points: List<Point>,
  pub readonly sides: List<Side>,
  pub readonly stretches: List<MarkedStretch>,
  pub readonly rim_size: Size,
}
  claim @rim_size == @sides.count(side => side.twin is none)
  claim every side in @sides { side.from < @points.size }
  claim forms_triangles(@sides)
  claim links_are_mutual(@sides)
  claim every side in @sides { side.twin is not none or side.stretch is not none }
  claim every method { keeps_or_divides_banks(old self, self) }
  claim every method { keeps_spots(old self, self) }

// What's wrong with a surface, in words for the user.
pub data Defects { messages: List<Text> }

pub spec fn forms_triangles(sides: [Side]) -> Bool {
  sides.size % 3 == 0 and every at, side in sides {
    side.from != side.to and side.to == sides[if at % 3 == 2 { at - 2 } else { at + 1 }].from
  }
}

// Each side's twin links back, has the same two ends, and is part of the same stretch, if any.
pub spec fn links_are_mutual(sides: [Side]) -> Bool {
  every at in 0..sides.size { links_back(sides, at) }
}

spec fn links_back(sides: [Side], at: Int) -> Bool {
  require 0 <= at < sides.size

  side = sides[at]
  twin = side.twin else return true
  twin < sides.size
    and sides[twin].twin is some(back)
    and back == at
    and sides[twin].from == side.to
    and sides[twin].to == side.from
    and sides[twin].stretch == side.stretch
}

// The next side of the same triangle, counterclockwise.
pub fn next(side: SideId) -> SideId {
  if side % 3 == 2 { side - 2 } else { side + 1 }
}

pub fn previous(side: SideId) -> SideId {
  if side % 3 == 0 { side + 2 } else { side - 1 }
}

// The three sides of a side's triangle.
pub fn sides_of(side: SideId) -> [SideId; 3] { [side, next(side), previous(side)] }

// Checks every corner and link, and fails with all that are wrong.
pub fn Mesh.new(
  take points: List<Point>,
  take sides: List<Side>,
  take stretches: List<MarkedStretch>,
) -> Mesh {
  require sides.size % 3 == 0
  claim if succeeds {
    result.points == points and result.sides == sides and result.stretches == stretches
  }

  claim every mesh: Mesh {
    if mesh.points == points and mesh.sides == sides { succeeds }
  }

  var messages = List<Text>()
  for at in 0..sides.size {
    invariant if messages.is_empty() {
      every done in 0..at { side_defect(points.size, sides, done) is none }
    }

    if side_defect(points.size, sides, at) is some(defect) {
      messages.push("triangle {at / 3}, side {at % 3}: {defect.message}")
    }
  }

  if not messages.is_empty() { fail Defects { messages } }
  rim_size = sides.count(side => side.twin is none)
  Mesh { points, sides, stretches, rim_size }
}

table SideDefect   | message: Str {
  missing_point    | "it starts at a point that doesn't exist"
  repeated_corner  | "it starts and ends at the same point"
  gap              | "it doesn't end where the next side starts"
  unmarked_rim     | "it has no neighbor, but isn't marked as a bank"
  missing_neighbor | "its neighbor doesn't exist"
  one_way_link     | "its neighbor doesn't link back"
  different_edge   | "its neighbor links back from a different edge"
  one_sided_bank   | "its neighbor has a different bank mark"
}

fn side_defect(point_count: Size, sides: [Side], at: SideId) -> SideDefect? {
  side = sides[at]
  if side.from >= point_count { return :missing_point }
  if side.from == side.to { return :repeated_corner }
  if side.to != sides[next(at)].from { return :gap }

  twin_id = side.twin else return if side.is_bank() { none } else { :unmarked_rim }
  twin = sides.get(twin_id) else return :missing_neighbor
  if twin.twin != at { return :one_way_link }
  if twin.from != side.to or twin.to != side.from { return :different_edge }
  if twin.stretch != side.stretch { return :one_sided_bank }
  none
}

pub spec fn has_triangles(sides: [Side], triangles: [[PointId; 3]]) -> Bool {
  sides.size == 3 * triangles.size and every at, corners in triangles {
    sides[3 * at].from == corners[0]
      and sides[3 * at + 1].from == corners[1]
      and sides[3 * at + 2].from == corners[2]
  }
}

// Links the triangles that share an edge, and marks the other edges as a stretch each.
pub fn Mesh.of_triangles(take points: List<Point>, triangles: [[PointId; 3]]) -> Mesh {
  claim if succeeds {
    result.points == points and has_triangles(result.sides, triangles)
  }

  ends = List.filled_by(
    3 * triangles.size,
    at => (triangles[at / 3][at % 3], triangles[at / 3][(at + 1) % 3]),
  )
  var side_ids = Map<(PointId, PointId), SideId>()
  for at, pair in ends { side_ids[pair] = at }

  var sides = List<Side>(), stretches = List<MarkedStretch>()
  for at, (from, to) in ends {
    invariant sides.size == at and every done, side in sides { side.from == ends[done].0 }

    if side_ids.get((to, from)) is some(twin) {
      sides.push(Side { from, to, twin })
    } else {
      sides.push(Side { from, to, twin: none, stretch: stretches.size })
      stretches.push(MarkedStretch { start: from, end: to })
    }
  }

  Mesh(points, sides, stretches)
}

pub fn Mesh.triangle_count(self) -> Size { @sides.size / 3 }

pub fn Mesh.ends(self, side: SideId) -> (Point, Point) {
  (@points[@sides[side].from], @points[@sides[side].to])
}

// The ends of a side's stretch, as it was first marked.
pub fn Mesh.stretch_ends(self, side: Side) -> (Point, Point)? {
  stretch = @stretches[try side.stretch]
  (@points[stretch.start], @points[stretch.end])
}

// The corner that faces a side.
pub fn Mesh.apex(self, side: SideId) -> Point { @points[@sides[previous(side)].from] }

// The corners of a side's triangle, starting with the side's own ends.
pub fn Mesh.corners(self, side: SideId) -> (Point, Point, Point) {
  (a, b) = @ends(side)
  (a, b, @apex(side))
}

// The next side that starts at the same point, counterclockwise.
pub fn Mesh.next_spoke(self, spoke: SideId) -> SideId {
  @sides[previous(spoke)].twin else panic("the next spoke isn't beyond the rim")
}

// The triangle that flipping a spoke would cut off, with the spoke's tip in the middle.
pub fn Mesh.ear(self, spoke: SideId) -> (Point, Point, Point) {
  (_, tip, left) = @corners(spoke)
  (@apex(@sides[spoke].twin else panic("the spoke isn't on the rim")), tip, left)
}

// The sides along the rim, in order. If it has several loops, this is just one of them.
pub fn Mesh.rim(self) -> List<SideId> {
  claim is_rim_loop(@sides, result)

  first = @sides.find_where(side => side.twin is none) else return []
  var rim = List<SideId>(), side = first
  loop {
    invariant is_rim_walk(self, rim, side, first)
    invariant rim.is_empty() or side != first

    rim.push(side)
    side = @next_on_rim(side)
    if side == first {
      prove has_no_repeat(rim) by { walk_has_no_repeat(self, rim, first) }
      return rim
    }
  }
}

fn Mesh.next_on_rim(self, start: SideId) -> SideId {
  claim result < @sides.size and @sides[result].twin is none
  claim if start < @sides.size { @sides[result].from == @sides[start].to }

  var side = next(start)
  while @sides[side].twin is some(twin) { side = next(twin) }
  side
}

// No point is dropped, or moved sideways.
pub spec fn keeps_spots(before: Mesh, after: Mesh) -> Bool {
  before.points.size <= after.points.size and every id, point in before.points {
    after.points[id].x == point.x and after.points[id].y == point.y
  }
}

pub fn Mesh.set_height(edit self, point: PointId, z: Height) {
  claim is_revision(old self, self) and has_same_pond(old self, self)
  claim if is_counterclockwise(old self) { is_counterclockwise(self) }

  @points[point].z = z
  proof same_spots_same_shapes(old self, self)
  proof whole_banks_revise(old self, self)
}

// An edge isn't marked, and is exactly on the straight line between two points.
pub spec fn may_mark(mesh: Mesh, side: Int, start: Int, end: Int) -> Bool {
  (a, b) = (point_at(mesh.points, start), point_at(mesh.points, end))
  mesh.sides.get(side) is some(edge)
    and not edge.is_bank()
    and lies_on(point_at(mesh.points, edge.from), a, b)
    and lies_on(point_at(mesh.points, edge.to), a, b)
}

// Makes one new stretch of the edges that run from its start to its end.
pub fn Mesh.mark_stretch(edit self, stretch: MarkedStretch, edges: [SideId]) {
  proved require stretch.start < @points.size, stretch.end < @points.size
  proved require every side in edges { may_mark(self, side, stretch.start, stretch.end) }
  claim @points == old @points and only_marks(old @sides, @sides, edges, old @stretches.size)
  claim every side in edges { @sides[side].stretch == old @stretches.size }
  claim keeps_banks(old @sides, @sides)
  claim has_same_pond(old self, self)
  claim is_revision(old self, self)
  claim if is_counterclockwise(old self) { is_counterclockwise(self) }

  for side in edges {
    invariant only_marks(old @sides, @sides, edges, @stretches.size) and links_are_mutual(@sides)

    @sides[side].stretch = @stretches.size
    if @sides[side].twin is some(twin) { @sides[twin].stretch = @stretches.size }
  }

  @stretches.push(stretch)
  proof after_marking(old self, self, stretch, edges)
}

// Turns the triangles abc and bad into adc and bcd. The new edge is next after `ab` and after its
// twin.
pub fn Mesh.flip(edit self, ab: SideId) {
  proved require ab < @sides.size and not @sides[ab].is_bank()
  claim is_flip(old self, self, ab) and is_revision(old self, self)
  claim keeps_banks(old @sides, @sides) and keeps_banks(@sides, old @sides)
  claim has_same_pond(old self, self) and total_area(self) == total_area(old self)
  claim if is_counterclockwise(old self) and is_convex_at(old self, ab) {
    is_counterclockwise(self)
  }

  ba = @sides[ab].twin else panic("only a bank is on the rim")
  (bc, ad) = (next(ab), next(ba))
  (c, d) = (@sides[bc].to, @sides[ad].to)
  if c == d {
    panic("triangles that don't overlap share at most two corners")
  }

  move_side(edit @sides, ad, ab)
  move_side(edit @sides, bc, ba)
  @sides[bc] = Side { from: d, to: c, twin: ad }
  @sides[ad] = Side { from: c, to: d, twin: bc }
  proof after_flip(old self, self, ab)
}

// Adds a point p, and turns the triangle abc into abp, bcp and cap.
pub fn Mesh.split_triangle(edit self, ab: SideId, point: Point) {
  claim is_split(old self, self, ab, point) and is_revision(old self, self)
  claim keeps_banks(old @sides, @sides) and keeps_banks(@sides, old @sides)
  claim has_same_pond(old self, self) and total_area(self) == total_area(old self)
  claim if is_counterclockwise(old self) and is_strictly_inside(old self, ab, point) {
    is_counterclockwise(self)
  }

  (bc, ca) = (next(ab), previous(ab))
  (a, b, c) = (@sides[ab].from, @sides[bc].from, @sides[ca].from)
  (p, added) = (@points.size, @sides.size)
  @points.push(point)

  append_side(edit @sides, bc)
  @sides.push(Side { from: c, to: p, twin: added + 5 })
  @sides.push(Side { from: p, to: b, twin: bc })

  append_side(edit @sides, ca)
  @sides.push(Side { from: a, to: p, twin: ca })
  @sides.push(Side { from: p, to: c, twin: added + 1 })

  @sides[bc] = Side { from: b, to: p, twin: added + 2 }
  @sides[ca] = Side { from: p, to: a, twin: added + 4 }
  proof after_split(old self, self, ab, point)
}

// A point is exactly on an edge, or within 50 mm of the line of the edge's stretch.
pub spec fn may_divide(mesh: Mesh, ab: Int, p: Point) -> Bool {
  mesh.sides.get(ab) is some(edge)
    and (lies_on(p, point_at(mesh.points, edge.from), point_at(mesh.points, edge.to))
      or is_by_mark(mesh, edge, spot_of(p)))
}

// Both halves of the edge are in its stretch, if any, and every other bank edge is whole.
pub spec fn divides_one_edge(before: Mesh, after: Mesh, ab: Int) -> Bool {
  added = before.points.size
  every at, side in before.sides {
    if side.is_bank() {
      if at == ab or at == twin_of(before, ab) {
        has_bank(after.sides, side.from, added, side)
          and has_bank(after.sides, added, side.to, side)
      } else {
        has_bank(after.sides, side.from, side.to, side)
      }
    }
  }
}

// Dividing an inner edge keeps the pond and its area. On the rim, they change by the sliver between
// the edge and the point, which is nothing if the point is exactly on it.
pub spec fn divides_pond(before: Mesh, after: Mesh, ab: Int, p: Point) -> Bool {
  (a, b, _) = corners_at(before, ab)
  if before.sides.get(ab)?.twin is none {
    has_bent_rim(before, after, a, p, b)
      and total_area(after) == total_area(before) + area_of(a, p, b)
  } else {
    has_same_pond(before, after) and total_area(after) == total_area(before)
  }
}

// Adds a point p on the edge ab. It turns the triangle abc into apc and pbc, and any triangle bad
// into bpd and pad. Both halves of a bank edge stay in its stretch.
pub fn Mesh.divide_edge(edit self, ab: SideId, point: Point) {
  claim is_division(old self, self, ab, point)
  claim divides_pond(old self, self, ab, point)
  claim if is_counterclockwise(old self)
      and halves_are_sound(old self, ab, point)
      and halves_are_sound(old self, twin_of(old self, ab), point) {
    is_counterclockwise(self)
  }

  claim divides_one_edge(old self, self, ab)
  claim if may_divide(old self, ab, point) { is_revision(old self, self) }

  Side { from: a, to: b, twin, stretch } = @sides[ab]
  bc = next(ab)
  c = @sides[bc].to
  (p, added) = (@points.size, @sides.size)
  @points.push(point)

  append_side(edit @sides, bc)
  @sides.push(Side { from: c, to: p, twin: bc })
  @sides.push(Side { from: p, to: b, twin, stretch })
  @sides[bc] = Side { from: p, to: c, twin: added + 1 }
  @sides[ab].to = p

  ba = twin else {
    @rim_size += 1
    proof after_division(old self, self, ab, point)
    return
  }

  ad = next(ba)
  d = @sides[ad].to
  append_side(edit @sides, ad)
  @sides.push(Side { from: d, to: p, twin: ad })
  @sides.push(Side { from: p, to: a, twin: ab, stretch })
  @sides[ad] = Side { from: p, to: d, twin: added + 4 }
  @sides[ba] = Side { from: b, to: p, twin: added + 2, stretch }
  @sides[ab].twin = added + 5
  proof after_division(old self, self, ab, point)
}

// Turns the triangles pab, pbc and pca into abc, which takes the place of pab. That leaves p in no
// triangle. The last two triangles move into the gaps, so pab has to come before the other two.
pub fn Mesh.merge_triangles(edit self, pa: SideId) {
  claim @points == old @points and @stretches == old @stretches
  claim keeps_banks(old @sides, @sides) and keeps_banks(@sides, old @sides)

  pb = @sides[previous(pa)].twin else panic("the point isn't on the rim")
  pc = @sides[previous(pb)].twin else panic("the point isn't on the rim")
  if @sides[previous(pc)].twin != pa or pa / 3 >= min(pb, pc) / 3 {
    panic("the point has three triangles, and this is the first")
  }

  if @sides[pa].is_bank() or @sides[pb].is_bank() or @sides[pc].is_bank() {
    panic("the point isn't part of a bank")
  }

  (earlier, later) = (min(pb, pc) / 3, max(pb, pc) / 3)
  link_around(edit @sides, pa, pb, pc)
  drop_triangle(edit @sides, later, proof_only(earlier))
  drop_triangle(edit @sides, earlier, proof_only(-1))
  proof after_merge(old @sides, @sides, @points.size)
}

// The points that aren't dropped, and no others.
pub spec fn has_points_but(before: [Point], is_dropped: [Bool], after: [Point]) -> Bool {
  (every id, point in before { is_dropped.get(id) == true or after.has(point) })
    and every point in after {
      any id, was in before { was == point and is_dropped.get(id) == false }
    }
}

// The same mesh without some points that are in no triangle. The others are numbered afresh, in the
// same order.
pub fn Mesh.without_points(take self, is_dropped: [Bool]) -> Mesh {
  claim has_points_but(old @points, is_dropped, result.points)
  claim has_same_banks(old self, result)

  var points = List<Point>(), new_ids = List<PointId?>()
  for id, point in @points {
    invariant new_ids.size == id and has_points_but(@points[..id], is_dropped, points)
    invariant every done, new in new_ids {
      if new is some(at) { at < points.size and points[at] == @points[done] }
    }

    invariant every j in 0..new_ids.size {
      every i in 0..j { new_ids[i] is none or new_ids[i] != new_ids[j] }
    }

    new_ids.push(if is_dropped[id] { none } else { points.size })
    if not is_dropped[id] { points.push(point) }
  }

  var sides = take @sides
  for at, edit side in sides {
    invariant are_renumbered((old self).sides, sides, new_ids, at)

    side = Side { ..side, from: new_id(new_ids, side.from), to: new_id(new_ids, side.to) }
  }

  stretches = @stretches.map(stretch => MarkedStretch {
    start: new_id(new_ids, stretch.start),
    end: new_id(new_ids, stretch.end),
  })

  Mesh { points, sides, stretches, rim_size: @rim_size }
}

fn new_id(new_ids: [PointId?], id: PointId) -> PointId {
  new_ids[id] else panic("a point that's dropped is in no triangle")
}

// Gives pab the outer sides of pbc and pca, so that no other triangle links to those two.
fn link_around(edit sides: List<Side>, pa: SideId, pb: SideId, pc: SideId) {
  proved require is_whole_but(sides, -1, -1) and are_three_spokes(sides, pa, pb, pc)
  claim sides.size == old sides.size
  claim is_whole_but(sides, max(pb, pc) / 3, min(pb, pc) / 3)
  claim has_edges_but(old sides, sides, max(pb, pc) / 3, min(pb, pc) / 3)

  proof star_is_apart(sides, pa, pb, pc)
  move_side(edit sides, next(pb), previous(pa))
  move_side(edit sides, next(pc), pa)
  proof after_linking(old sides, sides, pa, pb, pc)
  proof links_after_linking(old sides, sides, pa, pb, pc)
}

// Puts the last triangle in the place of one that no other links to. `other` is an earlier one
// that's to go next, or -1.
fn drop_triangle(edit sides: List<Side>, triangle: Size, other: ProofOnly<Int>) {
  proved require -1 <= other < triangle < sides.size / 3 and is_whole_but(sides, triangle, other)
  claim sides.size == old sides.size - 3 and is_whole_but(sides, other, -1)
  claim every whole: List<Side> {
    if has_edges_but(whole, old sides, triangle, other) { has_edges_but(whole, sides, other, -1) }
  }

  (gap, last) = (3 * triangle, sides.size - 3)
  if gap != last {
    proof last_is_apart(sides, triangle, other)
    move_side(edit sides, last, gap)
    move_side(edit sides, last + 1, gap + 1)
    move_side(edit sides, last + 2, gap + 2)
    proof count_after_moving(old sides, sides, triangle)
  }

  proof count_without_last(sides)
  sides.truncate(last)
  proof links_after_drop(old sides, sides, triangle, other)
  proof after_drop(old sides, sides, triangle, other)
}

// Copies a side to another place, and has its twin link to it there.
fn move_side(edit sides: List<Side>, source: SideId, target: SideId) {
  claim sides.size == old sides.size
  claim if (old sides)[source].twin != target {
    every at, side in old sides {
      sides[at]
        == if at == target {
          (old sides)[source]
        } else if (old sides)[source].twin == at {
          Side { ..side, twin: target }
        } else {
          side
        }
    }
  }

  sides[target] = sides[source]
  if sides[target].twin is some(twin) { sides[twin].twin = target }
}

// The same, to a new place at the end.
fn append_side(edit sides: List<Side>, source: SideId) {
  claim sides.size == old sides.size + 1 and sides[old sides.size] == (old sides)[source]
  claim every at, side in old sides {
    sides[at]
      == if (old sides)[source].twin == at { Side { ..side, twin: old sides.size } } else { side }
  }

  side = sides[source]
  if side.twin is some(twin) { sides[twin].twin = sides.size }
  sides.push(side)
}
