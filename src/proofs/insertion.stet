// Why a point that's in a triangle, and isn't one of its corners, can always be placed.
part of insertion

spec fn is_on_side(mesh: Mesh, point: Point, side: SideId) -> Bool {
  side < mesh.sides.size
    and lies_on(point, mesh.points[mesh.sides[side].from], mesh.points[mesh.sides[side].to])
}

proof fn on_edge_or_inside(mesh: Mesh, point: Point, triangle: SideId) {
  require is_counterclockwise(mesh), triangle < mesh.sides.size, holds(mesh, triangle, point)
  require every side in sides_of(triangle) {
    not same_spot(mesh.points[mesh.sides[side].from], point)
  }

  claim every side in sides_of(triangle) {
    if is_on_side(mesh, point, side) { is_fitting(mesh, point, :edge(side)) }
  }

  claim is_strictly_inside(mesh, triangle, point)
    or any side in sides_of(triangle) { is_on_side(mesh, point, side) }

  (a, b, c) = corners_at(mesh, triangle)
  [ab, bc, ca] = sides_of(triangle)
  on_side(mesh, point, ab, a, b, c)
  on_side(mesh, point, bc, b, c, a)
  on_side(mesh, point, ca, c, a, b)
}

proof fn on_side(mesh: Mesh, p: Point, side: SideId, a: Point, b: Point, c: Point) {
  require is_counterclockwise(mesh), side < mesh.sides.size, corners_at(mesh, side) == (a, b, c)
  require holds(mesh, side, p), not same_spot(a, p), not same_spot(b, p)
  claim is_on_side(mesh, p, side) == (area_of(a, b, p) == 0)
  claim if area_of(a, b, p) == 0 { is_fitting(mesh, p, :edge(side)) }

  faces_twin(mesh, side)
  if area_of(a, b, p) == 0 {
    on_edge_is_within(p, a, b, c)
    halves_have_area(p, a, b, c)
    if mesh.sides[side].twin is some(twin) { halves_have_area(p, b, a, corners_at(mesh, twin).2) }
  }
}

proof fn halves_have_area(p: Point, a: Point, b: Point, c: Point) {
  require area_of(a, b, c) > 0, lies_on(p, a, b), not same_spot(a, p), not same_spot(b, p)
  claim area_of(a, p, c) > 0 and area_of(p, b, c) > 0

  on_edge_is_within(p, a, b, c)
}
