// The binary surface file, as FORMAT.md lays it out.
import crc
import cursor { Cursor }
import ./geometry { Coordinate, Height, Point }
import ./mesh { Defects, MarkedStretch, Mesh, Side, next }
import ./surface { Surface, passes_checks }

part proofs/surface_file

const magic = "BRINEPND"
const version = 1
const header_bytes = 24
const point_bytes = 24
const triangle_bytes = 36
const stretch_bytes = 8
const checksum_bytes = 4
const absent = 0xffff_ffff

// What a file says, before its links and triangles are checked.
pub data Contents { points: List<Point>, sides: List<Side>, stretches: List<MarkedStretch> }

// A saved surface is accepted, and is the same in every point, link and stretch.
// This is only here for its claim.
pub fn read_back(surface: Surface) -> Surface {
  claim succeeds and result == surface

  decode(encode(surface))
}

// The bytes that FORMAT.md gives for a surface.
pub spec fn file_of(points: [Point], sides: [Side], stretches: [MarkedStretch]) -> [u8] {
  opaque
  body = header_of(points.size, sides.size / 3, stretches.size)
    + points.flat_map(bytes_of_point)
    + sides.flat_map(bytes_of_side)
    + stretches.flat_map(bytes_of_stretch)
  body + bytes_of_u32(crc.crc32_of(0, body))
}

spec fn header_of(points: Int, triangles: Int, stretches: Int) -> [u8] {
  "BRINEPND".bytes
    + bytes_of_u32(1)
    + bytes_of_u32(points)
    + bytes_of_u32(triangles)
    + bytes_of_u32(stretches)
}

spec fn bytes_of_point(point: Point) -> [u8] {
  bytes_of_i64(point.x) + bytes_of_i64(point.y) + bytes_of_i64(point.z)
}

spec fn bytes_of_side(side: Side) -> [u8] {
  bytes_of_u32(side.from)
    + bytes_of_u32(side.twin else 0xffff_ffff)
    + bytes_of_u32(side.stretch else 0xffff_ffff)
}

spec fn bytes_of_stretch(stretch: MarkedStretch) -> [u8] {
  bytes_of_u32(stretch.start) + bytes_of_u32(stretch.end)
}

spec fn bytes_of_u32(number: Int) -> [u8] {
  opaque

  claim result.size == 4

  word = u32.wrap(number)
  [u8.wrap(word), u8.wrap(word >> 8), u8.wrap(word >> 16), u8.wrap(word >> 24)]
}

spec fn bytes_of_i64(number: Int) -> [u8] {
  opaque

  claim result.size == 8

  word = u64.wrap(number)
  [
    u8.wrap(word),
    u8.wrap(word >> 8),
    u8.wrap(word >> 16),
    u8.wrap(word >> 24),
    u8.wrap(word >> 32),
    u8.wrap(word >> 40),
    u8.wrap(word >> 48),
    u8.wrap(word >> 56),
  ]
}

// Every count and number fits in its field.
pub spec fn fits(mesh: Mesh) -> Bool {
  max(mesh.points.size, max(mesh.sides.size / 3, mesh.stretches.size)) < 1 << 32
    and mesh.sides.all(side_fits)
    and mesh.stretches.all(stretch_fits)
}

spec fn side_fits(side: Side) -> Bool {
  side.from < 1 << 32 and max(side.twin else 0, side.stretch else 0) < 0xffff_ffff
}

spec fn stretch_fits(stretch: MarkedStretch) -> Bool { max(stretch.start, stretch.end) < 1 << 32 }

pub spec fn is_file_of(file: [u8], mesh: Mesh) -> Bool {
  fits(mesh) and file == file_of(mesh.points, mesh.sides, mesh.stretches)
}

pub fn encode(surface: Surface) -> List<u8> {
  claim is_file_of(result, surface.mesh)

  var file = copy magic.bytes
  put_number(edit file, version)
  put_number(edit file, surface.mesh.points.size)
  put_number(edit file, surface.mesh.triangle_count())
  put_number(edit file, surface.mesh.stretches.size)
  put_points(edit file, surface.mesh.points)
  put_sides(edit file, surface.mesh.sides)
  put_stretches(edit file, surface.mesh.stretches)
  put_number(edit file, crc.crc32(0, file))
  file
}

fn put_points(edit file: List<u8>, points: [Point]) {
  claim file == old file + points.flat_map(bytes_of_point)

  for point in points {
    put_signed(edit file, point.x)
    put_signed(edit file, point.y)
    put_signed(edit file, point.z)
  }
}

fn put_sides(edit file: List<u8>, sides: [Side]) {
  claim file == old file + sides.flat_map(bytes_of_side) and sides.all(side_fits)

  for side in sides {
    put_number(edit file, side.from)
    put_optional(edit file, side.twin)
    put_optional(edit file, side.stretch)
  }
}

fn put_stretches(edit file: List<u8>, stretches: [MarkedStretch]) {
  claim file == old file + stretches.flat_map(bytes_of_stretch) and stretches.all(stretch_fits)

  for stretch in stretches {
    put_number(edit file, stretch.start)
    put_number(edit file, stretch.end)
  }
}

fn put_optional(edit file: List<u8>, number: Size?) {
  require number != absent

  put_number(edit file, number else absent)
}

fn put_number(edit file: List<u8>, number: Size) {
  claim file == old file + bytes_of_u32(number) and number < 1 << 32

  file.put_le32(u32(number))
}

fn put_signed(edit file: List<u8>, number: Int) {
  claim file == old file + bytes_of_i64(number)

  file.put_le64(u64.wrap(number))
}

pub fn decode(file: [u8]) -> Surface {
  // Nothing is accepted but the exact bytes of a sound surface, and those always are.
  claim if succeeds {
    file == file_of(result.mesh.points, result.mesh.sides, result.mesh.stretches)
  }

  claim every mesh: Mesh {
    if is_file_of(file, mesh) and passes_checks(mesh) { succeeds and result.mesh == mesh }
  }

  Contents { points, sides, stretches } = decode_unchecked(file)
  Surface(Mesh(points, sides, stretches))
}

pub fn decode_unchecked(file: [u8]) -> Contents {
  claim if succeeds {
    file == file_of(result.points, result.sides, result.stretches)
  }

  claim every mesh: Mesh {
    if is_file_of(file, mesh) { succeeds and are_contents(result, mesh) }
  }

  read_contents(file) catch cursor.Error(_) { fail damage("the file is cut short") }
}

fn read_contents(file: [u8]) -> Contents {
  claim if succeeds {
    file == file_of(result.points, result.sides, result.stretches)
  }

  claim every mesh: Mesh {
    if is_file_of(file, mesh) { succeeds and are_contents(result, mesh) }
  }

  prove every mesh: Mesh {
    if is_file_of(file, mesh) { has_layout(file, mesh) }
  } by {
    layout(file, mesh)
  }

  var input = cursor.new(file.strip_prefix(magic) else fail damage("this isn't a surface file"))
  file_version = read_number(edit input)
  if file_version != version {
    fail damage("version {file_version} of the format isn't known")
  }

  point_count = read_number(edit input)
  triangle_count = read_number(edit input)
  stretch_count = read_number(edit input)
  size = header_bytes
    + point_count * point_bytes
    + triangle_count * triangle_bytes
    + stretch_count * stretch_bytes
    + checksum_bytes
  if file.size != size {
    fail damage("the file has {file.size} bytes, but should have {size}")
  }

  body = file[..size - checksum_bytes]
  if file.le32(body.size) != crc.crc32(0, body) { fail damage("the checksum doesn't match") }

  // The counts say where each part starts.
  prove input.rest == file[24..] and every mesh: Mesh {
    if is_file_of(file, mesh) {
      point_count == mesh.points.size
        and 3 * triangle_count == mesh.sides.size
        and stretch_count == mesh.stretches.size
    }
  }

  points = read_points(edit input, point_count)
  prove input.rest == file[24 + 24 * point_count..] by { sizes(points, [], []) }  // at the sides
  var sides = read_sides(edit input, 3 * triangle_count)

  // at the stretches
  prove input.rest == file[24 + 24 * point_count + 36 * triangle_count..] by {
    sizes([], sides, [])
  }

  fill_in_ends(edit sides)
  stretches = read_stretches(edit input, stretch_count)
  proof is_whole_file(file, points, sides, stretches, input.rest)
  Contents { points, sides, stretches }
}

fn read_points(edit input: Cursor, count: Size) -> List<Point> {
  claim if succeeds {
    result.size == count and old input.rest == result.flat_map(bytes_of_point) + input.rest
  }

  claim every points: List<Point> {
    if points.size == count and (old input.rest).starts_with(points.flat_map(bytes_of_point)) {
      succeeds and result == points
    }
  }

  var found = List<Point>()
  for at in 0..count {
    invariant found.size == at and old input.rest == found.flat_map(bytes_of_point) + input.rest
    invariant every points: List<Point> {
      if points.size == count and (old input.rest).starts_with(points.flat_map(bytes_of_point)) {
        found == points[..at]
      }
    }

    found.push(read_point(edit input, at))
  }

  found
}

fn read_point(edit input: Cursor, number: Int) -> Point {
  claim if succeeds { old input.rest == bytes_of_point(result) + input.rest }
  claim every point: Point {
    if (old input.rest).starts_with(bytes_of_point(point)) { succeeds and result == point }
  }

  x = Coordinate.of(read_signed(edit input)) else fail damage("point {number}: x is out of range")
  y = Coordinate.of(read_signed(edit input)) else fail damage("point {number}: y is out of range")
  z = Height.of(read_signed(edit input)) else fail damage("point {number}: z is out of range")
  Point { x, y, z }
}

fn read_sides(edit input: Cursor, count: Size) -> List<Side> {
  claim if succeeds {
    result.size == count and old input.rest == result.flat_map(bytes_of_side) + input.rest
  }

  claim every sides: List<Side> {
    if sides.size == count
        and sides.all(side_fits)
        and (old input.rest).starts_with(sides.flat_map(bytes_of_side)) {
      succeeds and are_same_but_ends(result, sides)
    }
  }

  var found = List<Side>()
  for at in 0..count {
    invariant found.size == at and old input.rest == found.flat_map(bytes_of_side) + input.rest
    invariant every sides: List<Side> {
      if sides.size == count
          and sides.all(side_fits)
          and (old input.rest).starts_with(sides.flat_map(bytes_of_side)) {
        are_same_but_ends(found, sides[..at])
          and found.flat_map(bytes_of_side) == sides[..at].flat_map(bytes_of_side)
      }
    }

    found.push(read_side(edit input))
  }

  found
}

// The file doesn't say where a side ends, so `fill_in_ends` takes that from the next one.
fn read_side(edit input: Cursor) -> Side {
  claim if succeeds { old input.rest == bytes_of_side(result) + input.rest }
  claim every side: Side {
    if side_fits(side) and (old input.rest).starts_with(bytes_of_side(side)) {
      succeeds and is_same_but_end(result, side)
    }
  }

  from = read_number(edit input)
  Side { from, to: from, twin: read_optional(edit input), stretch: read_optional(edit input) }
}

fn fill_in_ends(edit sides: List<Side>) {
  require sides.size % 3 == 0
  claim are_same_but_ends(sides, old sides)
  claim sides.flat_map(bytes_of_side) == (old sides).flat_map(bytes_of_side)

  claim every mesh: Mesh {
    if are_same_but_ends(old sides, mesh.sides) { sides == mesh.sides }
  }

  for side in 0..sides.size { sides[side].to = sides[next(side)].from }
}

fn read_stretches(edit input: Cursor, count: Size) -> List<MarkedStretch> {
  claim if succeeds {
    result.size == count and old input.rest == result.flat_map(bytes_of_stretch) + input.rest
  }

  claim every stretches: List<MarkedStretch> {
    if stretches.size == count
        and stretches.all(stretch_fits)
        and (old input.rest).starts_with(stretches.flat_map(bytes_of_stretch)) {
      succeeds and result == stretches
    }
  }

  var found = List<MarkedStretch>()
  for at in 0..count {
    invariant found.size == at and old input.rest == found.flat_map(bytes_of_stretch) + input.rest
    invariant every stretches: List<MarkedStretch> {
      if stretches.size == count
          and stretches.all(stretch_fits)
          and (old input.rest).starts_with(stretches.flat_map(bytes_of_stretch)) {
        found == stretches[..at]
      }
    }

    found.push(read_stretch(edit input))
  }

  found
}

fn read_stretch(edit input: Cursor) -> MarkedStretch {
  claim if succeeds { old input.rest == bytes_of_stretch(result) + input.rest }
  claim every stretch: MarkedStretch {
    if stretch_fits(stretch) and (old input.rest).starts_with(bytes_of_stretch(stretch)) {
      succeeds and result == stretch
    }
  }

  MarkedStretch { start: read_number(edit input), end: read_number(edit input) }
}

fn read_optional(edit input: Cursor) -> Size? {
  number = read_number(edit input)
  if number == absent { none } else { number }
}

fn read_number(edit input: Cursor) -> Size {
  claim if succeeds {
    result < 1 << 32 and old input.rest == bytes_of_u32(result) + input.rest
  }

  claim every number in 0..1 << 32 {
    if (old input.rest).starts_with(bytes_of_u32(number)) { succeeds and result == number }
  }

  input.le32()
}

fn read_signed(edit input: Cursor) -> Int {
  claim if succeeds { old input.rest == bytes_of_i64(result) + input.rest }
  claim every number: Int {
    if (old input.rest).starts_with(bytes_of_i64(number)) { succeeds and result == number }
  }

  Int.wrap(input.le64())
}

fn damage(message: Str) -> Defects { Defects { messages: [message] } }
