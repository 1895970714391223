// The binary surface file, as FORMAT.md lays it out.
import crc
import cursor { Cursor }
import ./geometry { Coordinate, Height, Point }
import ./mesh { Bank, Defects, Mesh, Side, next }
import ./surface { Surface }

const magic = "BRINEPND"
const version = 1
const header_bytes = 24
const point_bytes = 24
const triangle_bytes = 36
const bank_bytes = 8
const checksum_bytes = 4
const absent = 0xffff_ffff

// What a file says, before its links and triangles are checked.
pub data Contents { points: List<Point>, sides: List<Side>, banks: List<Bank> }

pub fn encode(surface: Surface) -> List<u8> {
  var file = copy magic.bytes
  file.put_le32(version)
  file.put_le32(u32(surface.mesh.points.size))
  file.put_le32(u32(surface.mesh.triangle_count()))
  file.put_le32(u32(surface.mesh.banks.size))
  for point in surface.mesh.points {
    for number in [point.x, point.y, point.z] { file.put_le64(u64.wrap(number)) }
  }

  for side in surface.mesh.sides {
    file.put_le32(u32(side.from))
    put_optional(edit file, side.twin)
    put_optional(edit file, side.bank)
  }

  for bank in surface.mesh.banks {
    file.put_le32(u32(bank.start))
    file.put_le32(u32(bank.end))
  }

  file.put_le32(crc.crc32(0, file))
  file
}

fn put_optional(edit file: List<u8>, number: Size?) {
  file.put_le32(if number is some(present) { u32(present) } else { absent })
}

pub fn decode(file: [u8]) -> Surface {
  Contents { points, sides, banks } = decode_unchecked(file)
  Surface(Mesh(points, sides, banks))
}

pub fn decode_unchecked(file: [u8]) -> Contents {
  read_contents(file) catch cursor.Error(_) { fail damage("the file is cut short") }
}

fn read_contents(file: [u8]) -> Contents {
  var input = cursor.new(file.strip_prefix(magic) else fail damage("this isn't a surface file"))
  file_version = input.le32()
  if file_version != version {
    fail damage("version {file_version} of the format isn't known")
  }

  point_count = Int(input.le32())
  triangle_count = Int(input.le32())
  bank_count = Int(input.le32())
  size = header_bytes
    + point_count * point_bytes
    + triangle_count * triangle_bytes
    + bank_count * bank_bytes
    + checksum_bytes
  if file.size != size {
    fail damage("the file has {file.size} bytes, but should have {size}")
  }

  body = file[..size - checksum_bytes]
  if file.le32(body.size) != crc.crc32(0, body) { fail damage("the checksum doesn't match") }

  var points = List<Point>(), sides = List<Side>(), banks = List<Bank>()
  for point in 0..point_count { points.push(read_point(edit input, point)) }
  for _ in 0..3 * triangle_count { sides.push(read_side(edit input)) }
  for side in 0..sides.size { sides[side].to = sides[next(side)].from }
  for _ in 0..bank_count { banks.push(Bank { start: input.le32(), end: input.le32() }) }
  Contents { points, sides, banks }
}

fn read_point(edit input: Cursor, number: Int) -> Point {
  x = Coordinate.of(Int.wrap(input.le64())) else fail damage("point {number}: x is out of range")
  y = Coordinate.of(Int.wrap(input.le64())) else fail damage("point {number}: y is out of range")
  z = Height.of(Int.wrap(input.le64())) else fail damage("point {number}: z is out of range")
  Point { x, y, z }
}

// The file doesn't say where a side ends, so the caller fills that in from the next one.
fn read_side(edit input: Cursor) -> Side {
  from = input.le32()
  Side { from, to: from, twin: read_optional(edit input), bank: read_optional(edit input) }
}

fn read_optional(edit input: Cursor) -> Size? {
  number = input.le32()
  if number == absent { none } else { number }
}

fn damage(message: Str) -> Defects { Defects { messages: [message] } }
