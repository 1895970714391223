// Where each part of a surface file is.
part of surface_file

spec fn are_contents(contents: Contents, mesh: Mesh) -> Bool {
  contents.points == mesh.points
    and contents.sides == mesh.sides
    and contents.stretches == mesh.stretches
}

spec fn is_same_but_end(one: Side, other: Side) -> Bool {
  one.from == other.from and one.twin == other.twin and one.stretch == other.stretch
}

spec fn are_same_but_ends(one: [Side], other: [Side]) -> Bool {
  one.size == other.size and every at, side in one { is_same_but_end(side, other[at]) }
}

proof fn sizes(points: [Point], sides: [Side], stretches: [MarkedStretch]) {
  claim points.flat_map(bytes_of_point).size == 24 * points.size
  claim sides.flat_map(bytes_of_side).size == 12 * sides.size
  claim stretches.flat_map(bytes_of_stretch).size == 8 * stretches.size
}

spec fn has_layout(file: [u8], mesh: Mesh) -> Bool {
  first_side = 24 + 24 * mesh.points.size
  first_stretch = first_side + 12 * mesh.sides.size
  end = first_stretch + 8 * mesh.stretches.size
  file.size == end + 4
    and file.starts_with("BRINEPND".bytes)
    and file[8..].starts_with(bytes_of_u32(1))
    and file[12..].starts_with(bytes_of_u32(mesh.points.size))
    and file[16..].starts_with(bytes_of_u32(mesh.sides.size / 3))
    and file[20..].starts_with(bytes_of_u32(mesh.stretches.size))
    and file[24..].starts_with(mesh.points.flat_map(bytes_of_point))
    and file[first_side..].starts_with(mesh.sides.flat_map(bytes_of_side))
    and file[first_stretch..].starts_with(mesh.stretches.flat_map(bytes_of_stretch))
    and file.le32(end) == crc.crc32_of(0, file[..end])
}

proof fn layout(file: [u8], mesh: Mesh) {
  require is_file_of(file, mesh)
  claim has_layout(file, mesh)

  sizes(mesh.points, mesh.sides, mesh.stretches)
  last_number(file, crc.crc32_of(0, file[..file.size - 4]))
}

proof fn last_number(file: [u8], number: u32) {
  require file.size >= 4
  claim (file.le32(file.size - 4) == number) == (file[file.size - 4..] == bytes_of_u32(number))
}

proof fn is_whole_file(
  file: [u8],
  points: [Point],
  sides: [Side],
  stretches: [MarkedStretch],
  rest: [u8],
) {
  require file
    == header_of(points.size, sides.size / 3, stretches.size)
      + points.flat_map(bytes_of_point)
      + sides.flat_map(bytes_of_side)
      + stretches.flat_map(bytes_of_stretch)
      + rest
  require file.size == 28 + 24 * points.size + 12 * sides.size + 8 * stretches.size
  require file.le32(file.size - 4) == crc.crc32_of(0, file[..file.size - 4])
  claim file == file_of(points, sides, stretches)

  sizes(points, sides, stretches)
}
