import codec
import random
import ./samples { at, coarse, fine, mark_edge, random_pond, square }

// The square's file with some bytes replaced, and its checksum made to match.
fn altered(offset: Size, bytes: [u8]) -> List<u8> {
  var file = encode(Surface(square()))
  file.truncate(file.size - 4)
  for index, byte in bytes { file[offset + index] = byte }
  file.put_le32(crc.crc32(0, file))
  file
}

fn complaint(file: [u8]) -> Text {
  _ = decode(file) catch e { return e.messages[0] }
  "none"
}

test "the bytes are as FORMAT.md says" {
  surface = Surface(Mesh.of_triangles([at(-1, 0, 7), at(2, 0, 8), at(0, 256, -9)], [[0, 1, 2]]))
  file = encode(surface)
  expected = """
    4252494e45504e44 01000000 03000000 01000000 03000000
    ffffffffffffffff 0000000000000000 0700000000000000
    0200000000000000 0000000000000000 0800000000000000
    0000000000000000 0001000000000000 f7ffffffffffffff
    00000000 ffffffff 00000000 01000000 ffffffff 01000000 02000000 ffffffff 02000000
    00000000 01000000 01000000 02000000 02000000 00000000
    2436fc4b
    """
  expect codec.hex(file) == expected.words().list().join("")
  expect decode(file) == surface
}

test "a change to any byte is noticed, and so is a cut anywhere" {
  var file = encode(Surface(square()))
  offset = each(0..file.size)
  expect decode(file[..offset]) fails Defects { .. }
  file[offset] ^= 1
  expect decode(file) fails Defects { .. }
}

test "a matching checksum doesn't excuse what's in the file" {
  expect complaint(altered(0, "x")) == "this isn't a surface file"
  expect complaint(altered(8, [2])) == "version 2 of the format isn't known"
  expect complaint(altered(12, [255; 4])) == "the file has 228 bytes, but should have 103079215212"
  expect complaint(altered(31, [1])) == "point 0: x is out of range"
  expect complaint(altered(43, [1])) == "point 0: z is out of range"
  expect complaint(altered(128, [4])) == "triangle 0, side 0: its bank doesn't exist"
  expect complaint(altered(148, [4])) == "triangle 0, side 2: its neighbor doesn't link back"
  expect complaint(altered(57, [9])) == "triangle 0 is folded over: its corners run clockwise"
}

test "whatever a file says, it's refused or it reads back the same" (offset: u8, byte: u8) {
  file = altered(offset % 224, [byte])
  surface = decode(file) catch _ { return }
  expect encode(surface) == file
}

test "any pond reads back, with its inner banks and at the limits of the coordinates" (seed: u64) {
  var rng = random.new(seed)
  var mesh = copy random_pond(edit rng, each(coarse(12), fine(10_000_000_000))).mesh
  for _ in 0..5 { mark_edge(edit mesh, rng.below(mesh.sides.size)) }
  mesh.set_height(0, each(-10_000_000, 10_000_000))
  expect read_back(Surface(mesh)).mesh == mesh
}
