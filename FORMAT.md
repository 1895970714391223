# The surface file

A `.bps` file holds one pond. Numbers are little-endian, there's no padding, and points, triangles,
sides and stretches are counted from 0. A stretch is one straight part of a bank. `dump` and `check`
call stretch 3 "bank 3".

| Part | Bytes | Contents |
|-|-|-|
| Header | 24 | `BRINEPND`, then four u32s: the version (1), and the numbers of points, triangles and stretches |
| Each point | 24 | Three i64s, in millimeters: x (east) and y (north) within ±10,000 km, and z (up) within ±10 km |
| Each triangle | 36 | Its three sides, counterclockwise from above |
| Each stretch | 8 | Two u32s: the points at its ends, as it was first marked |
| Checksum | 4 | The CRC-32, as in zip, of all that comes before |

A side runs from its own corner to the next side's corner.

| Field | Type | Contents |
|-|-|-|
| Corner | u32 | The point where it starts |
| Link | u32 | 3 × the neighboring triangle + that triangle's side (0 to 2), or 0xFFFFFFFF on the rim |
| Mark | u32 | The stretch that this edge is part of, or 0xFFFFFFFF for none |

A file is sound if:
- linked sides link to each other, run opposite ways between the same two points, and have the same
  mark;
- every triangle is counterclockwise and has some area, and every point is in a triangle;
- each stretch's edges run unbroken from one of its ends to the other, within 50 mm of the straight
  line, measured along x or along y, and inside or on the circle that has that line as its diameter;
- the sides with no link are all marked, and make one loop that never meets itself. An island is
  high ground, and not a hole.
