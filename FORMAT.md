# The surface file

A `.bps` file holds one pond. Numbers are little-endian, there's no padding, and points, triangles
and sides are counted from 0.

| Part | Bytes | Contents |
|-|-|-|
| Header | 20 | `BRINEPND`, then three u32s: the version (1), the number of points and the number of triangles |
| Each point | 24 | Three i64s, in millimeters: x (east) and y (north) within ±10,000 km, and z (up) within ±10 km |
| Each triangle | 27 | Its three sides, counterclockwise from above |
| Checksum | 4 | The CRC-32, as in zip, of all that comes before |

A side runs from its own corner to the next side's corner.

| Field | Type | Contents |
|-|-|-|
| Corner | u32 | The point where it starts |
| Link | u32 | 3 × the neighboring triangle + that triangle's side (0 to 2), or 0xFFFFFFFF on the rim |
| Mark | u8 | 1 for a bank edge, otherwise 0 |

A file is sound if:
- linked sides link to each other, run opposite ways between the same two points, and have the same mark;
- every triangle is counterclockwise and has some area, and every point is in a triangle;
- the sides with no link are all banks, and make one loop that never meets itself. An island is
  high ground, and not a hole.
