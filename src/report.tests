import ./pools { Join }
import ./samples { at }

test "three joins are all named, the deepest pool's first" {
  joins = [(3, 7), (1, 9), (2, 8)].map(((depth, sill)) => Join {
    pool: at(1000 * depth, 0, depth),
    deeper: at(0, 0),
    sill: at(0, 0, sill),
  })

  expect pool_notes(PoolChanges { count: 1, formed: [], joins }) == [
    "pool at (1.000 0.000) joins (0.000 0.000) above 0.009",
    "pool at (2.000 0.000) joins (0.000 0.000) above 0.008",
    "pool at (3.000 0.000) joins (0.000 0.000) above 0.007",
  ]
}
