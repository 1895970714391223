// Why the pools' volumes add up to the table's.
part of pools

spec fn volume_in(floor: [Facet], level: Int) -> Int { floor.sum(facet => volume_of(facet, level)) }

spec fn are_shared_out(facets: [Facet], floors: [MapEntry<Rank, List<Facet>>], level: Int) -> Bool {
  floors.sum(floor => volume_in(floor.value, level)) == volume_in(facets, level)
    and every facet: Facet {
      floors.sum(floor => floor.value.count_of(facet))
        == if facet.low < level { facets.count_of(facet) } else { 0 }
    }
}

proof fn same_floors(floors: [MapEntry<Rank, List<Facet>>], pools: [Pool], level: Int) {
  require pools.size == floors.size, every at, pool in pools { pool.floor == floors[at].value }
  claim pools.sum(pool => volume_in(pool.floor, level))
    == floors.sum(floor => volume_in(floor.value, level))
  claim every facet: Facet {
    pools.sum(pool => pool.floor.count_of(facet))
      == floors.sum(floor => floor.value.count_of(facet))
  }

  decreases pools.size

  if pools.size > 0 {
    same_floors(floors[..pools.size - 1], pools[..pools.size - 1], level)
  }
}

proof fn roundings_add_up(pools: [Pool], level: Int) {
  require every pool in pools { pool.holding.liters == liters_of(pool.floor, level) }
  claim {
    exact = pools.sum(pool => volume_in(pool.floor, level))
    rounded = pools.sum(pool => pool.holding.liters)
    slack = volume_per_liter / 2 * pools.size
    exact - slack <= volume_per_liter * rounded <= exact + slack and exact >= 0
  }

  decreases pools.size

  if pools.last() is some(last) {
    roundings_add_up(pools[..pools.size - 1], level)
    prove every facet in last.floor { volume_of(facet, level) >= 0 } by {
      volume_never_falls(facet, level, level)
    }
  }
}
