part of yard

// Four promises and five rakers can't take up ten places.
proof fn a_place_is_free(yard: Yard) {
  claim any id in 0..heap_count { yard.is_free(id) }

  rakers = [Raker.player, :salter(0), :salter(1), :salter(2), :salter(3)]
  taken =
    yard.promised.map(id => Int(id)) + rakers.map(raker => Int(yard.place_kept_for(raker) else 0))
  if every id in 0..heap_count { taken.has(id) } {
    pigeonhole(range_list(0, heap_count), id => id, taken)
  }
}
