import ./rules/heap
import ./rules/plan

test "the boat pays for the oldest heaps, leaves the newest four, and comes back empty" {
  var stock = plan.starting_works(1).stock
  var yard = Yard(stock), boat = Boat()
  for plot in 16..20 {
    yard.rake(:player, plot, edit stock)
    _ = yard.finish_heap(:player, stock)
  }

  before = copy stock.heaps
  for _ in 0..30 { boat.advance(1, 0, edit yard, edit stock) }
  expect boat.at() == mooring and boat.cargo.map(it => it.heap) == before[..3]
  expect stock.heaps[..3] == [Minerals {}; 3] and stock.heaps[3..] == before[3..]
  expect yard.coins == before[..3].sum(heap.price)

  for _ in 30..96 { boat.advance(1, 0, edit yard, edit stock) }
  expect boat == Boat()
}
