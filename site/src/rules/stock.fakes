// A way round the Stock's private fields, for the helpers in testing/.

// Adds just these grams to a heap, and books them as come from the sea.
pub fn add_to_heap(edit stock: Stock, id: HeapId, pile: Minerals) {
  var heaps = copy stock.heaps
  heaps[id] = heaps[id].plus(pile)
  stock = Stock { ..stock, heaps, from_sea: stock.from_sea.plus(Brine { dissolved: pile }) }
}
