// A way round the Yard's private fields, for the helpers in testing/.
import ./rules/stock { add_to_heap }

// Adds to a raker's heap, as if these grams had been raked.
pub fn pile_on(edit yard: Yard, raker: Raker, pile: Minerals, edit stock: Stock) -> HeapId {
  id = yard.place_kept_for(raker) else yard.start_heap(raker, edit stock)
  add_to_heap(edit stock, id, pile)
  id
}
