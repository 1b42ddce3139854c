import ./heap
import ./minerals { Minerals }

// A kilogram of seawater brings 4 g of chalk, 30 g of salt and 6 g of bitter salts, and a kilogram
// of water holds 6 g, 240 g and 180 g. The page's tests look for these heaps' purities.
test "the first three heaps are what the minerals' limits leave of their seawater" {
  // 130,000 kg was dried right out, and as much again was dried to 5,200 kg and drained.
  dried = Minerals { chalk: 130_000 * 4, salt: 130_000 * 30, bitter: 130_000 * 6 }
  drained = Minerals { chalk: 130_000 * 4 - 5200 * 6, salt: 130_000 * 30 - 5200 * 240 }

  // Seven lots of 26,000 kg were dried to a seventh, moved to one pan, and dried to 130,000 / 18
  // kg.
  moved = Minerals {
    chalk: 7 * (26_000 * 6 / 7) - 130_000 * 6 / 18,
    salt: 7 * 26_000 * 30 - 130_000 * 240 / 18,
  }

  heaps = starting_works(1).stock.heaps
  expect heaps[..3] == [dried, drained, moved] and heaps[3..] == [Minerals {}; 7]

  // 3,900 of 5,200 kg, 2,652 of 3,140.8 kg, and 3,726.667 of 3,839.329 kg.
  expect heaps[..3].map(heap.purity) == [7500, 8443, 9706]
}
