import ./heap

fn dry_to(edit stock: Stock, id: PlotId, water: Grams) {
  stock.evaporate(id, stock.plots[id].brine.water - water)
  stock.settle(id)
}

test "a batch that moves on at the right moments leaves its chalk and bitter salts behind" {
  var stock = Stock()
  stock.pour(:sea, :plot(0), 1_000_000)
  dry_to(edit stock, 0, 125_000)
  stock.pour(:plot(0), :plot(1), 125_000)
  dry_to(edit stock, 1, 40_000)
  stock.pour(:plot(1), :ditch, 40_000)
  stock.rake(1, 0)

  expect stock.plots[0].crust == Minerals { chalk: 3250 }
  expect stock.heaps[0] == Minerals { chalk: 510, salt: 20_400 }
  expect stock.to_sea.dissolved == Minerals { chalk: 240, salt: 9600, bitter: 6000 }
  expect heap.purity(stock.heaps[0]) == 9756
}

test "raking a chalky plot into a clean heap lowers its purity" {
  var stock = Stock()
  stock.pour(:sea, :plot(0), 1_000_000)
  dry_to(edit stock, 0, 125_000)
  stock.pour(:plot(0), :plot(1), 125_000)
  dry_to(edit stock, 1, 40_000)
  stock.rake(1, 3)
  stock.rake(0, 3)

  expect heap.purity(stock.heaps[3]) == 8443
  expect stock.ship(3) == Minerals { chalk: 3760, salt: 20_400 }
}
