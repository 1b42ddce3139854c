import ./heap

fn dry_to(edit stock: Stock, id: PlotId, water: Grams) {
  stock.evaporate(id, stock.plots[id].brine.water - water)
  stock.settle(id)
}

test "a batch that moves on at the right moments leaves its chalk and bitter salts behind" {
  var stock = Stock()
  stock.pour(:sea, :plot(0), 1_000_000)
  dry_to(edit stock, 0, 125_000)
  stock.pour(:plot(0), :plot(1), 125_000)
  dry_to(edit stock, 1, 40_000)
  stock.pour(:plot(1), :ditch, 40_000)
  stock.rake(1, 0)

  expect stock.plots[0].crust == Minerals { chalk: 3250 }
  expect stock.heaps[0] == Minerals { chalk: 510, salt: 20_400 }
  expect stock.to_sea.dissolved == Minerals { chalk: 240, salt: 9600, bitter: 6000 }
  expect heap.purity(stock.heaps[0]) == 9756
}

test "raking a chalky plot into a clean heap lowers its purity" {
  var stock = Stock()
  stock.pour(:sea, :plot(0), 1_000_000)
  dry_to(edit stock, 0, 125_000)
  stock.pour(:plot(0), :plot(1), 125_000)
  dry_to(edit stock, 1, 40_000)
  stock.rake(1, 3)
  stock.rake(0, 3)

  expect heap.purity(stock.heaps[3]) == 8443
  expect stock.ship(3) == Minerals { chalk: 3760, salt: 20_400 }
}

test "a pour moves what it's asked to, or all that there is" {
  var stock = Stock()
  stock.pour(:sea, :plot(5), 1_000_000)
  stock.pour(:plot(5), :plot(5), 300_000)
  stock.pour(:plot(5), :plot(7), 250_000)
  stock.pour(:ditch, :plot(6), 250_000)
  expect stock.plots[5..8].map(plot => plot.brine)
    == [seawater(750_000), Brine {}, seawater(250_000)]

  stock.pour(:plot(7), :ditch, 9_000_000)
  expect stock.plots[7] == Plot {}
  expect stock.to_sea
    == Brine { water: 250_000, dissolved: Minerals { chalk: 1000, salt: 7500, bitter: 1500 } }
}
