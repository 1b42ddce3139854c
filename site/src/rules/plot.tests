// What settles from a tonne of seawater that has dried down to this much.
fn crust_at(water: Grams) -> Minerals {
  Plot { brine: Brine { ..seawater(1_000_000), water } }.settled().crust
}

test "chalk settles first, salt next and bitter salts last" {
  expect crust_at(700_000) == Minerals {}
  expect crust_at(500_000) == Minerals { chalk: 1000 }
  expect crust_at(125_000) == Minerals { chalk: 3250 }
  expect crust_at(50_000) == Minerals { chalk: 3700, salt: 18_000 }
  expect crust_at(20_000) == Minerals { chalk: 3880, salt: 25_200, bitter: 2400 }
  expect crust_at(0) == Minerals { chalk: 4000, salt: 30_000, bitter: 6000 }
}

test "salt stays dissolved at its limit, and settles one gram of water later" {
  expect crust_at(125_000).salt == 0
  expect crust_at(124_999).salt == 1
}

test "fresh water takes back the salt, and leaves the chalk" {
  var plot = Plot {
    brine: Brine { water: 1_000_000 },
    crust: Minerals { chalk: 500, salt: 30_000 },
  }

  for _ in 0..20 { plot = plot.settled() }
  expect plot.crust == Minerals { chalk: 500 }
  expect plot.brine.strength() == 30
}

test "brine that's drawn off is as strong as what stays" {
  var pond = seawater(1_000_000)
  expect pond.draw_off(250_000) == seawater(250_000)
  expect pond == seawater(750_000)
  expect Mineral.all.map(mineral => pond.saturation(mineral)) == [67, 13, 3]
}
