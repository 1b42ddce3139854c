test "purity is the share of salt, rounded down" {
  expect purity(Minerals { chalk: 4, salt: 30, bitter: 6 }) == 7500
  expect purity(Minerals { salt: 2, bitter: 1 }) == 6666
  expect purity(Minerals { chalk: 1, salt: 9_000_000 }) == 9999
  expect purity(Minerals {}) == 0
}

test "a heap that's one gram short of a grade gets the price below" {
  expect price(Minerals { chalk: 80_000, salt: 1_920_000 }) == 200
  expect price(Minerals { chalk: 80_001, salt: 1_919_999 }) == 100
}

test "a tonne has each of the lower grades from just its share of salt" {
  for (salt, label, coins) in [
    (900_000, "Kitchen salt", 50), (899_999, "Gray salt", 20), (800_000, "Gray salt", 20),
    (799_999, "Road salt", 5), (600_000, "Road salt", 5), (599_999, "Spoil", 0),
  ] {
    tonne = Minerals { chalk: 1_000_000 - salt, salt }
    expect (salt, grade(tonne).label, price(tonne)) == (salt, label, coins)
  }
}

test "seawater that's simply dried is only fit for roads" {
  expect grade(Minerals.by(mineral => mineral.in_sea)) == :road
  expect price(Minerals { chalk: 9_000_000 }) == 0
}
