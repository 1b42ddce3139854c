import ../testing/worlds { heap_with }

test "each mineral's three orders open in turn, and pay in full until the end of their last day" {
  // Each has its tonnes, share, days and reward.
  (mineral, three) = each(
    (Mineral.salt, [(3, 9600, 2, 200), (12, 9700, 6, 1000), (10, 9750, 10, 3000)]),
    (Mineral.chalk, [(2, 9000, 2, 200), (5, 9500, 6, 800), (8, 9900, 12, 2000)]),
    (Mineral.bitter, [(2, 3000, 4, 400), (5, 3500, 8, 1200), (8, 4100, 12, 3000)]),
  )
  days_late = each(0, 1, 1000)
  var today = 5
  var orders = Orders(today)
  for (tonnes, share, days, reward) in three {
    enough = heap_with(mineral, share, 1_000_000)
    expect orders.suited_by(enough)?.due == today + days
    expect orders.suited_by(enough.plus(heap_with(mineral, 0, 1))) is none

    today += days + days_late
    expect orders.deliver(heap_with(mineral, 10_000, tonnes * 1_000_000 - 1), today) == 0
    expect orders.deliver(heap_with(mineral, 10_000, 1), today)
      == if days_late == 0 { reward } else { reward / 2 }
  }

  expect orders.open_for(mineral) is none and orders.filled.size == 3
  expect orders.filled.all(it => it.is_on_time() == (days_late == 0))
  expect Mineral.all.all(it => it == mineral or orders.open_for(it) == Orders(5).open_for(it))
}

test "a heap that's far too big fills one order, and the next starts from zero" {
  var orders = Orders(0)
  expect orders.deliver(Minerals { salt: 50_000_000 }, 0) == 200
  expect orders.open_for(:salt) == Order { terms: :second_salt, due: 6, delivered: 0 }
}

expect Orders(0).suited_by(Minerals {}) is none
