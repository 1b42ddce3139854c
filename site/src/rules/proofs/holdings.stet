// How a change to some plots changes a pond's total.
part of holdings

pub proof fn same_plots_hold_the_same(
  now: Stock,
  before: Stock,
  pond: [PlotId],
  substance: Substance,
) {
  require every id, plot in before.plots {
    on_plot(now.plots[id], substance) == on_plot(plot, substance)
  }

  claim in_pond(now, pond, substance) == in_pond(before, pond, substance)
}

// Whether these grams have gone from one place to the other, and no others have moved.
spec fn has_moved(
  now: Stock,
  before: Stock,
  from: Place,
  to: Place,
  substance: Substance,
  grams: Int,
) -> Bool {
  every id in 0..plot_count {
    on_plot(now.plots[id], substance)
      == on_plot(before.plots[id], substance)
        - (if from == :plot(id) { grams } else { 0 })
        + (if to == :plot(id) { grams } else { 0 })
  }
}

// A move that doesn't cross a pond's edge leaves the pond with what it had.
proof fn move_is_kept(
  now: Stock,
  before: Stock,
  from: Place,
  to: Place,
  substance: Substance,
  grams: Int,
  pond: [PlotId],
) {
  require has_moved(now, before, from, to, substance, grams)
  require is_inside(from, pond) == is_inside(to, pond)
  claim in_pond(now, pond, substance) == in_pond(before, pond, substance)

  prove every count in 0..=plot_count {
    in_first(count, pond, by_plot(now, substance))
      == in_first(count, pond, by_plot(before, substance))
        - (if from is :plot(id) and id < count and pond.has(id) { grams } else { 0 })
        + (if to is :plot(id) and id < count and pond.has(id) { grams } else { 0 })
  }
}

pub proof fn pour_stays_between(now: Stock, before: Stock, from: Place, to: Place, water: Grams) {
  require every substance: Substance {
    has_moved(now, before, from, to, substance, before.given(from, water, substance))
  }

  claim has_stayed_between(from, to, now, before)

  prove every pond: List<PlotId> {
    every substance: Substance {
      if is_inside(from, pond) == is_inside(to, pond) {
        in_pond(now, pond, substance) == in_pond(before, pond, substance)
      }
    }
  } by {
    move_is_kept(now, before, from, to, substance, before.given(from, water, substance), pond)
  }
}
