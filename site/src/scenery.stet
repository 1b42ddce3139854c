// What raking looks like. It's only for show, so no rule of the yard reads it, and it isn't saved.
import shading { exp, mix }
import ./rules/land { PlotId }
import ./rules/minerals { Minerals }
import ./rules/stock { HeapId, Stock }

pub const toss_seconds: F32 = 1.5

// A plot's crust as it's seen flying to its heap. The Stock has moved it already.
pub data Toss { from: PlotId, to: HeapId, crust: Minerals, age: F32 = 0 }

pub type Scenery {
  pub readonly tosses: List<Toss> = [],

  // It follows each heap's weight, so that a heap is seen to grow and shrink.
  pub readonly shown_tonnes: List<F32>,

  // How fresh the marks of a rake are on each plot, from 1 down to 0.
  pub readonly furrows: List<F32> = List.filled(land.plot_count, F32(0)),
}

pub fn Scenery.new(stock: Stock) -> Scenery { Scenery { shown_tonnes: stock.heaps.map(tonnes) } }

fn tonnes(minerals: Minerals) -> F32 { F32(minerals.weight()) / 1_000_000 }

pub fn Scenery.show_raking(edit self, from: PlotId, to: HeapId, crust: Minerals) {
  @tosses.push(Toss { from, to, crust })
  @furrows[from] = 1
}

pub fn Scenery.animate(edit self, stock: Stock, seconds: F32) {
  for edit toss in @tosses { toss.age += seconds }
  @tosses.retain(toss => toss.age < toss_seconds)
  for edit furrow in @furrows { furrow = max(furrow - seconds / 40, 0) }
  for id, pile in stock.heaps {
    @shown_tonnes[id] = mix(tonnes(pile), @shown_tonnes[id], exp(seconds * -1.6))
  }
}
