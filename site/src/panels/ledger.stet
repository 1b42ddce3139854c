// The books, which show where each gram that came from the sea is now.
import fields { Fields }
import extra/data_table
import widgets/dialog
import ../game
import ../rules/minerals { Mineral }
import ../rules/stock { Stock }

data Entry { place: Text, chalk: Text, salt: Text, bitter: Text }
Entry is Fields

fn entry(place: Str, grams: fn(Mineral) -> Int) -> Entry {
  Entry {
    place,
    chalk: grams(:chalk).with_commas(),
    salt: grams(:salt).with_commas(),
    bitter: grams(:bitter).with_commas(),
  }
}

fn entries(stock: Stock) -> List<Entry> {
  [
    entry("In brine", mineral => stock.plots.sum(plot => plot.brine.dissolved.grams(mineral))),
    entry("In crusts", mineral => stock.plots.sum(plot => plot.crust.grams(mineral))),
    entry("In heaps", mineral => stock.heaps.sum(heap => heap.grams(mineral))),
    entry("Shipped", mineral => stock.shipped.grams(mineral)),
    entry("Back in the sea", mineral => stock.to_sea.dissolved.grams(mineral)),
    entry("Taken from the sea", mineral => stock.from_sea.dissolved.grams(mineral)),
  ]
}

pub view Ledger(on.close) {
  live columns = [data_table.column("place", "Where", sortable: false)] + Mineral.all.map(
    mineral => data_table.column(mineral.name, mineral.label, sortable: false, numeric: true)
  )

  // The six rows are one page. A table that's not paged has fixed columns, which cut long figures.
  live books = data_table.table(entries(game.world.works.stock), row => row.place, @columns)

  <dialog.Dialog class="ledger" aria-label="Ledger" on.close={on.close()}>
    <h2>"The ledger"</h2>
    <p>"All in grams. The first five rows always add up to the last."</p>
    <data_table.Table table={@books} label="Minerals" cards={false}/>
    <button class="primary" autofocus on.click={on.close()}>"Close"</button>
  </dialog.Dialog>
}
