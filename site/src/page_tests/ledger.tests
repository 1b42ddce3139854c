// What the ledger says.
import test_tabs { css, wait }
import ../rules/minerals { Minerals }
import ../saved
import ../testing/player { Player }
import ../world { World }

with test_tabs

test "the ledger adds up to the gram" {
  set_time_limit(15m)
  player = Player()
  player.tab.press("f")
  wait(7s)
  player.tab.click("Ledger")
  for column in 2..=4 {
    cells = player.tab.texts(css(".ledger tbody tr > :nth-child({column})"))
    grams = cells.filter_map(cell => cell.replace(",", "").to_int())
    expect grams.size == 6 and grams[..5].sum() == grams[5]

    // By now the boat has bought the heap of road salt that the yard began with.
    expect grams[3] == [520_000, 3_900_000, 780_000][column - 2]
  }
}

// A works that has let this many more grams of seawater through to the ditch. 3% of that is salt.
fn after_taking(seawater: Int) -> Text {
  var kept = World(1).kept()
  kept.works.stock.pour(:sea, :ditch, seawater)
  saved.write(World.restored(kept), :paused)
}

const cells_and_contents = ".ledger :is(th, td), .ledger :is(th, td) *"

test "a ledger of a thousand tonnes of salt, or of far more, can be read in full, and adds up" {
  set_time_limit(15m)
  var player = Player.with_saved(
    after_taking(each(35_000_000_000, 35_000_000_000_000)),
    width: 320,
    height: 568,
    has_touch: true,
  )
  for (width, height) in [(320, 568), (390, 844), (568, 320), (1280, 720)] {
    player.resize(width, height)
    rows = player.read_ledger().values()
    expect rows[5].salt > 1_000_000_000
    expect rows[5] == Minerals.by(mineral => rows[..5].sum(row => row.grams(mineral)))
    player.tab.click("Ledger")
    expect player.tab.is_visible("Back in the sea") and player.tab.is_visible("Taken from the sea")
    expect not player.tab.overflows_horizontally(css(cells_and_contents))
    player.tab.click("Close")
  }
}
