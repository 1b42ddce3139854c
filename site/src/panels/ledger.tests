import test_tabs { css }
import ../rules/minerals { Minerals }
import ../saved
import ../testing/player { Player }
import ../world { World }

with test_tabs

// A works that has let this many more grams of seawater through to the ditch. 3% of that is salt.
fn after_taking(seawater: Int) -> Text {
  var kept = World(1).kept()
  kept.works.stock.pour(:sea, :ditch, seawater)
  saved.write(World.restored(kept), :paused)
}

const cells = ".ledger :is(th, td), .ledger :is(th, td) *"

test "a ledger of a thousand tonnes of salt, or of far more, can be read in full, and adds up" {
  set_time_limit(15m)
  var player = Player.with_saved(
    after_taking(each(35_000_000_000, 35_000_000_000_000)),
    width: 320,
    height: 568,
    has_touch: true,
  )
  for (width, height) in [(320, 568), (390, 844), (568, 320), (1280, 720)] {
    player.resize(width, height)
    rows = player.read_ledger().values()
    expect rows[5].salt > 1_000_000_000
    expect rows[5] == Minerals.by(mineral => rows[..5].sum(row => row.grams(mineral)))
    player.tab.click("Ledger")
    expect player.tab.is_visible("Back in the sea") and player.tab.is_visible("Taken from the sea")
    expect not player.tab.overflows_horizontally(css(cells))
    player.tab.click("Close")
  }
}
