// How to play, and the keyboard's shortcuts.
import widgets/dialog
import widgets/shortcuts { Command }
import ../hand { Tool }

pub type Action =
  | pick_up(Tool)
  | pause
  | hurry
  | switch_crew
  | show_orders
  | show_ledger
  | show_help

pub const commands: List<Command<Action>> = [
  Command { id: :pick_up(:tend), label: "Tend the gates and heaps", keys: "t" },
  Command { id: :pick_up(:rake), label: "Rake", keys: "r" },
  Command { id: :pick_up(:wall), label: "Draw a wall", keys: "w" },
  Command { id: :pick_up(:gate), label: "Fit a gate", keys: "g" },
  Command { id: :pick_up(:dig), label: "Dig", keys: "d" },
  Command { id: :pause, label: "Pause or play", keys: "p" },
  Command { id: :hurry, label: "Fast forward", keys: "f" },
  Command { id: :switch_crew, label: "Crew on or off", keys: "c" },
  Command { id: :show_orders, label: "Orders", keys: "o" },
  Command { id: :show_ledger, label: "Ledger", keys: "l" },
  Command { id: :show_help, label: "How to play", keys: "?" },
]

pub view Help(on.close) {
  <dialog.Dialog class="help" aria-label="How to play" on.close={on.close()}>
    <h2 tabindex="-1" autofocus>"How to make salt"</h2>
    <p>
      "The sun takes only water. What's left grows stronger, and each mineral settles in its turn."
    </p>
    <div class="legend">
      <span>"Sea"</span>
      <span>"Chalk settles"</span>
      <span>"Salt settles"</span>
      <span>"Bitter"</span>
    </div>
    <ol>
      <li>
        <b>"Fill"</b>" a pond by clicking its sea gate. A gate drops shut when the water stops."
      </li>
      <li>
        <b>"Move the batch on"</b>
        " as it turns green, so that its chalk stays behind. It should reach the last pond while it's peach."
      </li>
      <li>
        <b>"Drain"</b>" that pond into the ditch when it's deep pink, before it darkens to wine."
      </li>
      <li>
        <b>"Rake"</b>
        " the salt. Chalk makes a heap gray, and bitter salts make it amber. The boat pays best for 96% or better."
      </li>
    </ol>
    <p>
      "Watch the forecast: rain dissolves the salt in a pond, but not in a heap. The land steps down from the sea. Put a wall and a gate at each step of the flats, and the crew will work those ponds too. Scroll or pinch to look closer."
    </p>
    <h3>"How to fill orders"</h3>
    <p>
      "With Tend, click a finished heap to promise it to the order that it suits, and again to take it back. The boat loads promised heaps first, and only those count. A late order pays half. You can rake under brine, and a pond's card says what's settling."
    </p>
    <ul class="recipes">
      <li>
        <b>"Chalk:"</b>" rake a blue or green pond by the sea, before any salt has settled in it."
      </li>
      <li>
        <b>"The purest salt:"</b>
        " once salt is settling in a pan, rake it to clear out the chalk. Rake the new crust without draining it, before the brine turns bitter."
      </li>
      <li>
        <b>"Bitter salts:"</b>
        " don't drain the pan. Rake out its salt as the brine turns bitter, leave the rest to dry, and rake again before it rains."
      </li>
    </ul>
    <h3>"How to put heaps together"</h3>
    <p class="tipping">
      "With Tend, drag a finished heap onto another and let go, to tip all of it on. That saves a place on the boat, or blends a poor heap with a good one. It can't be undone, so the card shows what they'd make before you let go. To back out, press Escape or let go clear of the other heaps. If either heap is promised, take that back first."
    </p>
    <details>
      <summary>"Keys"</summary>
      <p>
        "Tab to the works, and the arrows move a cursor over them. Press Space to click, or hold it to drag, as when you tip a heap. Plus and minus zoom."
      </p>
      <shortcuts.Sheet commands={commands}/>
    </details>
    <button class="primary" on.click={on.close()}>"Close"</button>
  </dialog.Dialog>
}
