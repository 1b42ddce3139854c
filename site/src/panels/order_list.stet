// The list of orders, and the button in the top bar that opens it.
import icons { Icon }
import widgets/dialog
import ../game
import ../rules/minerals { Mineral }
import ../rules/orders { Filled, Order, Terms }
import ./wording

live open =
  [Mineral.salt, :chalk, :bitter].filter_map(mineral => game.world.yard.orders.open_for(mineral))

live today = game.world.works.day()

// A wide window has room for how each order stands, too.
pub view OrdersButton(on.open) {
  <button
    class="panel plain orders-button"
    aria-label="Orders"
    aria-haspopup="dialog"
    on.click={on.open()}
  >
    <Icon name={icons.flag}/>
    <b>"Orders"</b>
    for order in @open key order.terms {
      <span class="glance">
        "{order.terms.mineral.label} {progress(order)}"
        <small>
          if order.is_late(@today) { "Late" } else { "Due day {order.due + 1}" }
        </small>
      </span>
    }
  </button>
}

fn progress(order: Order) -> Text {
  "{wording.tonnes(order.delivered)} of {order.terms.tonnes} t"
}

pub view OrderList(on.close) {
  live filled = game.world.yard.orders.filled

  <dialog.Dialog class="orders" aria-label="Orders" on.close={on.close()}>
    <h2 tabindex="-1" autofocus>"Orders"</h2>
    if @open.is_empty() {
      <p>"There are none left to fill."</p>
    } else {
      <p>
        "With Tend, click a finished heap to promise it. It counts once the boat has loaded it."
      </p>
    }
    <NextCall/>
    <ul class="list open-orders">
      for order in @open key order.terms { <OpenOrder order={order}/> }
    </ul>
    <h3>"Filled: {@filled.size} of {Terms.all.size}"</h3>
    <ul class="list filled-orders">
      for it in @filled key it.order.terms { <FilledOrder filled={it}/> }
    </ul>
    <button class="primary" on.click={on.close()}>"Close"</button>
  </dialog.Dialog>
}

view NextCall() {
  live hours = game.world.hour_of_next_call()

  <p class="next-call">
    <Icon name={icons.sailboat}/>
    if game.world.boat.is_taking_heaps() { "The boat is taking heaps now, and" } else { "The boat" }
    " next calls on day {@hours / 24 + 1} at {(@hours % 24).zero_pad(2)}:00."
  </p>
}

view OpenOrder(order: Order) {
  live terms = order.terms
  live promised = game.world.yard.promised_to(order, game.world.works.stock)
  live reward = wording.coins(order.reward_on(@today))

  <li class="gauge-{@terms.mineral.name}">
    <b>{title(@terms)}</b>
    if order.is_late(@today) {
      <span class="danger">"Late: it was due on day {order.due + 1}"</span>
    } else {
      <span>"Due by the end of day {order.due + 1}"</span>
    }
    <p>
      "{@terms.tonnes} t in heaps of {wording.least_share(@terms.share)} or more, within {@terms.days} days, for {wording.coins(@terms.reward)}."
      if order.is_late(@today) { " It now pays {@reward}." }
    </p>
    <div class="order-bar" aria-hidden="true">
      <div style.width="{order.delivered * 100 / @terms.grams()}%"></div>
      <div style.width="{@promised * 100 / @terms.grams()}%"></div>
    </div>
    <p>"{progress(order)} delivered, and {wording.tonnes(@promised)} t promised"</p>
  </li>
}

view FilledOrder(filled: Filled) {
  live timing = if filled.is_on_time() { "on time" } else { "late" }

  <li>
    <b>{title(filled.order.terms)}</b>
    <span>"Day {filled.day + 1}, {@timing}, {wording.coins(filled.reward())}"</span>
  </li>
}

fn title(terms: Terms) -> Text { "{terms.mineral.label}, {wording.ordinal(terms)} order" }
