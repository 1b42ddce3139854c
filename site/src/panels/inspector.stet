// A card that tells what's in the pond or the heap under the pointer, or what a tip would make.
import shading { Vec2 }
import ../camera
import ../game
import ../hand { Hand }
import ../places
import ../rules/heap
import ../rules/minerals { Mineral, Minerals }
import ../rules/ponds { Pond, Survey }
import ../rules/stock { HeapId, Stock }
import ../world { World }
import ../yard { TipOutcome }
import ./areas
import ./card_size { near_left, near_top_for_heap, near_top_for_pond }
import ./spots { Area }
import ./wording

// How far the card drops in a tall window, where messages come in its usual place. It goes on past
// the sea gates, which are a quarter of the way down.
fn drop_for(messages: Area?, window: Vec2, top_bar: F32) -> F32 {
  area = messages else return 0
  max(F32(area.bottom), window.y * 0.26) - top_bar
}

type Subject = pond(Pond) | heap(HeapId) | tip(TipOutcome)

fn subject_of(hand: Hand, world: World) -> Subject? {
  if hand.foresee_tip(world) is some(tip) { return :tip(tip) }
  if hand.heap_under(world) is some(id) { return :heap(id) }
  :pond(Survey(world.works).pond_with(try places.plot_under(try hand.at)))
}

pub view Inspector() {
  live subject = subject_of(game.hand, game.world)
  live pixel = camera.viewpoint.pixel_of(game.hand.at else Vec2.zero())
  live near_top = if @subject is some(:pond(_)) { near_top_for_pond } else { near_top_for_heap }
  live drop = drop_for(areas.messages.area, camera.window, camera.bars.top)

  if @subject is some(subject) {
    <aside
      class="panel inspector"
      class.near-left={@pixel.x < near_left}
      class.near-top={@pixel.y < camera.bars.top + @drop + @near_top}
      class.in-lower-half={@pixel.y > camera.window.y / 2}
      style.--drop="{@drop}px"
    >
      match subject {
        :pond(pond) => <PondFacts pond={pond}/>
        :heap(id) => <HeapFacts
          pile={game.world.works.stock.heaps[id]}
          is_promised={game.world.yard.is_promised(id)}
        />
        :tip(tip) => <TipFacts tip={tip}/>
      }
    </aside>
  }
}

view PondFacts(pond: Pond) {
  <h2>{state_of(pond, game.world.works.stock)}</h2>
  <p>"{pond.millimeters()} mm deep. A mineral settles once its bar is full."</p>
  for mineral in Mineral.all {
    <Gauge
      mineral={mineral}
      percent={pond.fullness(mineral, game.world.works.stock)}
      amount="{wording.kilograms(pond.crust.grams(mineral))} settled"
    />
  }
  if pond.crust.salt > 0 {
    <p class="verdict">"The crust is {wording.purity(pond.crust)} salt."</p>
  }
}

view HeapFacts(pile: Minerals, is_promised: Bool) {
  <h2>{heap.grade(pile).label}</h2>
  if wording.order_suited(pile, game.world.yard.orders) is some(suited) {
    <p class="suits">
      {suited}
      if is_promised { " "<b>"Promised."</b> }
    </p>
  }
  for mineral in Mineral.all {
    grams = pile.grams(mineral)
    <Gauge
      mineral={mineral}
      percent={grams * 100 / pile.weight()}
      amount={wording.kilograms(grams)}
    />
  }
  <p class="verdict">"{wording.purity(pile)} pure, worth {wording.coins(heap.price(pile))}."</p>
}

view TipFacts(tip: TipOutcome) {
  <h2>
    if tip is :makes(_) { "Let go to tip" } else { "Can't tip" }
  </h2>
  <p class="outcome">{wording.news_of_tip(tip, game.world.yard.orders)}</p>
}

view Gauge(mineral: Mineral, percent: Int, amount: Str) {
  <div class="gauge gauge-{mineral.name}">
    <span>{mineral.label}</span>
    <small>{amount}</small>
    <div role="meter" aria-label={mineral.label} aria-valuenow={percent}>
      <div style.width="{percent}%"></div>
    </div>
  </div>
}

fn state_of(pond: Pond, stock: Stock) -> Str {
  if pond.is_drained() {
    return if pond.crust.weight() == 0 { "Bare clay" } else { "Drained" }
  }

  name_of_brine(
    pond.fullness(:chalk, stock),
    pond.fullness(:salt, stock),
    pond.fullness(:bitter, stock),
  )
}

// Each number is a percentage of that mineral's limit.
table name_of_brine(chalk: Int, salt: Int, bitter: Int) -> Str {
  _   | _       | 100 => "Turning bitter"
  _   | 100     | _   => "Salt is settling"
  _   | 85..=99 | _   => "Nearly ready to salt"
  100 | _       | _   => "Chalk is settling"
  _   | 0..=4   | _   => "Rainwater"
  _   | 5..=19  | _   => "Seawater"
  _   | _       | _   => "Brine"
}
