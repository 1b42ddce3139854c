import random
import ./testing/worlds { heap_with }

type Step = rake | finish | call_boat

// The model is a list of the heaps in the yard, oldest first, each with whoever is still raking it.
data Pile { minerals: Minerals, raker: Raker? }

test "heaps are sold oldest first, by the boat or a yard that's full, whoever is raking" (
  seed: Int,
) {
  var stock = Stock(), rng = random.new(seed)
  var yard = Yard(stock), piles = List<Pile>(), shipped = Minerals {}
  for plot in 0..land.plot_count {
    // No two crusts are alike, so the tally of what's shipped tells which heap was sold.
    stock.pour(:sea, :plot(plot), 1_000_000 + plot * 1000)
    stock.evaporate(plot, 2_000_000)
    stock.settle(plot)
    crust = stock.plots[plot].crust

    // Some rakers come far less often than others, and so hold a heap for long.
    raker = [Raker.player, :salter(0), :salter(1)][min(rng.below(12), 2)]
    own = piles.find_where(pile => pile.raker == raker)
    match [Step.rake, :rake, :finish, :finish, :call_boat][rng.below(
      if plot < 80 { 4 } else { 5 }
    )] {
      :rake => {
        yard.rake(raker, plot, edit stock)
        if own is some(k) {
          piles[k].minerals = piles[k].minerals.plus(crust)
        } else {
          if piles.size == heap_count and piles.find_where(it => it.raker is none) is some(oldest) {
            shipped = shipped.plus(piles.remove(oldest).minerals)
          }

          piles.push(Pile { minerals: crust, raker })
        }
      }
      :finish => {
        _ = yard.finish_heap(raker, stock)
        if own is some(k) { piles[k].raker = none }
      }
      :call_boat => {
        if yard.next_for_sale(stock) is some(id) { yard.load(id, 0, edit stock) }
        if piles[..max(piles.size - 4, 0)].find_where(it => it.raker is none) is some(oldest) {
          shipped = shipped.plus(piles.remove(oldest).minerals)
        }
      }
    }

    expect stock.shipped == shipped
    expect piles.all(pile => stock.heaps.has(pile.minerals))
  }
}

// The model of the orders is written from the rules in README.md, and has a Book for each mineral.
// A promise names its mineral, where the yard goes by what a heap suits.
data Book { filled: Int = 0, opened: Int = 0, delivered: Int = 0 }

data Lot {
  number: Int,
  id: HeapId,
  minerals: Minerals,
  raker: Raker?,
  promised_to: Mineral? = none,
}

type Model {
  books: List<Book> = List.filled(3, Book {}),
  lots: List<Lot> = [],
  coins: Int = 0,
  lots_started: Int = 0,
}

// The tonnes, the share in thousandths, the days and the reward.
fn Model.terms(self, mineral: Mineral) -> (Int, Int, Int, Int)? {
  three = match mineral {
    :salt => [(3, 960, 2, 200), (12, 970, 6, 1000), (10, 975, 10, 3000)]
    :chalk => [(2, 900, 2, 200), (5, 950, 6, 800), (8, 990, 12, 2000)]
    :bitter => [(2, 300, 4, 400), (5, 350, 8, 1200), (8, 410, 12, 3000)]
  }

  three.get(@books[Int(mineral)].filled)
}

fn Model.reaches(self, pile: Minerals, mineral: Mineral) -> Bool {
  @terms(mineral) is some((_, share, _, _)) and pile.grams(mineral) * 1000 >= share * pile.weight()
}

fn Model.click(edit self, k: Int) -> PromiseRefusal? {
  if @lots[k].promised_to.take() is not none { return none }
  if @lots[k].raker is not none { return :unfinished }
  wanted = Mineral.all.first_where(it => @reaches(@lots[k].minerals, it))
  if wanted is none { return :unsuited(@lots[k].minerals) }
  if @lots.count(lot => lot.promised_to is not none) == 4 { return :too_many }
  @lots[k].promised_to = wanted
  none
}

fn Model.load(edit self, today: Int) {
  k = @lots.find_where(lot => lot.promised_to is not none)
    else @lots[..max(@lots.size - 4, 0)].find_where(lot => lot.raker is none)
    else return
  loaded = @lots.remove(k)
  @coins += heap.price(loaded.minerals)
  mineral = loaded.promised_to else return
  (tonnes, _, days, reward) = @terms(mineral) else panic("It's promised to no order.")
  @books[Int(mineral)].delivered += loaded.minerals.weight()
  book = @books[Int(mineral)]
  if book.delivered < tonnes * 1_000_000 { return }
  @coins += if today <= book.opened + days { reward } else { reward / 2 }
  @books[Int(mineral)] = Book { filled: book.filled + 1, opened: today }
  for other in 0..@lots.size {
    if @lots[other].promised_to == mineral and not @reaches(@lots[other].minerals, mineral) {
      @lots[other].promised_to = none
    }
  }
}

fn Model.rake(edit self, id: HeapId, raker: Raker, pile: Minerals) {
  if @lots.find_where(lot => lot.raker == raker) is some(own) {
    @lots[own].minerals = @lots[own].minerals.plus(pile)
    return
  }

  if @lots.size == 10 {
    oldest = @lots.find_where(lot => lot.raker is none and lot.promised_to is none)
    @coins += heap.price(@lots.remove(oldest else panic("There's no place.")).minerals)
  }

  @lots_started += 1
  @lots.push(Lot { number: @lots_started, id, minerals: pile, raker })
}

// The lots are in order of age, so the joined one keeps the second's.
fn Model.tip(edit self, held: Int, onto: Int) -> TipOutcome {
  first = @lots.find_where(lot => lot.number == held) else return :refused(:sold)
  both = [@lots[first], @lots[onto]]
  if both.any(lot => lot.raker is not none) { return :refused(:unfinished) }
  if both.any(lot => lot.promised_to is not none) { return :refused(:promised) }
  joined = Minerals.by(mineral => both.sum(lot => lot.minerals.grams(mineral)))
  @lots[onto].minerals = joined
  _ = @lots.remove(first)
  :makes(joined)
}

test "while five rake, the player promises and tips, and the boat loads, a plain model agrees" (
  seed: Int,
) {
  var stock = Stock(), rng = random.new(seed)
  var yard = Yard(stock), model = Model {}

  // Heaps are taken hold of well before they're tipped, so some are sold in between.
  var grips = List<(Grip, Int)>()
  for step in 0..1000 {
    today = step / 25
    raker = [Raker.player, :salter(0), :salter(1), :salter(2), :salter(3)][rng.below(5)]
    match rng.below(15) {
      0..=2 => {
        // A heap is at one of the nine shares, or just short of it.
        terms = orders.Terms.all[rng.below(9)]
        pile =
          heap_with(terms.mineral, terms.share - rng.below(3) / 2, rng.between(1, 4) * 1_000_000)
        model.rake(pile_on(edit yard, raker, pile, edit stock), raker, pile)
      }
      3..=6 => {
        _ = yard.finish_heap(raker, stock)
        for edit lot in model.lots {
          if lot.raker == raker { lot.raker = none }
        }
      }
      7..=10 => if not model.lots.is_empty() {
        k = rng.below(model.lots.size)
        expect yard.toggle_promise(model.lots[k].id, stock) == model.click(k)
      }
      11..=12 => if not model.lots.is_empty() {
        lot = model.lots[rng.below(model.lots.size)]
        grips.push((yard.grip(lot.id), lot.number))
      }
      13 => if not model.lots.is_empty() and grips.pop() is some((held, number)) {
        k = rng.below(model.lots.size)
        onto = model.lots[k].id
        if onto != held.place {
          expect yard.tip(held, onto, edit stock) == model.tip(number, k)
        }
      }
      else => {
        if yard.next_for_sale(stock) is some(id) { yard.load(id, today, edit stock) }
        model.load(today)
      }
    }

    expect yard.coins == model.coins
    expect stock.heaps.count(pile => pile.weight() > 0) == model.lots.size
    expect model.lots.all(lot => stock.heaps[lot.id] == lot.minerals)
    expect yard.promised.sorted()
      == model.lots.filter(lot => lot.promised_to is not none).map(lot => lot.id).sorted()
    for mineral in Mineral.all {
      book = model.books[Int(mineral)]
      expect yard.orders.open_for(mineral).map(it => (it.terms.rank, it.due, it.delivered))
        == model.terms(mineral).map(it => (book.filled + 1, book.opened + it.2, book.delivered))
    }
  }
}
