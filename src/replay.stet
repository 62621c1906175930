// Works out which of an item's units have shipped or been delivered. That depends on whether they
// left each parcel before or after its scan and its delivery, so the moves are played again in the
// order in which they happened, whichever order they were posted in.
import ./moves { Leg, Places, in_order }
import ./parcel { Parcel }
import ./terms { Quantity }

pub data Stock { waiting: Size = 0, shipped: Size = 0, delivered: Size = 0 }

fn Stock.total(self) -> Int { @waiting + @shipped + @delivered }

fn Stock.ship(edit self) {
  self = Stock { shipped: @waiting + @shipped, delivered: @delivered }
}

fn Stock.shelve(edit self) {
  self = Stock { waiting: @waiting + @shipped, delivered: @delivered }
}

fn Stock.deliver(edit self) { self = Stock { delivered: @total() } }

// As in `Units.move`, delivered units go first, and waiting ones last.
fn Stock.remove(edit self, wanted: Quantity) -> Stock {
  delivered = min(wanted, @delivered)
  shipped = min(wanted - delivered, @shipped)
  waiting = min(wanted - delivered - shipped, @waiting)
  @delivered -= delivered
  @shipped -= shipped
  @waiting -= waiting
  Stock { waiting, shipped, delivered }
}

// What was lost hadn't been delivered, so here the delivered units go last.
fn Stock.recover(edit self, wanted: Quantity) -> Stock {
  waiting = min(wanted, @waiting)
  delivered = min(wanted - waiting, @delivered)
  @waiting -= waiting
  @delivered -= delivered
  Stock { waiting, delivered }
}

fn Stock.add(edit self, more: Stock) {
  @waiting += more.waiting
  @shipped += more.shipped
  @delivered += more.delivered
}

// The shelf or a parcel. `arrived` counts the units that earlier uses of its tracking number
// delivered. `stock` has the others that are in it now, and `delivered_at` is for those.
data Stop {
  stock: Stock = Stock {},
  arrived: Size = 0,
  scanned_at: Moment?,
  delivered_at: Moment? = none,
}

fn Stop.total(self) -> Int { @stock.total() + @arrived }

// At a tie, a scan comes before a move. A delivery can't be taken back, so it comes after.
fn Stop.catch_up(edit self, move_at: Moment) {
  if @scanned_at is some(at) and at <= move_at { @stock.ship() }
  if @delivered_at is some(at) and at < move_at { @stock.deliver() }
}

fn Stop.add(edit self, leg: Leg, moved: Stock) {
  @catch_up(leg.at)
  if @delivered_at is some(at) and at < leg.at and leg.delivered_at != at {
    @arrived += replace(edit @stock, Stock {}).total()
  }

  @stock.add(moved)
  @delivered_at = leg.delivered_at
}

// If the tracking number has been used again, a move is of what was packed since.
fn Stop.remove(edit self, wanted: Quantity) -> Stock {
  var moved = @stock.remove(wanted)
  arrived = min(wanted - moved.total(), @arrived)
  @arrived -= arrived
  moved.delivered += arrived
  moved
}

fn Stop.final_stock(self) -> Stock {
  var stock = @stock
  if @scanned_at is not none { stock.ship() }
  if @delivered_at is not none { stock.deliver() }
  stock.delivered += @arrived
  stock
}

// A leg, and the numbers of its places.
data Step { leg: read Leg, from: Size, to: Size }

// Returns what ends up in each place. Canceled units are among those that wait on the shelf.
pub fn stocks_after(
  ordered: Quantity,
  take legs: List<Leg>,
  first_scan: fn(Parcel) -> Moment?,
) -> Map<Parcel?, Stock> {
  var places = Places()
  shelf = places.number(none)
  sorted = in_order(legs)
  var steps = List<Step>()
  for leg in sorted {
    steps.push(Step { leg, from: places.number(leg.from), to: places.number(leg.to) })
  }

  var stops = places.numbers.map((place, _) => Stop {
    scanned_at: if place is some(parcel) { first_scan(parcel) } else { none },
  })

  stops[shelf].stock.waiting = ordered
  var disputed_losses = Set<Int>()
  while next_step(steps, stops) is some(at) {
    make(steps.remove(at), edit stops, edit disputed_losses)
  }

  var stocks = Map<Parcel?, Stock>()
  for place, number in places.numbers { stocks[place] = stops[number].final_stock() }
  stocks
}

// Moves may share a time, and senders' clocks differ, so a move waits for its units. It only makes
// do with fewer once no other can be made in full.
fn next_step(steps: [Step], stops: [Stop]) -> Int? {
  steps.find_where(step => stops[step.from].total() >= step.leg.quantity)
    else steps.find_where(step => stops[step.from].total() > 0)
}

// `disputed_losses` has the entries of those that took units which had been delivered. Reboxing one
// of them takes such units again, as a packing does.
fn make(step: Step, edit stops: [Stop], edit disputed_losses: Set<Int>) {
  leg = step.leg
  edit source = stops[step.from]
  source.catch_up(leg.at)
  var moved = match leg.kind {
    :plain | :loss => source.remove(leg.quantity)
    :reboxing(loss) if disputed_losses.has(loss) => source.remove(leg.quantity)
    :reboxing(_) | :recovery => source.stock.recover(leg.quantity)
  }

  if leg.kind is :loss and moved.delivered > 0 { disputed_losses.add(leg.entry) }
  if leg.to is none { moved.shelve() }
  stops[step.to].add(leg, moved)
}
