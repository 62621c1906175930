// What a new order or message does to the stored data. A failure here saves nothing.
import error
import server/saved_state { Tx }
import ./item { Line }
import ./mailing
import ./message { Message }
import ./order { Order }
import ./parcel { packing_allowance }
import ./shipping
import ./state { Deed, Entry, State, Tracked }
import ./telling
import ./terms { Id }

// An estimate from the far future would overrule every real one, so a sender's clock may only be
// this far ahead.
const clock_allowance = 1h

// These bound the work that one scan causes. Each line of a move can add a lot or a held move to
// its order, and each cancellation a lot.
const max_orders_in_parcel = 100
const max_moves_of_order = 2_000
const max_cancellations_of_order = 2_000

pub type Receipt = new | repeat

pub fn place(edit state: State, tx: Tx, id: Id, lines: [Line]) -> Receipt {
  codes = Set.of(lines.map(line => copy line.item))
  error.check(codes.size == lines.size, "an item is listed twice", code: "repeated_item")
  if state.orders.get(id) is some(known) { return repeat_if(known.lines() == lines) }

  number = record(edit state, tx, :placed(id))
  as_placed = Order(id, lines)

  // Warehouses may have been quicker than the shop.
  var order = copy as_placed, recoveries = shipping.backlog(state, id)
  for row in state.trail.all_with_key(it => it.order, id) {
    recoveries.make_before(row.key(), edit order)
    if row.value().message() is some(message) { apply(edit order, row.key(), message) }
  }

  state.orders.insert(id, as_placed)
  settle(edit state, tx, number, id, as_placed, order)
  :new
}

pub fn accept(edit state: State, tx: Tx, message: Message) -> Receipt {
  if state.trail.find(it => it.message, (tx.user_id, message.id)) is some((_, known)) {
    return repeat_if(known.deed == :posted(message))
  }

  if message.at > tx.now + clock_allowance {
    fail error.bad_request("`at` is in the future", code: "in_the_future")
  }

  if message.needed_estimate() is some(estimate) and not estimate.is_possible() {
    fail error.bad_request("`expected` is past, or too far ahead", code: "impossible_day")
  }

  event = message.event.value
  number = record(edit state, tx, :posted(message))
  for id in event.orders() {
    if state.trail.sum_by(it => it.moves_of_order, id) > max_moves_of_order {
      fail error.conflict("an order has been moved too often", code: "order_full")
    }

    if state.trail.count_by(it => it.canceled, id) > max_cancellations_of_order {
      fail error.conflict("the order has had too many cancellations", code: "order_full")
    }
  }

  var affected = Set.of(event.orders())
  if message.report() is some((parcel, progress)) {
    var tracked = state.tracked(parcel)
    tracked.progress = tracked.progress.plus(progress)
    load(edit tracked, event.orders(), message.at)
    affected.extend(tracked.orders)
    state.parcels.put(parcel, tracked)
  }

  for id in affected {
    before = state.orders.get(id) else {
      if event is :canceled(_) { fail error.not_found("there's no such order") }
      continue  // `place` will find this message in the trail.
    }

    // A cancellation never waits, so an order that an older build stored is put right first.
    var order = copy before
    if event is :canceled(_) { shipping.review(state, edit order) }
    apply(edit order, number, message)
    settle(edit state, tx, number, id, before, order)
  }

  :new
}

// Brings the order up to date with its parcels, saves it and tells its readers. That's done once
// for each entry, after all of its moves, so nobody hears of a step that's already out of date.
fn settle(edit state: State, tx: Tx, entry: Int, id: Id, before: Order, take order: Order) {
  shipping.review(state, edit order)
  if order == before { return }
  telling.tell(edit state, entry, tx.now, before, order)
  mailing.follow(edit state, before, order)
  state.orders.put(id, order)
}

// Notes that units of these orders went into the parcel.
fn load(edit tracked: Tracked, orders: [Id], at: Moment) {
  if not orders.is_empty()
      and tracked.progress.delivered_at is some(then)
      and at > then + packing_allowance {
    fail error.conflict("that parcel had already been delivered", code: "already_delivered")
  }

  for id in orders { tracked.orders.push_unique(id) }
  if tracked.orders.size > max_orders_in_parcel {
    fail error.conflict("that parcel has too many orders", code: "parcel_full")
  }
}

fn repeat_if(is_same: Bool) -> Receipt {
  if not is_same {
    fail error.conflict("that id was used for something else", code: "id_reused")
  }

  :repeat
}

// Adds to the trail, and returns the entry's number.
fn record(edit state: State, tx: Tx, take deed: Deed) -> Int {
  number = state.trail.size() + 1
  state.trail.insert(number, Entry { sender: tx.user_id, received_at: tx.now, deed })
  number
}

fn apply(edit order: Order, entry: Int, message: Message) {
  order.apply(entry, message) catch refusal {
    fail match refusal {
      :no_such_item => error.not_found("the order has no such item")
      :too_few_unpacked => error.conflict("too few units are unpacked", code: "too_few_unpacked")
    }
  }
}
