// What a new order or message does to the stored data. A failure here saves nothing.
import error
import server/saved_state { Tx }
import ./item { Line }
import ./mailing
import ./message { Message }
import ./order { Order }
import ./parcel { packing_allowance }
import ./shipping
import ./state { Deed, Entry, State, Tracked }
import ./telling
import ./terms { Id }

// An estimate from the far future would overrule every real one, so a sender's clock may only be
// this far ahead.
const clock_allowance = 1h

// These bound the work that one scan causes. Each line of a move can add a lot or a held move to
// its order, and each cancellation a lot.
const max_orders_in_parcel = 100
const max_moves_of_order = 2_000
const max_cancellations_of_order = 2_000

pub type Receipt = new | repeat

pub fn place(edit state: State, tx: Tx, id: Id, lines: [Line]) -> Receipt {
  codes = Set.of(lines.map(line => copy line.item))
  error.check(codes.size == lines.size, "an item is listed twice", code: "repeated_item")
  if state.orders.get(id) is some(known) { return repeat_if(known.lines() == lines) }

  number = record(edit state, tx, :placed(id))
  as_placed = Order(id, lines)
  var order = copy as_placed
  catch_up(state, edit order)
  state.orders.insert(id, as_placed)
  settle(edit state, tx, number, id, as_placed, order)
  :new
}

// Applies the messages that came before the order, since warehouses may be quicker than the shop.
fn catch_up(state: State, edit order: Order) {
  claim order.continues(old order)

  var recoveries = shipping.backlog(state, order.id)
  for row in state.trail.all_with_key(it => it.order, order.id) {
    recoveries.make_before(row.key(), edit order)
    if row.value().message() is some(message) { apply(edit order, row.key(), message) }
  }
}

pub fn accept(edit state: State, tx: Tx, message: Message) -> Receipt {
  if state.trail.find(it => it.message, (tx.user_id, message.id)) is some((_, known)) {
    return repeat_if(known.deed == :posted(message))
  }

  check_dates(message, tx.now)
  number = record(edit state, tx, :posted(message))
  named = message.event.value.orders()
  for id in named { check_order_limits(state, id) }

  if message.event.value is :canceled(share) {
    cancel(edit state, tx, number, share.order, message)
    return :new
  }

  var affected = Set.of(named)
  affected.extend(update_parcel(edit state, message, named))
  for id in affected { update_order(edit state, tx, number, id, message) }
  :new
}

fn check_dates(message: Message, now: Moment) {
  if message.at > now + clock_allowance {
    fail error.bad_request("`at` is in the future", code: "in_the_future")
  }

  if message.needed_estimate() is some(estimate) and not estimate.is_possible() {
    fail error.bad_request("`expected` is past, or too far ahead", code: "impossible_day")
  }
}

// The new message has to be in the trail already, so that it's counted.
fn check_order_limits(state: State, id: Id) {
  if state.trail.sum_by(it => it.moves_of_order, id) > max_moves_of_order {
    fail error.conflict("an order has been moved too often", code: "order_full")
  }

  if state.trail.count_by(it => it.canceled, id) > max_cancellations_of_order {
    fail error.conflict("the order has had too many cancellations", code: "order_full")
  }
}

// Saves what the message reports of a parcel, if anything, unless `check_packing` refuses it.
// `named` are the orders that it lists. Returns all those that have been put in that parcel.
fn update_parcel(edit state: State, message: Message, named: [Id]) -> List<Id> {
  (parcel, progress) = message.report() else return []
  var tracked = state.tracked(parcel)
  tracked.progress = tracked.progress.plus(progress)
  for id in named { tracked.orders.push_unique(id) }
  if not named.is_empty() { check_packing(tracked, message.at) }

  orders = copy tracked.orders
  state.parcels.put(parcel, tracked)
  orders
}

// `tracked` is the parcel as it would be with units packed into it at that moment.
fn check_packing(tracked: Tracked, at: Moment) {
  if tracked.progress.delivered_at is some(then) and at > then + packing_allowance {
    fail error.conflict("that parcel had already been delivered", code: "already_delivered")
  }

  if tracked.orders.size > max_orders_in_parcel {
    fail error.conflict("that parcel has too many orders", code: "parcel_full")
  }
}

// If the order isn't placed yet, `catch_up` will find this message in the trail.
fn update_order(edit state: State, tx: Tx, entry: Int, id: Id, message: Message) {
  before = state.orders.get(id) else return
  var order = copy before
  apply(edit order, entry, message)
  settle(edit state, tx, entry, id, before, order)
}

// A cancellation never waits, and is judged by what's unpacked now. So an order that an older build
// stored has to be put right first, where any other message leaves that to `settle`.
fn cancel(edit state: State, tx: Tx, entry: Int, id: Id, message: Message) {
  before = state.orders.get(id) else fail error.not_found("there's no such order")
  var order = copy before
  shipping.review(state, edit order)
  apply(edit order, entry, message)
  settle(edit state, tx, entry, id, before, order)
}

// Brings the order up to date with its parcels, saves it and tells its readers. That's done once
// for each entry, after all of its moves, so nobody hears of a step that's already out of date.
fn settle(edit state: State, tx: Tx, entry: Int, id: Id, before: Order, take order: Order) {
  shipping.review(state, edit order)
  if order == before { return }
  telling.tell(edit state, entry, tx.now, before, order)
  mailing.follow(edit state, before, order)
  state.orders.put(id, order)
}

fn repeat_if(is_same: Bool) -> Receipt {
  if not is_same {
    fail error.conflict("that id was used for something else", code: "id_reused")
  }

  :repeat
}

// Adds to the trail, and returns the entry's number.
fn record(edit state: State, tx: Tx, take deed: Deed) -> Int {
  number = state.trail.size() + 1
  state.trail.insert(number, Entry { sender: tx.user_id, received_at: tx.now, deed })
  number
}

fn apply(edit order: Order, entry: Int, message: Message) {
  order.apply(entry, message) catch refusal {
    fail match refusal {
      :no_such_item => error.not_found("the order has no such item")
      :too_few_unpacked => error.conflict("too few units are unpacked", code: "too_few_unpacked")
    }
  }
}
