// Brings an order's units up to date with their parcels. What a report means for a unit depends on
// when the unit was in that parcel, and either may turn up late, so this goes back to the trail.
import ./item { Item }
import ./moves { Kind, Leg, legs_less }
import ./order { Order }
import ./parcel { Parcel, Progress, packing_allowance }
import ./recovery { Backlog }
import ./replay
import ./state { State }
import ./terms { Id }

pub fn review(state: State, edit order: Order) {
  claim order.continues(old order)

  var legs = legs_by_item(state, order.id)
  for edit item in order.items {
    review_item(state, edit item, legs.swap_remove(item.line.item) else [])
  }
}

fn review_item(state: State, edit item: Item, take posted: List<Leg>) {
  claim item.continues(old item)

  counted = recovery.bring_back(edit item, posted)

  // The replay could give a held move units that are known to have gone elsewhere.
  legs = legs_less(counted, item.held)
  undelivered =
    Set.of(legs.filter_map(leg => if leg.delivered_at is none { copy leg.to } else { none }))
  stocks = replay.stocks_after(item.line.quantity, legs, parcel => first_scan(state, parcel))
  item.units.make_good(stocks)
  item.units.deliver(stocks)
  item.follow(parcel => {
    progress = state.progress(parcel)
    if undelivered.has(parcel) { Progress { ..progress, delivered_at: none } } else { progress }
  })

  item.units.restage(stocks)
}

// The recoveries that an order has missed, if it's placed after its messages.
pub fn backlog(state: State, order: Id) -> Backlog {
  Backlog(legs_by_item(state, order), (parcel, at) => {
    deliveries = state.trail.all_by(it => it.delivery).under(parcel).from((parcel, at))
    deliveries.keys().min() else panic("a recovery has a delivery")
  })
}

// Every move that has been posted, whether it was made or is held.
fn legs_by_item(state: State, order: Id) -> Map<Id, List<Leg>> {
  var legs = Map<Id, List<Leg>>()
  for row in state.trail.all_with_key(it => it.moves_of_order, order) {
    :posted(message) = row.value().deed else panic("only a message moves units")
    (from, to, contents) = message.event.value.move() else panic("only a move is in that index")
    kind: Kind = if message.event.value is :lost(_) { :loss } else { :plain }
    delivered_at = if to is some(parcel) { first_delivery(state, parcel, message.at) } else { none }
    for share in contents {
      if share.order != order { continue }
      leg = Leg {
        entry: row.key(),
        kind,
        at: message.at,
        from,
        to,
        quantity: share.quantity,
        delivered_at,
      }

      legs.get_or_insert(share.item, []).push(leg)
    }
  }

  legs
}

fn first_scan(state: State, parcel: Parcel) -> Moment? {
  for row in state.trail.all_by(it => it.scan).under(parcel) {
    if row.value().deed is :posted(message) { return message.at }
  }

  none
}

// The first that counts for units which went into the parcel at `packed_at`.
fn first_delivery(state: State, parcel: Parcel, packed_at: Moment) -> Moment? {
  since = packed_at - packing_allowance
  for row in state.trail.all_by(it => it.delivery).under(parcel).from((parcel, since)) {
    if row.value().deed is :posted(message) { return message.at }
  }

  none
}
