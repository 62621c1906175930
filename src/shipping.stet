// Brings an order's units up to date with their parcels. What a report means for a unit depends on
// when the unit was in that parcel, and either may turn up late, so this goes back to the trail.
import ./item { Item }
import ./moves { Kind, Leg, legs_less }
import ./order { Order }
import ./parcel { Parcel, Progress, packing_allowance }
import ./recovery { Backlog }
import ./replay
import ./state { State }
import ./terms { Id }

pub fn review(state: State, edit order: Order) {
  claim order.continues(old order)

  var legs = legs_by_item(state, order.id)
  for edit item in order.items {
    review_item(state, edit item, legs.swap_remove(item.line.item) else [])
  }
}

fn review_item(state: State, edit item: Item, take posted: List<Leg>) {
  claim item.continues(old item)

  counted = recovery.bring_back(edit item, posted)

  // The replay could give a held move units that are known to have gone elsewhere.
  update_stages(state, edit item, legs_less(counted, item.held))
}

// Gives the units their stages and days, now that they're in the right places. A lot doesn't record
// where it has been, so `stocks` supplies what depends on that.
fn update_stages(state: State, edit item: Item, take made: List<Leg>) {
  claim item.continues(old item)

  // Any delivery of these parcels was of an earlier use of the number, so `follow` mustn't see it.
  undelivered =
    Set.of(made.filter_map(leg => if leg.delivered_at is none { copy leg.to } else { none }))
  stocks = replay.stocks_after(item.line.quantity, made, parcel => first_scan(state, parcel))

  // A real arrival first makes up for a unit that was wrongly called delivered. Once it had been
  // delivered itself, both would count.
  item.units.make_good(stocks)

  // The other arrivals are delivered. `follow` would miss those that have since left their parcel,
  // or whose number is in use again, and give them a new day that readers would hear of.
  item.units.deliver(stocks)

  // What's still to come takes the day and the stage of the place where it is now.
  item.follow(parcel => {
    progress = state.progress(parcel)
    if undelivered.has(parcel) { Progress { ..progress, delivered_at: none } } else { progress }
  })

  // That leaves units in a parcel with no scan, which have shipped only if they did so in another.
  item.units.restage(stocks)
}

// The recoveries that an order has missed, if it's placed after its messages.
pub fn backlog(state: State, order: Id) -> Backlog {
  Backlog(legs_by_item(state, order), (parcel, at) => {
    deliveries = state.trail.all_by(it => it.delivery).under(parcel).from((parcel, at))
    deliveries.keys().min() else panic("a recovery has a delivery")
  })
}

// Every move that has been posted, whether it was made or is held.
fn legs_by_item(state: State, order: Id) -> Map<Id, List<Leg>> {
  var legs = Map<Id, List<Leg>>()
  for row in state.trail.all_with_key(it => it.moves_of_order, order) {
    :posted(message) = row.value().deed else panic("only a message moves units")
    (from, to, contents) = message.event.value.move() else panic("only a move is in that index")
    kind: Kind = if message.event.value is :lost(_) { :loss } else { :plain }
    delivered_at = if to is some(parcel) { first_delivery(state, parcel, message.at) } else { none }
    for share in contents {
      if share.order != order { continue }
      leg = Leg {
        entry: row.key(),
        kind,
        at: message.at,
        from,
        to,
        quantity: share.quantity,
        delivered_at,
      }

      legs.get_or_insert(share.item, []).push(leg)
    }
  }

  legs
}

fn first_scan(state: State, parcel: Parcel) -> Moment? {
  for row in state.trail.all_by(it => it.scan).under(parcel) {
    if row.value().deed is :posted(message) { return message.at }
  }

  none
}

// The first that counts for units which went into the parcel at `packed_at`.
fn first_delivery(state: State, parcel: Parcel, packed_at: Moment) -> Moment? {
  since = packed_at - packing_allowance
  for row in state.trail.all_by(it => it.delivery).under(parcel).from((parcel, since)) {
    if row.value().deed is :posted(message) { return message.at }
  }

  none
}
