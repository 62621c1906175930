// A lost parcel may still be delivered. What was lost then counts as packed into it again, at that
// moment, and such a packing is called a recovery. It has the trail's entry of its loss.
import ./held
import ./item { Item, Move }
import ./parcel { Parcel }
import ./replay { Leg }

// The recoveries that one item's posted moves call for. A delivery that's too old for all of its
// packings was of an earlier use of the tracking number, and so isn't the first.
pub fn due(posted: [Leg]) -> List<Leg> {
  losses = posted.filter(leg => leg.kind is :loss)
  if losses.is_empty() { return [] }

  var first_delivery = Map<Parcel?, Moment>()
  for leg in posted {
    at = leg.delivered_at else continue
    edit first = first_delivery.get_or_insert(leg.to, at)
    if at < first { first = at }
  }

  losses.filter_map(loss => {
    at = try first_delivery.get(loss.from)
    if at < loss.at { return none }
    Leg { ..loss, kind: :recovery, at, from: none, to: loss.from, delivered_at: at }
  })
}

// Makes each recovery that's due and hasn't been made. A delivery that's posted late may turn out
// to be dated before a loss, so this also takes back any that's no longer due.
pub fn update(edit item: Item, posted: [Leg], recoveries: [Leg]) {
  claim item.continues(old item)

  mistaken = item.recovered.difference(Set.of(recoveries.map(leg => leg.entry)))
  if not mistaken.is_empty() {
    take_back(edit item, posted.filter(leg => mistaken.has(leg.entry)))
  }

  make(edit item, recoveries.filter(leg => not item.recovered.has(leg.entry)))
}

pub fn make(edit item: Item, recoveries: [Leg]) {
  claim item.continues(old item)

  if recoveries.is_empty() { return }
  item.recovered.extend(recoveries.map(leg => leg.entry))
  item.move_together(none, recoveries.map(leg => move_of(leg)))
}

// What was still held is dropped, and what was made is lost again.
fn take_back(edit item: Item, losses: [Leg]) {
  claim item.continues(old item)

  entries = Set.of(losses.map(loss => loss.entry))
  made = held.left_out_of(losses.map(loss => reversed(loss)), item.held)
  item.held.retain(move => move.from is not none or not entries.has(move.entry))
  item.recovered = item.recovered.difference(entries)
  for parcel, legs in made.group_by(leg => copy leg.to) {
    item.move_together(parcel, legs.map(leg => move_of(reversed(leg))))
  }
}

fn reversed(leg: Leg) -> Leg { Leg { ..leg, from: leg.to, to: leg.from } }

fn move_of(leg: Leg) -> Move {
  Move { entry: leg.entry, from: leg.from, to: leg.to, quantity: leg.quantity }
}
