// A lost parcel may still be delivered. What was lost then counts as packed into it again, at that
// moment, and such a packing is called a recovery. It has the trail's entry of its loss. If a
// warehouse found the parcel first, that stands in for so much of it, as missing.stet works out.
import ./item { Item, Move, move_of }
import ./parcel { Parcel }
import ./replay { Leg }
import ./terms { Quantity }

// The recoveries that one item's posted moves call for. A tracking number may have been used more
// than once, so a loss goes by the delivery that counts for the last move into its parcel, or if
// it's dated before them all, for the first.
pub fn due(posted: [Leg]) -> List<Leg> {
  if not posted.any(leg => leg.kind is :loss) { return [] }

  legs = posted.sorted_by(leg => (leg.at, leg.kind is :loss))
  var delivery = Map<Parcel?, Moment?>(), recoveries = List<Leg>()
  for leg in reverse legs { delivery[leg.to] = leg.delivered_at }
  for leg in legs {
    delivery[leg.to] = leg.delivered_at
    if leg.kind is :loss and delivery.get(leg.from) is some(some(at)) and at >= leg.at {
      recoveries.push(Leg {
        ..leg,
        kind: :recovery,
        at,
        from: none,
        to: leg.from,
        delivered_at: at,
      })
    }
  }

  recoveries.sorted_by(leg => leg.entry)
}

// The packings into parcels that have turned up, if they're dated no later than that.
fn packings_in_time(posted: [Leg], recoveries: [Leg]) -> List<Leg> {
  deliveries = Set.of(recoveries.map(leg => (copy leg.to, leg.delivered_at)))
  posted.filter(leg => {
    leg.from is none
      and leg.delivered_at is some(at)
      and leg.at <= at
      and deliveries.has((leg.to, at))
  })
}

// Makes as much of each recovery as is due and hasn't been made. A message that's posted late may
// be a delivery from before the loss, or a packing that stands in, so this also takes back any
// excess.
pub fn update(edit item: Item, posted: [Leg], recoveries: [Leg], stood_in: [Move]) {
  claim item.continues(old item)

  if recoveries.is_empty() and item.recovered.is_empty() { return }
  losses = posted.filter(leg => item.recovered.has(leg.entry))
  made = less(losses.map(loss => reversed(move_of(loss))), item.stood_in, move => move.entry)

  item.recovered = Set.of(recoveries.map(leg => leg.entry))
  item.stood_in = stood_in
  wanted = less(recoveries.map(leg => move_of(leg)), item.stood_in, move => move.entry)

  take_back(edit item, less(made, wanted, move => move.entry), packings_in_time(posted, recoveries))
  missing = less(wanted, made, move => move.entry)
  if not missing.is_empty() { item.move_together(none, missing) }
}

pub fn make_in_full(edit item: Item, recovery: Leg) {
  claim item.continues(old item)

  item.recovered.add(recovery.entry)
  item.move_together(none, [move_of(recovery)])
}

// What was still held is dropped, and what was made is lost again.
fn take_back(edit item: Item, excess: [Move], packings: [Leg]) {
  claim item.continues(old item)

  if excess.is_empty() { return }
  made = cancel_out(edit item.held, excess, move => (move.entry, move.from is none))
  mistaken = made.filter(move => not item.recovered.has(move.entry))
  replaced = made.filter(move => item.recovered.has(move.entry))

  // A packing that's held gets the units that it stands in for where they are. On the shelf, an
  // older held move would take them.
  in_time = item.recovered.union(Set.of(packings.map(leg => leg.entry)))
  spare = cancel_out(edit item.held, replaced, move => (copy move.to, in_time.has(move.entry)))
  for parcel, moves in (mistaken + spare).group_by(move => copy move.to) {
    item.move_together(parcel, moves.map(move => reversed(move)))
  }
}

// Takes the units that they have in common out of both, and returns what's left of `moves`.
fn cancel_out<K: Key + Copy>(
  edit held: List<Move>,
  moves: [Move],
  key: fn(Move) -> K,
) -> List<Move> {
  left = less(moves, held, key)
  held = less(held, moves, key)
  left
}

// What's left of `moves` once the units of `others` are taken from the first with the same key.
fn less<K: Key + Copy>(moves: [Move], others: [Move], key: fn(Move) -> K) -> List<Move> {
  var owed = Map<K, Int>(), left = List<Move>()
  for move in others { owed.get_or_insert(key(move), 0) += move.quantity }
  for move in moves {
    edit units = owed.get_or_insert(key(move), 0)
    taken = min(units, move.quantity)
    units -= taken
    left.push(Move { ..move, quantity: Quantity.of(move.quantity - taken) else continue })
  }

  left
}

fn reversed(move: Move) -> Move { Move { ..move, from: move.to, to: move.from } }
