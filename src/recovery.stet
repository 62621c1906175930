// How lost units come back. A loss puts its units on the shelf, and each may turn up once:
// - A warehouse packs it into the same parcel again, which is an ordinary packing.
// - A warehouse repacks it out of that parcel. This is a *reboxing*, and counts as a packing into
//   the new one.
// - Otherwise the parcel's delivery counts as packing it again. This is a *recovery*.
//
// missing.stet counts those from the dates alone, and this module gives them their units. A
// replacement may want the same ones, and there are two rules for who gets them:
// - *By posting.* A recovery takes what's on the shelf when it becomes known, as any other move
//   does. So a replacement that was posted first keeps its units, even if it's dated later.
// - *By date,* for good, once the item has been repacked out of a lost parcel. Any late message may
//   change how much of that was a reboxing, and so every move that follows it. They're all made
//   afresh, and the earlier date has the units.
import ./item { Item }
import ./missing { TurnedUp }
import ./moves { Leg, Move, in_order, less, move_of }
import ./order { Order }
import ./parcel { Parcel }
import ./terms { Id }

// Moves the lost units that have turned up. Returns every leg that counts, whether made or held.
pub fn bring_back(edit item: Item, take posted: List<Leg>) -> List<Leg> {
  claim item.continues(old item)

  turned_up = missing.turned_up(posted)
  if not turned_up.is_repacked_after_loss {
    give_by_posting(edit item, posted, turned_up)
    return turned_up.added_to(posted)
  }

  legs = turned_up.added_to(posted)
  give_by_date(edit item, legs)
  legs
}

// Makes as much of each recovery as is due and hasn't been made. A message that's posted late may
// be a delivery from before the loss, or show that a warehouse found the units first, so this also
// takes back any excess.
fn give_by_posting(edit item: Item, posted: [Leg], turned_up: TurnedUp) {
  claim item.continues(old item)

  recoveries = turned_up.recoveries
  if recoveries.is_empty() and item.recovered.is_empty() { return }
  losses = posted.filter(leg => item.recovered.has(leg.entry))
  made =
    less(losses.map(loss => reversed(move_of(loss))), item.found_by_warehouse, move => move.entry)

  item.recovered = Set.of(recoveries.map(leg => leg.entry))
  item.found_by_warehouse = turned_up.found_by_warehouse
  wanted = less(recoveries.map(leg => move_of(leg)), item.found_by_warehouse, move => move.entry)

  take_back(edit item, less(made, wanted, move => move.entry), packings_in_time(posted, recoveries))
  unmade = less(wanted, made, move => move.entry)
  if not unmade.is_empty() { item.move(none, unmade, :by_place) }
}

// This starts from the shelf each time, so it needs no record of the recoveries that were made.
fn give_by_date(edit item: Item, legs: [Leg]) {
  claim item.continues(old item)

  item.recovered = Set()
  item.found_by_warehouse = []
  item.retrace(in_order(legs).map(leg => move_of(leg)))
}

// The recoveries of an order that's placed after its messages, latest first. To go by posting, each
// has to be made in its turn among them, and it would be too slow to call `bring_back` after every
// one. So they're made in full, and one call at the end takes back what a warehouse had found.
pub type Backlog { pending: List<Pending> }

// `known_from` is the trail's entry of the loss or the delivery, whichever was posted second.
data Pending { known_from: Int, item: Id, recovery: Move }

// `delivery_entry` gives the first entry that delivers the parcel at that moment or later.
pub fn Backlog.new(
  legs_by_item: Map<Id, List<Leg>>,
  delivery_entry: fn(Parcel, Moment) -> Int,
) -> Backlog {
  var pending = List<Pending>()
  for item, posted in legs_by_item {
    for leg in missing.recoveries_due(posted) {
      delivery = delivery_entry(leg.to else panic("a recovery is into a parcel"), leg.at)
      pending.push(Pending { known_from: max(leg.entry, delivery), item, recovery: move_of(leg) })
    }
  }

  pending.sort_by(it => -it.known_from)
  Backlog { pending }
}

// Makes the recoveries that were known before this entry of the trail.
pub fn Backlog.make_before(edit self, entry: Int, edit order: Order) {
  claim order.continues(old order)

  while @pending.last() is some(next) and next.known_from < entry {
    if edit order.item(next.item) is some(item) { make_in_full(edit item, next.recovery) }
    @pending.pop()
  }
}

fn make_in_full(edit item: Item, recovery: Move) {
  claim item.continues(old item)

  item.recovered.add(recovery.entry)
  item.move(none, [recovery], :by_place)
}

// What was still held is dropped, and what was made is lost again.
fn take_back(edit item: Item, excess: [Move], packings: [Leg]) {
  claim item.continues(old item)

  if excess.is_empty() { return }
  made = cancel_out(edit item.held, excess, move => move.leg_id())
  mistaken = made.filter(move => not item.recovered.has(move.entry))
  replaced = made.filter(move => item.recovered.has(move.entry))

  // A held packing that takes a recovery's place gets its units where they are. On the shelf, an
  // older held move would take them.
  in_time = item.recovered.union(Set.of(packings.map(leg => leg.entry)))
  spare = cancel_out(edit item.held, replaced, move => (copy move.to, in_time.has(move.entry)))
  for parcel, moves in (mistaken + spare).group_by(move => copy move.to) {
    item.move(parcel, moves.map(move => reversed(move)), :by_place)
  }
}

// The packings into parcels that have turned up, if they're dated no later than that.
fn packings_in_time(posted: [Leg], recoveries: [Leg]) -> List<Leg> {
  deliveries = Set.of(recoveries.map(leg => (copy leg.to, leg.delivered_at)))
  posted.filter(leg => {
    leg.from is none
      and leg.delivered_at is some(at)
      and leg.at <= at
      and deliveries.has((leg.to, at))
  })
}

// Takes the units that they have in common out of both, and returns what's left of `moves`.
fn cancel_out<K: Key + Copy>(
  edit held: List<Move>,
  moves: [Move],
  key: fn(Move) -> K,
) -> List<Move> {
  left = less(moves, held, key)
  held = less(held, moves, key)
  left
}

fn reversed(move: Move) -> Move { Move { ..move, from: move.to, to: move.from } }
