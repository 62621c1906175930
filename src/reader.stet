// Those who get notices about an order, and the record of their units that a notice is made from.
import time { Date }
import ./holder { Gift, Holder, OfOrder }
import ./order { Order }
import ./terms { Id, Quantity }
import ./units { Lot, Stage }

// With no `gift_for`, it's the order's buyer.
pub data Reader { order: Id, gift_for: Id? = none }

pub fn Reader.id(self) -> Text {
  gift_for = @gift_for else return Holder.buyer(OfOrder { order: @order }).id()
  Holder.recipient(Gift { order: @order, gift_for }).id()
}

pub fn readers_of(order: Order) -> List<Reader> {
  recipients = order.recipients().map(gift_for => Reader { order: order.id, gift_for })
  [Reader { order: order.id }] + recipients
}

// The lots of each of a reader's items, as they were ordered. To a recipient, a gift is one item.
pub data Snapshot { items: List<List<Lot>> }

pub fn Reader.snapshot(self, order: Order) -> Snapshot {
  if @gift_for is some(gift_for) {
    return Snapshot { items: [without_parcels(order.lots_for(gift_for))] }
  }

  Snapshot { items: order.items.map(item => without_parcels(item.units.lots)) }
}

pub spec fn Snapshot.has_coming_on(self, day: Date) -> Bool {
  any lots in @items {
    any lot in lots { lot.day == day and lot.stage is :waiting | :shipped }
  }
}

// The days on which any units are still to come, soonest first.
pub fn Snapshot.expected(self) -> List<Date> {
  claim every day: Date { result.has(day) == @has_coming_on(day) }

  units.schedule(@items.flat_map(lots => copy lots)).map(due => due.day)
}

const largest_lot: Quantity = 9_999

// Merges the lots of each stage and day, so that snapshots are equal unless a reader could tell
// them apart. A gift may have more of those than one lot holds.
fn without_parcels(lots: [Lot]) -> List<Lot> {
  var counts = Map<(Date, Stage), Int>(), merged = List<Lot>()
  for lot in lots { counts.get_or_insert((lot.day, lot.stage), 0) += lot.units }
  for (day, stage), count in counts {
    for done in 0..count by largest_lot {
      merged.push(Lot { units: min(count - done, largest_lot), parcel: none, stage, day })
    }
  }

  merged.sort_by(lot => (lot.day, Int(lot.stage)))
  merged
}
