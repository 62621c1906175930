// Those who get notices about an order, and the record of their units that a notice is made from.
import time { Date }
import ./holder { Gift, Holder, OfOrder }
import ./order { Order }
import ./terms { Id }
import ./units { Lot, Stage }

// With no `gift_for`, it's the order's buyer.
pub data Reader { order: Id, gift_for: Id? = none }

pub fn Reader.id(self) -> Text {
  gift_for = @gift_for else return Holder.buyer(OfOrder { order: @order }).id()
  Holder.recipient(Gift { order: @order, gift_for }).id()
}

pub fn readers_of(order: Order) -> List<Reader> {
  recipients = order.recipients().map(gift_for => Reader { order: order.id, gift_for })
  [Reader { order: order.id }] + recipients
}

// The lots of each of a reader's items, in the order's order.
pub data Snapshot { items: List<List<Lot>> }

pub fn Snapshot.all_lots(self) -> List<Lot> { @items.flat_map(lots => copy lots) }

pub fn Reader.snapshot(self, order: Order) -> Snapshot {
  var items = List<List<Lot>>()
  for item in order.items {
    if @gift_for is none or item.line.gift_for == @gift_for {
      items.push(without_parcels(item.units.lots))
    }
  }

  Snapshot { items }
}

// One lot for each stage and day, so that snapshots are equal unless a reader could tell them
// apart.
fn without_parcels(lots: [Lot]) -> List<Lot> {
  var counts = Map<(Date, Stage), Int>()
  for lot in lots { counts.get_or_insert((lot.day, lot.stage), 0) += lot.units }
  var merged = counts.map(((day, stage), units) => Lot { units, parcel: none, stage, day })
  merged.sort_by(lot => (lot.day, Int(lot.stage)))
  merged
}
