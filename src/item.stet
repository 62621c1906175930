// One item of an order: what was bought, and where its units are.
import json { Json }
import time { Date }
import ./parcel { Parcel, Progress }
import ./terms { Cents, Id, Quantity, Words }
import ./units { Units }

// One line of an order. `item` is the code that warehouses know it by, and `gift_for` is the shop's
// name for its recipient.
pub data Line is Json {
  item: Id,
  name: Words,
  quantity: Quantity,
  unit_price_cents: Cents,
  promised: Date,
  gift_for: Id? = none,
}

pub data Item { line: Line, units: Units }

pub fn Item.new(line: Line) -> Item { Item { line, units: Units(line.quantity, line.promised) } }

pub fn Item.follow(edit self, progress_of: fn(Parcel) -> Progress) {
  @units.follow(place => if place is some(parcel) { progress_of(parcel) } else { Progress {} })
}
