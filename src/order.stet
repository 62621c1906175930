// An order, as the shop placed it.
import json { Json }
import time { Date }
import ./terms { Cents, Id, Quantity, Words }

// One line of an order. `item` is the code that warehouses know it by, and `gift_for` is the shop's
// name for its recipient.
pub data Line is Json {
  item: Id,
  name: Words,
  quantity: Quantity,
  unit_price_cents: Cents,
  promised: Date,
  gift_for: Id? = none,
}

pub type Lines = List<Line> where 1 <= it.size <= 100, "must have 1 to 100 items"

pub data Order { lines: Lines }
