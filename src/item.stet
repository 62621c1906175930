// One item of an order: what was bought, and where its units are.
import json { Json }
import time { Date }
import server/store
import ./held
import ./moves { Move }
import ./parcel { Estimate, Parcel, Progress, newest }
import ./terms { Cents, Id, Quantity, Words }
import ./units { Units, at_stage }

// One line of an order. `item` is the code that warehouses know it by, and `gift_for` is the shop's
// name for its recipient.
pub data Line is Json {
  item: Id,
  name: Words,
  quantity: Quantity,
  unit_price_cents: Cents,
  promised: Date,
  gift_for: Id? = none,
}

pub data Item {
  line: Line,
  units: Units,
  shelf_estimate: Estimate? = none,  // for the units that aren't in a parcel
  held: List<Move> = [],  // moves whose units aren't yet known to have reached their `from`

  // The recoveries that `recovery.give_by_posting` has made: the entries of their losses, and the
  // parts of those that it left out. Both are emptied once the item goes by date.
  recovered: Set<Int> = Set(),
  found_by_warehouse: List<Move> = [],
}

pub Item is store.Row { found_by_warehouse as "stood_in" }

pub fn Item.new(line: Line) -> Item { Item { line, units: Units(line.quantity, line.promised) } }

pub spec fn Item.keeps_final_units_of(self, was: Item) -> Bool {
  at_stage(@units.lots, :delivered) >= at_stage(was.units.lots, :delivered)
    and at_stage(@units.lots, :canceled) >= at_stage(was.units.lots, :canceled)
}

// What every change to an item has to leave alone.
pub spec fn Item.continues(self, was: Item) -> Bool {
  @line == was.line and @units.ordered == was.units.ordered and @keeps_final_units_of(was)
}

pub fn Item.expect_unpacked(edit self, estimate: Estimate) {
  @shelf_estimate = newest(@shelf_estimate, estimate)
}

// Units may reach one place by several routes through the held moves. A posted move makes a lot
// for each route. Recoveries may come by the thousand, so they make one for each place, which
// searches the lots less often. Agents see the lots, so neither can be used for the other.
pub type Split = by_route | by_place

// Makes as much of these moves out of `from` as the units at hand allow, and holds the rest. Units
// that reach a place then go on with any move that was held for them.
pub fn Item.move(edit self, from: Parcel?, take moves: List<Move>, split: Split) {
  claim @continues(old self)

  @held.append(moves)
  var arrivals = held.release(edit @held, from, @units.count_in(from))
  if split is :by_place { arrivals = held.by_place(arrivals) }
  for arrival in arrivals { _ = @units.move(from, arrival.place, arrival.units) }
}

// Puts the units where they'd be if just these moves had been posted, in this order, and holds what
// would be held. Canceled units make none of them.
pub fn Item.retrace(edit self, take moves: List<Move>) {
  claim @continues(old self)

  var excess = Map<Parcel?, Int>(), total: Size = 0
  for lot in @units.lots {
    if lot.stage is :canceled { continue }
    excess.get_or_insert(lot.parcel, 0) += lot.units
    total += lot.units
  }

  @held = moves
  excess.get_or_insert(none, 0) -= total
  for arrival in held.release(edit @held, none, total) {
    excess.get_or_insert(arrival.place, 0) -= arrival.units
    excess.get_or_insert(none, 0) += arrival.units
  }

  var spare =
    excess.filter_map((place, units) => if units > 0 { (copy place, units) } else { none })
  for place, units in excess {
    var short = -units
    while short > 0 {
      (from, available) = spare.pop() else panic("what one place lacks is in another")
      moved = min(short, available)
      _ = @units.move(from, place, moved)
      if moved < available { spare.push((from, available - moved)) }
      short -= moved
    }
  }
}

pub fn Item.follow(edit self, progress_of: fn(Parcel) -> Progress) {
  shelf = Progress { estimate: @shelf_estimate }
  @units.follow(place => if place is some(parcel) { progress_of(parcel) } else { shelf })
}
