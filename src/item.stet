// One item of an order: what was bought, and where its units are.
import json { Json }
import time { Date }
import ./held
import ./parcel { Estimate, Parcel, Progress, newest }
import ./terms { Cents, Id, Quantity, Words }
import ./units { Units, at_stage }

// One line of an order. `item` is the code that warehouses know it by, and `gift_for` is the shop's
// name for its recipient.
pub data Line is Json {
  item: Id,
  name: Words,
  quantity: Quantity,
  unit_price_cents: Cents,
  promised: Date,
  gift_for: Id? = none,
}

// What the trail's entry number `entry` says was moved. A missing parcel stands for the shelf.
pub data Move is Json { entry: Int, from: Parcel?, to: Parcel?, quantity: Quantity }

pub data Item {
  line: Line,
  units: Units,
  shelf_estimate: Estimate? = none,  // for the units that aren't in a parcel
  held: List<Move> = [],  // moves whose units aren't yet known to have reached their `from`
  recovered: Set<Int> = Set(),  // the entries of the losses that have been packed again
  stood_in: List<Move> = [],  // the parts of those that are left out, since a warehouse packed them
}

pub fn Item.new(line: Line) -> Item { Item { line, units: Units(line.quantity, line.promised) } }

pub spec fn Item.keeps_final_units_of(self, was: Item) -> Bool {
  at_stage(@units.lots, :delivered) >= at_stage(was.units.lots, :delivered)
    and at_stage(@units.lots, :canceled) >= at_stage(was.units.lots, :canceled)
}

// What every change to an item has to leave alone.
pub spec fn Item.continues(self, was: Item) -> Bool {
  @line == was.line and @units.ordered == was.units.ordered and @keeps_final_units_of(was)
}

pub fn Item.expect_unpacked(edit self, estimate: Estimate) {
  @shelf_estimate = newest(@shelf_estimate, estimate)
}

// Makes as much of the move as the units at hand allow, and holds the rest. Units that reach a
// place then go on with any move that was held for them.
pub fn Item.move(edit self, move: Move) {
  claim @continues(old self)

  @held.push(move)
  at_hand = @units.count_in(move.from)
  for arrival in held.release(edit @held, move.from, at_hand) {
    _ = @units.move(move.from, arrival.place, arrival.units)
  }
}

// The same for many moves out of one place. The lots are searched once for each place that's
// reached, however many of the moves lead there.
pub fn Item.move_together(edit self, from: Parcel?, moves: [Move]) {
  claim @continues(old self)

  @held.extend(moves)
  var arriving = Map<Parcel?, Size>()
  for arrival in held.release(edit @held, from, @units.count_in(from)) {
    arriving.get_or_insert(arrival.place, 0) += arrival.units
  }

  for place, units in arriving { _ = @units.move(from, place, units) }
}

pub fn Item.follow(edit self, progress_of: fn(Parcel) -> Progress) {
  shelf = Progress { estimate: @shelf_estimate }
  @units.follow(place => if place is some(parcel) { progress_of(parcel) } else { shelf })
}
