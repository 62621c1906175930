// The moves of one item's units between the shelf and parcels, and the sums that are done on them.
import json { Json }
import ./parcel { Parcel }
import ./terms { Quantity }

// What the trail's entry number `entry` says was moved. A missing parcel stands for the shelf.
pub data Move is Json { entry: Int, from: Parcel?, to: Parcel?, quantity: Quantity }

// The last two undo a loss, as recovery.stet explains.
pub type Kind = plain | loss | reboxing(loss_entry: Int) | recovery

// A reboxing gives way to a replacement, and a recovery is part of its delivery, so they come after
// the other moves of their moment.
table turn(kind: Kind) -> Int {
  :plain or :loss => 0
  :reboxing(_)    => 1
  :recovery       => 2
}

// A move of some of an item's units, and when it was made. A missing parcel stands for the shelf.
pub data Leg {
  entry: Int,
  kind: Kind,
  at: Moment,
  from: Parcel?,
  to: Parcel?,
  quantity: Quantity,
  delivered_at: Moment? = none,  // the first delivery of `to` that counts for a move at that time
}

pub fn in_order(take legs: List<Leg>) -> List<Leg> {
  legs.sort_with((a, b) => a.is_before(b))
  legs
}

// This compares all that was posted, so that not even a tie depends on which was posted first.
fn Leg.is_before(self, other: Leg) -> Bool {
  (@at, turn(@kind), name_of(@from), name_of(@to), @quantity)
    < (other.at, turn(other.kind), name_of(other.from), name_of(other.to), other.quantity)
}

fn name_of(place: Parcel?) -> (Str, Str) {
  if place is some(parcel) { (parcel.carrier[..], parcel.tracking[..]) } else { ("", "") }
}

pub fn move_of(leg: Leg) -> Move {
  Move { entry: leg.entry, from: leg.from, to: leg.to, quantity: leg.quantity }
}

// Says which leg a move is part of. A loss and its recovery share an entry, as do a repacking and
// its reboxing. Moves are stored without their `Kind`, so this goes by the second of each being a
// packing.
pub type LegId { entry: Int, is_packing: Bool }

fn LegId.new(entry: Int, from: Parcel?) -> LegId { LegId { entry, is_packing: from is none } }

pub fn Move.leg_id(self) -> LegId { LegId(@entry, @from) }

// What's left of the legs without these parts of them.
pub fn legs_less(take legs: List<Leg>, parts: [Move]) -> List<Leg> {
  if parts.is_empty() { return legs }

  var deduction = deduction_of(parts, move => move.leg_id()), left = List<Leg>()
  for leg in take legs {
    quantity = deduction.take_from(LegId(leg.entry, leg.from), leg.quantity) else continue
    left.push(Leg { ..leg, quantity })
  }

  left
}

// What's left of `moves` once the units of `others` are taken from the first with the same key.
pub fn less<K: Key + Copy>(moves: [Move], others: [Move], key: fn(Move) -> K) -> List<Move> {
  var deduction = deduction_of(others, key)
  moves.filter_map(move => {
    quantity = try deduction.take_from(key(move), move.quantity)
    Move { ..move, quantity }
  })
}

// The units that are still to be taken out of a list, for each key.
type Deduction<K: Key + Copy> { owed: Map<K, Int> }

fn deduction_of<K: Key + Copy>(moves: [Move], key: fn(Move) -> K) -> Deduction<K> {
  var owed = Map<K, Int>()
  for move in moves { owed.get_or_insert(key(move), 0) += move.quantity }
  Deduction { owed }
}

// Takes what's owed under this key out of the quantity, and returns the rest, if there is any.
fn Deduction.take_from(edit self, key: K, quantity: Quantity) -> Quantity? {
  edit owed = @owed.get(key) else return quantity
  taken = min(owed, quantity)
  owed -= taken
  Quantity.of(quantity - taken)
}

// Numbers places as they're met. Thousands of moves may be searched, and numbers are quicker to
// compare than parcels.
pub type Places { pub readonly numbers: Map<Parcel?, Size> }

pub fn Places.new() -> Places { Places { numbers: Map() } }

pub fn Places.number(edit self, place: Parcel?) -> Size {
  @numbers.get_or_insert(place, @numbers.size)
}
