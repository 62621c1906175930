import random
import ./samples { Few, Place, box, hour }

fn leg(at: Int, from: Place, to: Place, quantity: Quantity = 1) -> Leg {
  Leg { entry: 1, kind: :plain, at: hour(at), from: from.parcel(), to: to.parcel(), quantity }
}

// Three units were ordered, and only parcel c has been scanned, at 2 o'clock.
fn replayed(legs: [Leg]) -> Map<Parcel?, Stock> {
  var stocks = stocks_after(3, legs, parcel => if parcel == box("c") { hour(2) } else { none })
  stocks.retain((_, stock) => stock.total() > 0)
  stocks
}

test "units have shipped if they left a parcel at or after its first scan" {
  legs = [leg(0, :shelf, :c, 3), leg(1, :c, :a), leg(2, :c, :b), leg(3, :c, :b)]
  expect replayed(legs) == Map.of_pairs([
    (Place.a.parcel(), Stock { waiting: 1 }),
    (Place.b.parcel(), Stock { shipped: 2 }),
  ])
}

test "units were delivered if they left a parcel after its delivery, or never did" {
  packing = Leg { ..leg(0, :shelf, :c, 3), delivered_at: hour(4) }
  stocks = replayed([packing, leg(4, :c, :a), leg(5, :c, :shelf)])
  expect stocks.get(box("a")) == Stock { shipped: 1 }
  expect stocks.get(each(Place.shelf, Place.c).parcel()) == Stock { delivered: 1 }
}

test "units that are added to a delivered parcel don't arrive with those before them" {
  packing = Leg { ..leg(0, :shelf, :a), delivered_at: hour(4) }
  expect replayed([packing, leg(99, :shelf, :a)]).get(box("a"))
    == Stock { waiting: 1, delivered: 1 }
}

test "delivered units leave a parcel first, unless its tracking number has been used again" {
  first = Leg { ..leg(0, :shelf, :a), delivered_at: hour(4) }
  early_move = leg(3, :a, :b, 2)  // It waits for the second packing.
  same_use = Leg { ..leg(5, :shelf, :a, 2), delivered_at: hour(4) }
  expect replayed([first, early_move, same_use]).get(box("b")) == Stock { waiting: 1, delivered: 1 }
  expect replayed([first, early_move, leg(99, :shelf, :a, 2)]).get(box("b")) == Stock { waiting: 2 }
}

test "shipped units are moved on first, and wait again once they've been unpacked" {
  mixed: List<Leg> = [leg(0, :shelf, :c), leg(0, :shelf, :b), leg(3, :c, :b)]
  expect replayed(mixed + [leg(4, :b, :a)]).get(box("a")) == Stock { shipped: 1 }
  expect replayed(mixed + [leg(4, :b, :shelf), leg(5, :shelf, :a, 2)]).get(box("a"))
    == Stock { waiting: 2 }
}

test "a move waits for its units, if it's dated with or before the one that brings them" {
  legs = [leg(0, :shelf, :c), leg(4, :c, :b), leg(each(3, 4), :b, :a)]
  expect replayed(legs).get(box("a")) == Stock { shipped: 1 }
}

test "a move of too many takes what there is" {
  legs = [leg(0, :shelf, :c, 4), leg(3, :c, :b, 5), leg(4, :b, :a, 3)]
  expect replayed(legs).get(box("a")) == Stock { shipped: 3 }
}

test "the order of posting is ignored, even for moves that make no sense" (
  moves: List<(Few, Place, Place, Few)>,
  seed: u64,
) {
  var legs = moves.map(((at, from, to, quantity)) => leg(at, from, to, quantity))
  var rng = random.new(seed)
  stocks = replayed(legs)
  rng.shuffle(edit legs)
  expect replayed(legs) == stocks and stocks.values().sum(stock => stock.total()) <= 3
}
