import tasks
import ./samples { Place, march, place_of }

fn mugs(quantity: Quantity) -> Item {
  Item(Line { item: "mug", name: "Mug", quantity, unit_price_cents: 900, promised: march(5) })
}

fn Item.shift(edit self, from: Place, to: Place, quantity: Quantity) {
  @move(
    from.parcel(),
    [Move { entry: 1, from: from.parcel(), to: to.parcel(), quantity }],
    :by_route,
  )
}

fn Item.count_in(self, place: Place) -> Int {
  @units.lots.filter(lot => lot.parcel == place.parcel()).sum(lot => lot.units)
}

test "a repacking is held until its units are known to be in the old parcel" {
  var item = mugs(3)
  item.shift(:b, :c, 1)
  item.shift(:a, :b, 2)
  expect item.count_in(:shelf) == 3 and item.held.size == 2
  item.shift(:shelf, :a, 2)
  expect Place.all.map(place => item.count_in(place)) == [1, 0, 1, 1]
  expect item.held.is_empty()
}

test "what's packed beyond the order is held, and doesn't add to it" {
  var item = mugs(2)
  item.shift(:shelf, :a, 3)
  expect item.count_in(:a) == 2 and item.held.map(move => move.quantity) == [1]
}

test "a packing and its unpacking aren't held for ever if the next packing came first" {
  var item = mugs(1)
  item.shift(:shelf, :b, 1)
  item.shift(:shelf, :a, 1)
  item.shift(:a, :shelf, 1)
  expect item.count_in(:b) == 1 and item.held.is_empty()
}

// It may be more than the three mugs that are ordered.
type UpToFour = Int where 1 <= it <= 4

// One pair for each unit of each held move.
fn Item.held_pairs(self) -> List<(Place, Place)> {
  @held.flat_map(it => List.filled(it.quantity, (place_of(it.from), place_of(it.to))))
}

fn gains(pairs: [(Place, Place)]) -> List<Int> {
  Place.all.map(it => pairs.count(pair => pair.1 == it) - pairs.count(pair => pair.0 == it))
}

// Without a loop, no route has as many moves as there are places.
fn has_loop(pairs: [(Place, Place)]) -> Bool {
  var reached = Set.of(Place.all)
  for _ in Place.all {
    reached = Set.of(pairs.filter(pair => reached.has(pair.0)).map(pair => pair.1))
  }

  not reached.is_empty()
}

test "each unit goes on by the oldest move that's held where it is, and no loop stays held" (
  moves: List<(Place, Place, UpToFour)>,
) {
  var item = mugs(3), units = List.filled(3, Place.shelf)
  for (from, to, quantity) in moves {
    if from == to { continue }
    var unmade = item.held_pairs() + List.filled(quantity, (from, to))
    for edit unit in units {
      while unmade.find_where(it => it.0 == unit) is some(at) { unit = unmade.remove(at).1 }
    }

    item.shift(from, to, quantity)
    for it in Place.all { expect item.count_in(it) == units.count(unit => unit == it) }

    // What's held is what wasn't made, less its loops.
    kept = item.held_pairs()
    expect not has_loop(kept) and gains(kept) == gains(unmade)
    expect kept.all(pair => kept.count(it => it == pair) <= unmade.count(it => it == pair))
    expect has_loop(unmade) or kept == unmade
  }
}

// A test's CPU time is counted in steps, so this doesn't depend on the machine.
test "the work doesn't grow with the quantities that are held" (
  moves: List<(Place, Place)>,
  ordered: UpToFour,
) {
  tasks.isolated(limits: tasks.Limits { cpu: :total(500ms) }, () => {
    var item = mugs(ordered)
    for (from, to) in moves.first_items(10) {
      if from == to { continue }
      for _ in 0..20 { item.shift(from, to, 9_999) }
    }

    expect item.held.all(move => not item.units.lots.any(lot => lot.parcel == move.from))
  })
}

// Agents see each lot, so how they're split is part of an answer.
test "units that reach a parcel by two held moves are two lots, unless they're split by place" {
  (split, lots) = each<(Split, List<Int>)>((:by_route, [1, 1]), (:by_place, [2]))
  var item = mugs(2)
  for _ in 0..2 { item.shift(:a, :b, 1) }
  packing = Move { entry: 2, from: none, to: Place.a.parcel(), quantity: 2 }
  item.move(none, [packing], split)
  expect item.count_in(:b) == 2 and item.units.lots.map(lot => lot.units) == lots
}
