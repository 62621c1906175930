import tasks
import ./samples { box, march }

fn mugs(quantity: Quantity) -> Item {
  Item(Line { item: "mug", name: "Mug", quantity, unit_price_cents: 900, promised: march(5) })
}

fn place(name: Str) -> Parcel? {
  if name == "shelf" { none } else { box(name) }
}

fn Item.shift(edit self, from: Str, to: Str, quantity: Quantity) {
  @move(Move { entry: 1, from: place(from), to: place(to), quantity })
}

fn Item.count_in(self, name: Str) -> Int {
  @units.lots.filter(lot => lot.parcel == place(name)).sum(lot => lot.units)
}

test "a repacking is held until its units are known to be in the old parcel" {
  var item = mugs(3)
  item.shift("B", "C", 1)
  item.shift("A", "B", 2)
  expect item.count_in("shelf") == 3 and item.held.size == 2
  item.shift("shelf", "A", 2)
  expect ["shelf", "A", "B", "C"].map(name => item.count_in(name)) == [1, 0, 1, 1]
  expect item.held.is_empty()
}

test "what's packed beyond the order is held, and doesn't add to it" {
  var item = mugs(2)
  item.shift("shelf", "A", 3)
  expect item.count_in("A") == 2 and item.held.map(move => move.quantity) == [1]
}

test "a packing and its unpacking aren't held for ever if the next packing came first" {
  var item = mugs(1)
  item.shift("shelf", "B", 1)
  item.shift("shelf", "A", 1)
  item.shift("A", "shelf", 1)
  expect item.count_in("B") == 1 and item.held.is_empty()
}

type Place = shelf | a | b | c
type Few = Int where 1 <= it <= 4

test "each unit goes on by the oldest move that's held where it is, until there's none" (
  moves: List<(Place, Place, Few)>,
) {
  var item = mugs(3), units = List.filled(3, Place.shelf), held = List<(Place, Place)>()
  for (from, to, quantity) in moves {
    if from == to { continue }
    item.shift(from.name, to.name, quantity)

    held.grow_by(quantity, (from, to))
    for edit unit in units {
      while held.find_where(it => it.0 == unit) is some(at) { unit = held.remove(at).1 }
    }

    if held.map(it => Int(it.0)).sorted() == held.map(it => Int(it.1)).sorted() { held.clear() }
    for it in Place.all {
      expect item.count_in(it.name) == units.count(unit => unit == it)
    }

    expect item.held.flat_map(it => List.filled(it.quantity, (copy it.from, copy it.to)))
      == held.map(it => (place(it.0.name), place(it.1.name)))
  }
}

// A test's CPU time is counted in steps, so this doesn't depend on the machine.
test "the work doesn't grow with the quantities that are held" (
  moves: List<(Place, Place)>,
  ordered: Few,
) {
  tasks.isolated(limits: tasks.Limits { cpu: :total(500ms) }, () => {
    var item = mugs(ordered)
    for (from, to) in moves.first_items(10) {
      if from == to { continue }
      for _ in 0..20 { item.shift(from.name, to.name, 9_999) }
    }

    expect item.held.all(move => not item.units.lots.any(lot => lot.parcel == move.from))
  })
}
