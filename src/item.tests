import ./samples { box, march }

fn mugs(quantity: Quantity) -> Item {
  Item(Line { item: "mug", name: "Mug", quantity, unit_price_cents: 900, promised: march(5) })
}

fn place(name: Str) -> Parcel? {
  if name == "shelf" { none } else { box(name) }
}

fn Item.shift(edit self, from: Str, to: Str, quantity: Quantity) {
  @move(Move { entry: 1, from: place(from), to: place(to), quantity })
}

fn Item.count_in(self, name: Str) -> Int {
  @units.lots.filter(lot => lot.parcel == place(name)).sum(lot => lot.units)
}

test "a repacking is held until its units are known to be in the old parcel" {
  var item = mugs(3)
  item.shift("B", "C", 1)
  item.shift("A", "B", 2)
  expect item.count_in("shelf") == 3 and item.held.size == 2
  item.shift("shelf", "A", 2)
  expect ["shelf", "A", "B", "C"].map(name => item.count_in(name)) == [1, 0, 1, 1]
  expect item.held.is_empty()
}

test "what's packed beyond the order is held, and doesn't add to it" {
  var item = mugs(2)
  item.shift("shelf", "A", 3)
  expect item.count_in("A") == 2 and item.held.map(move => move.quantity) == [1]
}

test "a packing and its unpacking aren't held for ever if the next packing came first" {
  var item = mugs(1)
  item.shift("shelf", "B", 1)
  item.shift("shelf", "A", 1)
  item.shift("A", "shelf", 1)
  expect item.count_in("B") == 1 and item.held.is_empty()
}
