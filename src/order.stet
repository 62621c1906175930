// An order, and what each message does to its items.
import ./item { Item, Line }
import ./message { Message, Share }
import ./moves { Move }
import ./parcel { Estimate, Parcel }
import ./terms { Id }
import ./units { Lot }

pub type Lines = List<Line> where 1 <= it.size <= 100, "must have 1 to 100 items"

pub data Order { id: Id, items: List<Item> }

pub type CancelRefusal = no_such_item | too_few_unpacked

pub spec fn Order.has_all_units(self) -> Bool {
  every item in @items { item.units.ordered == item.line.quantity }
}

pub spec fn Order.continues(self, was: Order) -> Bool {
  @items.size == was.items.size and every at, item in was.items { @items[at].continues(item) }
}

pub fn Order.new(id: Id, lines: [Line]) -> Order {
  claim result.has_all_units()

  Order { id, items: lines.map(line => Item(line)) }
}

pub fn Order.lines(self) -> List<Line> { @items.map(item => copy item.line) }

pub fn Order.recipients(self) -> List<Id> {
  Set.of(@items.filter_map(item => copy item.line.gift_for)).keys()
}

// The lots of all the items that are for this recipient.
pub fn Order.lots_for(self, gift_for: Id) -> List<Lot> {
  claim result == gift_lots(@items, gift_for)

  var lots = List<Lot>()
  for item in @items {
    if item.line.gift_for == gift_for { lots.extend(item.units.lots) }
  }

  lots
}

pub spec fn gift_lots(items: [Item], gift_for: Id) -> [Lot] {
  last = items.last() else return []
  earlier = gift_lots(items[..items.size - 1], gift_for)
  if last.line.gift_for == gift_for { earlier + last.units.lots } else { earlier }
}

pub fn Order.item(self, code: Str) -> edit Item? {
  @items.first_where(item => item.line.item == code)
}

// Does what the message says of this order's units. `shipping.review` does the rest.
pub fn Order.apply(edit self, entry: Int, message: Message) {
  claim @continues(old self)

  match message.event.value {
    :packed(it) => @move(entry, it.contents, from: none, to: it.parcel)
    :repacked(it) => @move(entry, it.contents, from: it.from, to: it.to)
    :unpacked(it) | :lost(it) => {
      @move(entry, it.contents, from: it.from, to: none)
      for share in it.contents {
        if share.order == @id { @expect_unpacked(share.item, message.estimate(it.expected)) }
      }
    }
    :backordered(it) => @expect_unpacked(it.item, message.estimate(it.expected))
    :canceled(share) => {
      edit item = @item(share.item) else fail CancelRefusal.no_such_item
      if not item.units.cancel(share.quantity) { fail CancelRefusal.too_few_unpacked }
    }
    :scanned(_) | :delayed(_) | :delivered(_) => {}
  }
}

fn Order.move(edit self, entry: Int, contents: [Share], from: Parcel?, to: Parcel?) {
  claim @continues(old self)

  for share in contents {
    if share.order != @id { continue }
    edit item = @item(share.item) else continue
    item.move(from, [Move { entry, from, to, quantity: share.quantity }], :by_route)
  }
}

fn Order.expect_unpacked(edit self, code: Str, estimate: Estimate) {
  if edit @item(code) is some(item) { item.expect_unpacked(estimate) }
}
