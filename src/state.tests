// These tests break each rule in `State.rules` on purpose. The routes never do, so nothing else
// would notice if a rule were weakened or removed.
import ./holder { Named }
import ./item { Line }
import ./news { Count }
import ./samples { box, hour, march }
import ./units { Units }

const told = Told { entry: 1, at: Moment.epoch(), text: "Delivered." }

fn mugs(id: Str) -> Order {
  Order(id, [
    Line { item: "mug", name: "Mug", quantity: 2, unit_price_cents: 900, promised: march(5) },
  ])
}

// Returns whether the rules let `user_id` make this edit. Order "new" is untouched, one unit of
// "delivered" has arrived, and one of "canceled" never will.
fn is_allowed(user_id: Str, make_edit: fn(edit State)) -> Bool {
  var before = State {}, delivered = mugs("delivered"), canceled = mugs("canceled")
  _ = delivered.items[0].units.move(none, box("A"), 1)
  delivered.items[0].follow(_ => Progress { delivered_at: hour(1) })
  _ = canceled.items[0].units.cancel(1)
  for order in [mugs("new"), delivered, canceled] { before.orders.put(order.id, order) }
  before.trail.put(1, Entry { sender: "shop", received_at: hour(0), deed: :placed("new") })
  before.buyer_updates.put(("new", 1), ItemUpdate {
    told,
    item: "mug",
    change: :delivered(Count { quantity: 1 }),
  })

  before.gift_updates.put(("new", "bo", 1), GiftUpdate { told, news: :arrived })
  before.mailboxes.put("buyer:new", Mailbox {
    reader: Reader { order: "new" },
    version: 3,
    start: 1,
  })

  for version in 0..3 {
    before.snapshots.put(("buyer:new", version), Snapshot { items: [] })
  }

  var after = copy before, tx = saved_state.fake_tx(user_id, hour(2))
  make_edit(edit after)
  saved_state.run_rules(before, after, edit tx)
  tx.broken_rule is none
}

fn may_edit(id: Str, make_edit: fn(edit Order)) -> Bool {
  is_allowed("shop", state => {
    expect state.orders.update(id, order => make_edit(edit order))
  })
}

test "what was ordered never changes, and an item has that many units" {
  expect may_edit("new", order => { expect order.items[0].units.cancel(1) })
  expect not may_edit("new", order => order.items[0].line.name = "Cup")
  expect not may_edit("new", order => order.items[0].units = Units(3, march(5)))
  expect not is_allowed("shop", state => state.orders.remove("new"))
}

test "delivered and canceled units stay so" {
  expect not may_edit(
    each("delivered", "canceled"),
    order => order.items[0].units = Units(2, march(5)),
  )
}

test "the trail and the updates only grow" {
  expect not is_allowed("shop", state => state.trail.remove(1))
  expect not is_allowed("shop", state => state.buyer_updates.remove(("new", 1)))
  expect not is_allowed("shop", state => state.gift_updates.remove(("new", "bo", 1)))
}

test "only the shop issues keys" {
  key = IssuedKey { holder: :agent(Named { name: "sam" }), hash: "00" }
  expect is_allowed("shop", state => state.keys.put("agent:sam", key))
  expect not is_allowed("agent:sam", state => state.keys.put("agent:sam", key))
}

fn may_move_mailbox(user_id: Str, version: Int, start: Int) -> Bool {
  mailbox = Mailbox { reader: Reader { order: "new" }, version, start }
  is_allowed(user_id, state => state.mailboxes.put("buyer:new", mailbox))
}

test "versions and starting points never fall, and only the shop confirms" {
  expect may_move_mailbox("carrier:swift", version: 4, start: 1)
  expect may_move_mailbox("shop", version: 3, start: 2)
  expect not may_move_mailbox("carrier:swift", version: 3, start: 2)
  expect not may_move_mailbox("shop", version: 2, start: 1)
  expect not may_move_mailbox("shop", version: 3, start: 0)
  expect not is_allowed("shop", state => state.mailboxes.remove("buyer:new"))
}

test "only the snapshots from before a starting point can go" {
  version = each(0..3)
  expect is_allowed("shop", state => state.snapshots.remove(("buyer:new", version)))
    == (version == 0)
}
