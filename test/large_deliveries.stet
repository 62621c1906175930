// Runs two deliveries through the built server that give each item of the fullest parcel many new
// days. The parcel has 100 orders of 100 items, each a gift for someone else, with the longest ids
// and names. Orders are placed as late as they can be, which makes the setting up quicker.
import exec
import json
import web
import ./rig {
  Line, Share, client, expect_units, long, message, parcel, place, repacking, send, shop_key, start,
  with_key,
}

fn ids(name: Str) -> List<Text> { List.filled_by(100, n => long("{name}-{n}")) }

fn place_all(orders: [Text], quantity: Int) {
  items = List.filled_by(100, n => Line {
    item: long("{n}"),
    name: "n".repeat(200),
    quantity,
    promised: "2020-01-08",
    gift_for: long("{n}"),
  })

  shop = client(shop_key)
  for order in orders { place(shop, order, items) }
}

// Posts a move for each order, of this many of each item. `move` is given a new id.
fn move_all(
  depot: web.Client,
  orders: [Text],
  name: Str,
  quantity: Int,
  expected: Int,
  move: fn(Str) -> json.Writer,
) {
  for n, order in orders {
    contents = List.filled_by(100, item => Share { order, item: long("{item}"), quantity })
    body = move("{name}-{n}").put("contents", contents)
    send(depot, body.put("expected", "2020-01-{expected.zero_pad(2)}").finish())
  }
}

fn pack_all(depot: web.Client, orders: [Text], tracking: Str, quantity: Int) {
  move_all(depot, orders, tracking, quantity, 8, id => {
    message(id, "packed").put("parcel", parcel(tracking))
  })
}

// One of each item had left on the 2nd for each of an order's own parcels, which have different
// days.
fn scatter(depot: web.Client, orders: [Text], from: Str, parcels: Int) {
  for n in 0..parcels {
    move_all(depot, orders, "{from}{n}", 1, 10 + n, id => repacking(id, from, id, day: 2))
  }
}

fn deliver(swift: web.Client, tracking: Str, day: Int) {
  send(swift, message(tracking, "delivered", day).put("parcel", parcel(tracking)).finish())
}

fn main() {
  server = start()
  depot = with_key(`{"role":"warehouse","name":"depot"}`)
  swift = with_key(json.object().put("role", "carrier").put("name", long("swift")).finish())
  agent = with_key(`{"role":"agent","name":"sam"}`)

  disputed = ids("disputed")
  pack_all(depot, disputed, "A", 11)
  pack_all(depot, disputed, "C", 10)
  deliver(swift, "A", day: 3)
  place_all(disputed, 40)
  scatter(depot, disputed, "A", parcels: 10)
  deliver(swift, "C", day: 4)
  for order in disputed { expect_units(agent, order, [29, 0, 11]) }

  lost = ids("lost")
  pack_all(depot, lost, "L", 19)
  move_all(depot, lost, "loss", 19, 8, id => message(id, "lost", day: 3).put("from", parcel("L")))
  scatter(depot, lost, "L", parcels: 18)
  place_all(lost, 19)
  deliver(swift, "L", day: 4)
  for order in lost { expect_units(agent, order, [18, 0, 1]) }
  if exec.stop(server, :term, 30s) is not :exited(0) { panic("the server didn't stop cleanly") }
}
