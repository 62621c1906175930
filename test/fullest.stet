// Sets up the fullest parcel, for deliveries that give each of its items many new days. It has 100
// orders of 100 items, each a gift for someone else, with the longest ids and names. Setting it up
// is quicker if the orders are placed late.
import json
import web
import ./rig { Line, Share, as_shop, long, message, parcel, place, repacking, send }

pub fn ids() -> List<Text> { List.filled_by(100, n => long("{n}")) }

pub fn place_all(orders: [Text], quantity: Int) {
  items = List.filled_by(100, n => Line {
    item: long("{n}"),
    name: "n".repeat(200),
    quantity,
    promised: "2020-01-08",
    gift_for: long("{n}"),
  })

  shop = as_shop()
  for order in orders { place(shop, order, items) }
}

// Posts a move for each order, of this many of each item. `move` is given a new id.
pub fn move_all(
  depot: web.Client,
  orders: [Text],
  name: Str,
  quantity: Int,
  expected: Int,
  move: fn(Str) -> json.Writer,
) {
  for n, order in orders {
    contents = List.filled_by(100, item => Share { order, item: long("{item}"), quantity })
    body = move("{name}-{n}").put("contents", contents)
    send(depot, body.put("expected", "2020-01-{expected.zero_pad(2)}").finish())
  }
}

pub fn pack_all(depot: web.Client, orders: [Text], tracking: Str, quantity: Int) {
  move_all(depot, orders, tracking, quantity, 8, id => {
    message(id, "packed").put("parcel", parcel(tracking))
  })
}

// One of each item had left on the 2nd for each of an order's own parcels, which have different
// days.
pub fn scatter(depot: web.Client, orders: [Text], from: Str, parcels: Int) {
  for n in 0..parcels {
    move_all(depot, orders, "{from}{n}", 1, 10 + n, id => repacking(id, from, id, day: 2))
  }
}

pub fn deliver(swift: web.Client, tracking: Str, day: Int) {
  send(swift, message(tracking, "delivered", day).put("parcel", parcel(tracking)).finish())
}
