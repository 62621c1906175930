// Runs the largest parcel, the longest journey and the most held moves that the limits allow
// through the built server, and kills it in between.
//
// The parcel has 100 orders of 100 items, each a gift for someone else. Every name is as long as it
// may be, and every order has used up its moves on held repackings, which take the most room.
import exec
import json
import web
import ./rig {
  Line, Share, as_agent, as_buyer, as_depot, as_recipient, as_shop, as_swift, confirm, delay,
  expect_size, long, message, parcel, place, repacking, send, start, stop,
}

fn fill_order(shop: web.Client, depot: web.Client, order: Str) {
  items = List.filled_by(100, n => Line {
    item: long("{n}"),
    name: "n".repeat(200),
    gift_for: long("{n}"),
  })

  place(shop, order, items)
  contents = items.map(line => Share { order, item: line.item, quantity: 1 })
  for n in 0..20 {
    id = "{n}-{order.last_bytes(4)}"
    move = if n == 0 {
      message(id, "packed").put("parcel", parcel("full"))
    } else {
      message(id, "repacked").put("from", parcel("unknown")).put("to", parcel(id))
    }

    send(depot, move.put("contents", contents).put("expected", "2020-03-05").finish())
  }
}

// A hundred orders share 2,000 parcels in turn, and the scan of the first is posted after them all.
fn make_longest_journey(shop: web.Client, depot: web.Client, swift: web.Client) {
  line = Line { item: long("mug"), name: "Mug", gift_for: "bo" }
  contents =
    List.filled_by(100, n => Share { order: long("far-{n}"), item: line.item, quantity: 1 })
  for n in 0..2_000 {
    id = "leg-{n}"
    move = if n == 0 {
      message(id, "packed").put("parcel", parcel(id))
    } else {
      message(id, "repacked").put("from", parcel("leg-{n - 1}")).put("to", parcel(id))
    }

    send(depot, move.put("contents", contents).put("expected", "2020-03-05").finish())
  }

  for share in contents { place(shop, share.order, [line]) }
  buyer = as_buyer(long("far-99"))
  expect_size(buyer, "/order/updates", "updates", 0)
  send(swift, message("3", "scanned").put("parcel", parcel("leg-0")).finish())
  expect_size(buyer, "/order/updates", "updates", 1)
}

fn send_mugs(depot: web.Client, take move: json.Writer, order: Str, lines: Size, quantity: Int) {
  contents = List.filled(lines, Share { order, item: "mug", quantity })
  send(depot, move.put("contents", contents).put("expected", "2020-03-05").finish())
}

// One unit has millions of held moves to make between two parcels, and then a thousand units each
// go down a chain of a thousand. Placing the orders sets them off.
fn release_most_moves(shop: web.Client, depot: web.Client) {
  for n in 0..19 {
    (from, to) = if n < 10 { ("here", "there") } else { ("there", "here") }
    send_mugs(depot, repacking("loop-{n}", from, to), "loop", lines: 100, quantity: 9_999)
  }

  send_mugs(
    depot,
    message("loop", "packed").put("parcel", parcel("here")),
    "loop",
    lines: 1,
    quantity: 1,
  )
  for n in 0..1_000 {
    move = repacking("link-{n}", "link-{n}", "link-{n + 1}")
    send_mugs(depot, move, "chain", lines: 1, quantity: 9_999)
  }

  for n in 0..10 {
    move = message("chain-{n}", "packed").put("parcel", parcel("link-0"))
    send_mugs(depot, move, "chain", lines: 100, quantity: 1)
  }

  for order in ["loop", "chain"] {
    place(shop, order, [Line { item: "mug", name: "Mug", gift_for: "bo" }])
  }
}

fn main() {
  var server = start()
  shop = as_shop()
  depot = as_depot()
  swift = as_swift()
  for n in 0..100 { fill_order(shop, depot, long("{n}")) }

  send(
    swift,
    message("1", "scanned").put("parcel", parcel("full")).put("expected", "2020-03-09").finish(),
  )
  delay(swift, "late", "full", "2020-03-12")
  send(swift, message("2", "delivered").put("parcel", parcel("full")).finish())
  _ = exec.stop(server, :kill, 0s)
  server = start()

  // Each item has shipped, been delayed twice and arrived.
  order = long("99")
  buyer = as_buyer(order)
  expect_size(buyer, "/order", "items", 100)
  expect_size(buyer, "/order/updates?after=300&limit=200", "updates", 100)

  recipient = as_recipient(order, long("7"))
  expect_size(recipient, "/gift", "expected", 1)
  expect_size(recipient, "/gift/updates", "updates", 4)

  agent = as_agent()
  expect_size(agent, "/orders/{order}", "items", 100)
  expect_size(agent, "/orders/{order}/trail?limit=200", "entries", 200)
  expect_size(agent, "/parcels/{long("swift")}/{long("full")}/trail?limit=200", "entries", 103)

  expect_size(shop, "/outbox?limit=200", "notices", 200)
  confirm(shop, "buyer:{order}", 3)
  expect_size(agent, "/orders/{order}", "unsent", 100)

  make_longest_journey(shop, depot, swift)
  release_most_moves(shop, depot)
  stop(server)
}
