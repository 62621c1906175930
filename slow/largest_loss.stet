// Delivers the costliest lost parcel that the limits allow, on the built server. Its hundred orders
// have used up their lines on held moves out of it, each to another parcel, which all go at once.
//
// It takes about a minute on a development build, so the gate leaves it out. After `stet build`:
//   PROGRAM=$PWD/tmp/main DATA=$(mktemp -d)/data PORT=8099 URL=http://127.0.0.1:8099 \
//     stet run slow/largest_loss.stet
import exec
import json
import ../test/rig {
  Line, Share, client, expect_size, long, message, parcel, place, repacking, send, shop_key, start,
  with_key,
}

fn main() {
  server = start()
  shop = client(shop_key)
  depot = with_key(`{"role":"warehouse","name":"depot"}`)
  swift = with_key(json.object().put("role", "carrier").put("name", long("swift")).finish())
  line = Line { item: long("mug"), name: "Mug", gift_for: "bo" }
  all = List.filled_by(100, n => Share {
    order: long("lost-{n}"),
    item: line.item,
    quantity: 9_999,
  })

  for n in 0..2_000 {
    id = "lost-{n}"
    move = match n {
      0 => message(id, "packed").put("parcel", parcel("lost"))
      1 => message(id, "lost").put("from", parcel("lost"))
      else => repacking(id, "lost", id)
    }

    contents = if n < 2 { copy all } else { all.map(share => Share { ..share, quantity: 1 }) }
    send(depot, move.put("contents", contents).put("expected", "2020-03-05").finish())
  }

  for share in all { place(shop, share.order, [line]) }
  buyer = with_key(json.object().put("role", "buyer").put("order", long("lost-99")).finish())
  expect_size(buyer, "/order/updates", "updates", 0)
  send(swift, message("1", "delivered").put("parcel", parcel("lost")).finish())
  expect_size(buyer, "/order/updates", "updates", 1)
  if exec.stop(server, :term, 30s) is not :exited(0) { panic("the server didn't stop cleanly") }
}
