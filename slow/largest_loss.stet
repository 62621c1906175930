// Delivers the costliest lost parcels that the limits allow, on the built server. Their hundred
// orders have used up their lines on moves out of them, each to another parcel with another day.
// One item takes the most time, and three make the most updates, since only so many days are
// possible.
//
// It takes minutes on a development build, so the gate leaves it out. After `stet build`:
//   PROGRAM=$PWD/tmp/main DATA=$(mktemp -d)/data PORT=8099 URL=http://127.0.0.1:8099 \
//     stet run slow/largest_loss.stet
import time { Date }
import ../test/rig {
  Line, Share, as_agent, as_depot, as_shop, as_swift, expect_units, long, message, parcel, place,
  repacking, send, start, stop,
}

// The parcel is lost on the 3rd, and delivered on the 5th. So repackings that are dated earlier are
// held and all go at once, and those in between are reboxings.
fn lose_and_deliver(name: Str, items: Int, repacked_on: Int) {
  depot = as_depot()
  orders = List.filled_by(100, n => long("{name}-{n}"))
  lines = List.filled_by(items, n => Line {
    item: long("{n}"),
    name: "n".repeat(200),
    gift_for: long("{n}"),
  })

  moves = 2_000 / items
  for n in 0..moves {
    day = Date.of(2020, 1, 4)?.plus_days(n % 727) else panic("the calendar has that day")
    for at, line in lines {
      id = "{name}-{at}-{n}"
      move = match n {
        0 => message(id, "packed").put("parcel", parcel(name))
        1 => message(id, "lost", day: 3).put("from", parcel(name))
        else => repacking(id, name, id, repacked_on)
      }

      quantity = if n < 2 { 9_999 } else { 1 }
      contents = orders.map(order => Share { order, item: line.item, quantity })
      send(depot, move.put("contents", contents).put("expected", "{day}").finish())
    }
  }

  shop = as_shop()
  for order in orders { place(shop, order, lines) }
  swift = as_swift()
  send(swift, message(name, "delivered", day: 5).put("parcel", parcel(name)).finish())

  agent = as_agent()
  repacked = moves - 2
  for order in orders { expect_units(agent, order, [repacked, 0, 9_999 - repacked]) }
}

fn main() {
  server = start()
  lose_and_deliver("most-updates", items: 3, repacked_on: 2)
  lose_and_deliver("held", items: 1, repacked_on: 2)
  lose_and_deliver("reboxed", items: 1, repacked_on: 4)
  stop(server)
}
