// Fetches and confirms a full page of notices for the largest orders, on the built server. Each
// of 200 orders has 100 items in 20 parcels, and every parcel has a new day of its own and a
// reason.
//
// It takes gigabytes of memory, so the gate leaves it out. Run it as slow/largest_loss.stet says.
import json { Json }
import web
import ../test/rig {
  Line, Share, as_depot, as_shop, confirm, delay, expect_size, long, message, parcel, place, send,
  start, stop,
}

data Outbox is Json { notices: List<Notice> }
data Notice { reader: Text, version: Int, updates: List<Update> }
data Update { reason: Text }

fn main() {
  server = start()
  shop = as_shop()
  depot = as_depot()
  items =
    List.filled_by(100, n => Line { item: long("{n}"), name: "n".repeat(200), gift_for: "bo" })
  for n in 0..200 {
    order = long("{n}")
    place(shop, order, items)
    contents = items.map(line => Share { order, item: line.item, quantity: 1 })
    for day in 10..30 {
      packing = message("{n}-{day}", "packed").put("parcel", parcel("{n}-{day}"))
      send(depot, packing.put("contents", contents).put("expected", "2020-03-05").finish())
      delay(depot, "late-{n}-{day}", "{n}-{day}", "2020-03-{day}")
    }
  }

  page = shop.request("/outbox?limit=200", web.Request { max_body: 1 << 30 })
  notices = page.parse_json<Outbox>().notices
  if notices.sum(notice => notice.updates.size) != 400_000 { panic("some updates are missing") }
  for notice in notices { confirm(shop, notice.reader, notice.version) }
  expect_size(shop, "/outbox", "notices", 0)
  stop(server)
}
