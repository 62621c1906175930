import server/scenarios { TestClient }
import ./drafts { backordered, canceled, delayed, delivered, jan, noted, packed, repacked, scanned }
import ./scenes {
  buyer_of, counts, gift_line, line, partners, post_order, say, shop, with_server, worker,
}

with scenarios

fn numbers(agent: TestClient, path: Str) -> List<Int> {
  trail = agent.get(path)
  List.filled_by(trail.int_at("entries.size"), n => trail.int_at("entries.{n}.number"))
}

test "an agent sees every message about an order's parcels, even those that were no news" {
  with_server(() => {
    sam = worker("agent", "sam")
    world = partners()
    world.tell(jan(3, 3), noted(scanned("A"), "Leeds hub"))          // 1
    _ = post_order("1001", [gift_line("mug", 2, "bo")])              // 2
    _ = post_order("1002", [line("mug", 1)])                         // 3
    world.tell(jan(3, 1), packed("A", [("1001", "mug", 2)]))         // 4
    world.tell(jan(3, 1), packed("Z", [("1002", "mug", 1)]))         // 5
    world.tell(jan(3, 4), repacked("A", "B", [("1001", "mug", 1)]))  // 6
    world.tell(jan(3, 2), delayed("B", 12))                          // 7
    world.tell(jan(3, 5), delivered("Z"))                            // 8
    expect numbers(sam, "/orders/1001/trail") == [1, 2, 4, 6, 7]
    expect numbers(sam, "/orders/1001/trail?after=1&limit=3") == [2, 4, 6]
    expect numbers(sam, "/parcels/swift/A/trail") == [1, 4, 6]
    expect numbers(sam, "/parcels/swift/A/trail?after=1&limit=1") == [4]

    trail = sam.get("/orders/1001/trail")
    expect trail.text_at("entries.0.sender") == "carrier:swift"
    expect trail.text_at("entries.0.message.note") == "Leeds hub"
    expect trail.json_at("entries.2.told")
      == `[{"reader":"buyer","text":"Blue mug (2 of 2): shipped."},`
        + `{"reader":"recipient:bo","text":"A gift is on its way to you."}]`
    expect trail.json_at("entries.4.told") == "[]"
  })
}

test "an agent sees what couldn't be traced" {
  with_server(() => {
    sam = worker("agent", "sam")
    _ = post_order("1001", [line("mug", 2)])
    world = partners()
    _ = say(shop(), "c1", jan(3, 2), canceled("1001", "mug", 1))
    world.tell(jan(3, 1), packed("A", [("1001", "mug", 2), ("1001", "cup", 1), ("1O01", "hat", 1)]))
    world.tell(jan(3, 1), backordered("1001", "jug", 12))
    world.tell(jan(3, 3), delivered("A"))
    expect counts(buyer_of("1001")) == [0, 0, 1, 1]

    order = sam.get("/orders/1001")
    expect order.json_at("items.0.held")
      == `[{"entry":3,"to":{"carrier":"swift","tracking":"A"},"quantity":1}]`
    expect order.json_at("unknown_items") == `["cup","jug"]`
    expect sam.get("/orders/1O01").status() == 404 and numbers(sam, "/orders/1O01/trail") == [3, 5]
    expect sam.get("/orders/9/trail").status() == 404
    expect sam.get("/parcels/rival/A/trail").status() == 404
  })
}

test "a repacking that comes after the delivery leaves it standing, but disputed" {
  with_server(() => {
    sam = worker("agent", "sam")
    _ = post_order("1001", [line("mug", 2)])
    ann = buyer_of("1001")
    world = partners()
    world.tell(jan(3, 1), packed("A", [("1001", "mug", 2)]))
    world.tell(jan(3, 5), delivered("A"))
    world.tell(jan(3, 2), repacked("A", "B", [("1001", "mug", 1)], day: 12))
    world.tell(jan(3, 6), scanned("B"))
    expect counts(ann) == [0, 0, 2, 0]

    order = sam.get("/orders/1001")
    expect order.text_at("items.0.lots.0.parcel.tracking") == "B"
    expect [0, 1].map(n => order.json_at("items.0.lots.{n}.is_disputed")) == ["true", "false"]
    world.tell(jan(3, 9), delivered("B"))
    expect sam.get("/orders/1001").json_at("items.0.lots.0.is_disputed") == "false"
    expect counts(ann) == [0, 0, 2, 0] and ann.get("/order/updates").int_at("updates.size") == 1
  })
}

test "an agent sees which of an order's readers have a notice" {
  with_server(() => {
    sam = worker("agent", "sam")
    lines = [gift_line("mug", 1, "cy"), gift_line("hat", 1, "al"), gift_line("pen", 1, "bo")]
    for order in ["1", "10"] { _ = post_order(order, lines) }
    world = partners()
    world.tell(jan(3, 1), backordered("10", "hat", 12))
    expect sam.get("/orders/1").json_at("unsent") == "[]"

    world.tell(jan(3, 1), packed("A", [("1", "mug", 1), ("1", "pen", 1)]))
    world.tell(jan(3, 2), scanned("A"))
    world.tell(jan(3, 3), backordered("1", "hat", 12))
    expect sam.get("/orders/1").json_at("unsent") == `["buyer:1","recipient:1:bo","recipient:1:cy"]`
  })
}
