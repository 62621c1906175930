// Tests of the server as a whole: who may call what, races and failures.
import json
import tasks
import server/access_test { Customer }
import server/request_search
import server/scenarios { TestClient, anonymous }
import ./drafts {
  Draft, backordered, canceled, delayed, delivered, jan, lost, noted, packed, quoted, repacked,
  scanned, unpacked,
}
import ./scenes {
  buyer_of, counts, gift_line, line, partners, post_order, recipient_of, say, shop, story,
  with_server, worker,
}

with scenarios

test "each route is only for its own kind of caller" {
  with_server(() => {
    _ = post_order("1001", [gift_line("mug", 1, "bo")])
    world = partners()
    world.tell(jan(3, 1), packed("A", [("1001", "mug", 1)]))
    (ann, bo, sam) = (buyer_of("1001"), recipient_of("1001", "bo"), worker("agent", "sam"))
    callers = [shop(), copy world.depot, copy world.swift, ann, bo, sam]
    for (method, path, body, allowed) in [
      ("POST", "/orders", "\{'id':'1002','items':[{json.encode(line("mug", 1))}]}", "shop"),
      ("POST", "/keys", "\{'role':'agent','name':'al'}", "shop"),
      ("DELETE", "/keys/agent:al", "", "shop"),
      ("POST", "/messages", scanned("A").body("x", "2027-03-01T00:00:00Z"), "swift"),
      ("GET", "/outbox", "", "shop"),
      ("POST", "/outbox/sent", "\{'reader':'buyer:1001','version':1}", "shop"),
      ("GET", "/order", "", "buyer-1001"),
      ("GET", "/order/updates", "", "buyer-1001"),
      ("GET", "/gift", "", "bo"),
      ("GET", "/gift/updates", "", "bo"),
      ("GET", "/orders/1001", "", "sam"),
      ("GET", "/orders/1001/trail", "", "sam"),
      ("GET", "/parcels/swift/A/trail", "", "sam"),
    ] {
      expect anonymous().call(method, path, quoted(body)).status() == 401
      for caller in callers {
        status = caller.call(method, path, quoted(body)).status()
        expect if caller.name == allowed { 200 <= status <= 204 } else { status == 403 }
      }
    }
  })
}

// A customer is one order, with its buyer and its recipient. Everyone else works for the shop.
fn set_up_customer(name: Str, mugs: Int) -> Customer {
  (order, a, b) = ("order-of-{name}", "first-parcel-of-{name}", "second-parcel-of-{name}")
  (item, to) = ("mug-of-{name}", "friend-of-{name}")
  _ = post_order(order, [gift_line(item, mugs, to)])
  people: List<TestClient> = [buyer_of(order), recipient_of(order, to)]

  // The access test fills in a parcel's carrier by issuing the first named key again, and alters
  // any text that has the customer's name in it. So that its scans are of the sender's own parcels,
  // the carrier goes by a number, and that first key is a spare one for a namesake.
  carrier = "swift-{access_test.names.find(name) else panic("it's one of those names")}"
  _ = worker("warehouse", carrier)
  (depot, swift) = (worker("warehouse", "depot-{name}"), worker("carrier", carrier))
  for hour, (sender, event) in [
    (depot, noted(packed(a, [(order, item, 3)]), "Fragile, for {name}")),
    (swift, scanned(a, day: 9)),
    (depot, repacked(a, b, [(order, item, 2)], day: 11)),
    (swift, delayed(b, 12)),
    (depot, unpacked(b, [(order, item, 1)])),
    (depot, backordered(order, item, 23)),
    (swift, delivered(a)),
    (shop(), canceled(order, item, 1)),
    (depot, lost(b, [(order, item, 1)])),
  ] {
    theirs = Draft { ..event, fields: event.fields.replace("swift", carrier) }
    expect say(sender, "{name}-{hour}", jan(3, hour), theirs).status() == 201
  }

  _ = worker("agent", "spare-{name}")
  _ = shop().delete("/keys/agent:spare-{name}")
  agent = worker("agent", "agent-{name}")
  for path in ["/orders/{order}", "/orders/{order}/trail", "/parcels/{swift.name}/{a}/trail"] {
    _ = agent.get(path)
  }

  _ = shop().get("/outbox")
  _ = shop().post("/outbox/sent", quoted("\{'reader':'buyer:{order}','version':2}"))
  Customer {
    people,
    staff: [shop(), agent, depot, swift],
    staff_only: ["/orders/*", "/parcels/*", "/messages", "/keys/*", "/outbox/*"],
  }
}

test "each route keeps orders apart" {
  set_time_limit(5m)

  // It cancels dozens of units at a time.
  access_test.run(with_server, name => set_up_customer(name, 999))
}

test "no sequence of requests breaks a rule" (seed: request_search.Seed) {
  request_search.run(with_server, seed, name => set_up_customer(name, 3))
}

test "when a packing and a cancellation want the last unit, only one gets it" {
  with_server(() => {
    _ = post_order("1001", [line("mug", 1)])
    world = partners()
    posts = [
      (shop(), canceled("1001", "mug", 1)),
      (copy world.depot, packed("A", [("1001", "mug", 1)])),
      (copy world.swift, delivered("A")),
      (copy world.swift, delivered("A")),
    ]

    statuses = simulate(
      only: [],
      () => tasks.map_index(4, n => say(posts[n].0, "m", jan(3, 1), posts[n].1).status()),
    )
    expect statuses[1] == 201 and statuses[2..].sorted() == [200, 201]
    expect story(buyer_of("1001")) == match statuses[0] {
      201 => ["Blue mug: canceled."]
      409 => ["Blue mug: delivered."]
      else => panic("the cancellation was neither made nor refused")
    }
  })
}

test "when a loss and two deliveries are posted at once, the mug is delivered once" {
  with_server(() => {
    _ = post_order("1001", [line("mug", 2)])
    world = partners()
    world.tell(jan(3, 1), packed("A", [("1001", "mug", 1)]))
    posts = [
      (copy world.depot, lost("A", [("1001", "mug", 1)])),
      (copy world.swift, delivered("A")),
      (copy world.swift, delivered("A")),
    ]

    statuses = simulate(
      only: [],
      () => tasks.map_index(3, n => say(posts[n].0, "x{n}", jan(3, 2 + n), posts[n].1).status()),
    )
    expect statuses == [201, 201, 201]
    ann = buyer_of("1001")
    expect story(ann) == ["Blue mug (1 of 2): delivered."] and counts(ann) == [1, 0, 1, 0]
    expect worker("agent", "sam").get("/orders/1001").json_at("items.0.held") == "[]"
  })
}

// This runs with a crash, a power loss, a full disk or a failed sync at each write in turn.
test "whatever fails, an accepted message is kept, and a retry tells nobody twice" {
  with_server(() => {
    _ = post_order("1001", [gift_line("mug", 2, "bo")])
    _ = post_order("1002", [line("lamp", 1)])
    (ann, bo, cy) = (buyer_of("1001"), recipient_of("1001", "bo"), buyer_of("1002"))
    world = partners()
    world.tell(jan(3, 1), packed("A", [("1001", "mug", 1), ("1002", "lamp", 1)]))
    world.tell(jan(3, 1), packed("B", [("1001", "mug", 1)]))
    events = [delivered("A"), delayed("B", 12)]
    replies =
      simulate(() => tasks.map_index(2, n => say(world.swift, "x{n}", jan(3, 2), events[n])))

    // A parcel's orders are saved together or not at all.
    expect counts(ann)[2] == counts(cy)[2]
    for n, reply in replies {
      status = say(world.swift, "x{n}", jan(3, 2), events[n]).status()
      expect status == 200 or (status == 201 and reply.end is not :status(201))
    }

    expect story(ann).sorted() == [
      "Blue mug (1 of 2): delayed from Fri 8 Jan to Tue 12 Jan.",
      "Blue mug (1 of 2): delivered.",
    ]
    expect story(bo, "/gift/updates").size == 2 and story(cy) == ["Blue lamp: delivered."]
  })
}
