import server/scenarios
import ./cast { mugs, order_mugs }
import ./drafts {
  Shares, backordered, canceled, delayed, delayed_to, delivered, jan, lost, packed, repacked,
  scanned, unpacked,
}
import ./scenes {
  buyer_of, counts, days, line, partners, post_order, say, shop, story, with_server, worker,
}

with scenarios

test "one order ships in three parcels, and one of them carries part of another order" {
  with_server(() => {
    _ = post_order("1001", [line("mug", 3), line("lamp", 1)])
    _ = post_order("1002", [line("mug", 2)])
    (ann, bo) = (buyer_of("1001"), buyer_of("1002"))
    world = partners()
    world.tell(jan(3, 1), packed("A", [("1001", "mug", 1), ("1002", "mug", 1)]))
    world.tell(jan(3, 1), packed("B", [("1001", "mug", 2)], day: 11))
    world.tell(jan(3, 1), packed("C", [("1001", "lamp", 1)]))
    expect counts(ann) == [3, 0, 0, 0] and days(ann) == [(8, 1), (11, 2)]

    world.tell(jan(3, 2), scanned("A"))
    world.tell(jan(3, 2), scanned("B", day: 10))
    world.tell(jan(3, 3), delivered("A"))
    expect counts(ann) == [0, 2, 1, 0] and days(ann) == [(10, 2)]
    expect counts(ann, item: 1) == [1, 0, 0, 0]
    expect counts(bo) == [1, 0, 1, 0]
  })
}

test "no scan or delay moves a delivered item back, whatever time it gives" {
  with_server(() => {
    _ = post_order("1001", [line("mug", 1)])
    ann = buyer_of("1001")
    world = partners()
    world.tell(jan(3, 1), packed("A", [("1001", "mug", 1)]))
    world.tell(jan(3, 5), delivered("A"))
    world.tell(jan(3, 3), scanned("A", day: 12))
    world.tell(jan(3, 7), scanned("A"))
    world.tell(jan(3, 8), delayed("A", 15))
    expect counts(ann) == [0, 0, 1, 0] and days(ann).is_empty()
  })
}

test "a carrier's messages count when the packing comes after them" {
  with_server(() => {
    _ = post_order("1001", [line("mug", 2)])
    ann = buyer_of("1001")
    world = partners()
    world.tell(jan(3, 5), delivered("A"))
    world.tell(jan(3, 4), scanned("B", day: 12))
    world.tell(jan(3, 1), packed("A", [("1001", "mug", 1)]))
    world.tell(jan(3, 1), packed("B", [("1001", "mug", 1)]))
    expect counts(ann) == [0, 1, 1, 0] and days(ann) == [(12, 1)]
  })
}

test "each sender speaks only for its own part" {
  with_server(() => {
    _ = post_order("1001", [line("mug", 1)])
    world = partners()
    (rival, agent) = (worker("carrier", "rival"), worker("agent", "sam"))
    for (event, allowed) in [
      (packed("A", [("1001", "mug", 1)]), "depot"),
      (repacked("A", "B", [("1001", "mug", 1)]), "depot"),
      (unpacked("A", [("1001", "mug", 1)]), "depot"),
      (lost("A", [("1001", "mug", 1)]), "depot"),
      (backordered("1001", "mug", 12), "depot"),
      (scanned("A"), "swift"),
      (delayed("A", 12), "depot swift"),
      (delivered("A"), "swift"),
      (canceled("1001", "mug", 1), "shop"),
    ] {
      for sender in [world.depot, world.swift, rival, agent, shop()] {
        is_refused = say(sender, "m", jan(3, 1), event).status() == 403
        expect is_refused == not allowed.contains(sender.name)
      }
    }
  })
}

test "a message from the future is refused, beyond an hour for a fast clock" {
  with_server(() => {
    swift = partners().swift
    for (at, status) in [
      ("2099-01-01T00:00", 400),
      ("2027-03-01T10:05", 400),
      ("2027-03-01T09:55", 201),
    ] {
      body = delayed_to("A", "2027-03-09").body("m", "{at}:00Z")
      expect swift.post("/messages", body).status() == status
    }
  })
}

test "a tracking number that's used again doesn't deliver a new order" {
  with_server(() => {
    _ = post_order("1001", [line("mug", 1)])
    world = partners()
    _ = world.swift.post("/messages", delivered("A").body("m", "2026-09-01T00:00:00Z"))
    reply = say(world.depot, "m", jan(3, 1), packed("A", [("1001", "mug", 1)]))
    expect reply.text_at("error") == "already_delivered"
    expect counts(buyer_of("1001")) == [1, 0, 0, 0]
  })
}

test "an old delivery that's posted late doesn't deliver what was packed since" {
  with_server(() => {
    for order in ["1001", "1002"] { _ = post_order(order, [line("mug", 1)]) }
    (ann, bo) = (buyer_of("1001"), buyer_of("1002"))
    world = partners()
    world.tell(jan(3, 1), packed("A", [("1002", "mug", 1)]))
    for (sender, event) in [
      (copy world.depot, packed("A", [("1001", "mug", 1)])),
      (copy world.swift, delivered("A")),
    ] {
      body = event.body("old", "2026-12-07T00:00:00Z")
      expect sender.post("/messages", body).status() == 201
    }

    expect counts(ann) == [0, 0, 1, 0] and counts(bo) == [1, 0, 0, 0]
    world.tell(jan(3, 2), scanned("A"))
    world.tell(jan(3, 3), delivered("A"))
    expect story(bo) == ["Blue mug: shipped.", "Blue mug: delivered."]
  })
}

test "repacked units follow their new parcel, and leave the others behind" {
  with_server(() => {
    _ = post_order("1001", [line("mug", 3)])
    ann = buyer_of("1001")
    world = partners()
    world.tell(jan(3, 1), packed("A", [("1001", "mug", 3)]))
    world.tell(jan(3, 2), repacked("A", "B", [("1001", "mug", 1)], day: 11))
    world.tell(jan(3, 3), delivered("A"))
    expect counts(ann) == [1, 0, 2, 0] and days(ann) == [(11, 1)]
    world.tell(jan(3, 4), delivered("B"))
    expect counts(ann) == [0, 0, 3, 0]
    expect say(world.depot, "x", jan(3, 5), repacked("C", "C", [("1001", "mug", 1)])).status()
      == 400
  })
}

test "packed units can be canceled once they're unpacked or lost" {
  mugs: Shares = [("1001", "mug", 2)]
  write_off = each(unpacked("A", mugs, day: 15), lost("A", mugs, day: 15))
  with_server(() => {
    _ = post_order("1001", [line("mug", 2)])
    ann = buyer_of("1001")
    world = partners()
    world.tell(jan(3, 1), packed("A", [("1001", "mug", 2)]))
    world.tell(jan(3, 2), scanned("A"))
    expect say(shop(), "c1", jan(3, 3), canceled("1001", "mug", 1)).status() == 409
    world.tell(jan(3, 4), write_off)
    expect say(shop(), "c1", jan(3, 5), canceled("1001", "mug", 1)).status() == 201
    expect counts(ann) == [1, 0, 0, 1] and days(ann) == [(15, 1)]
  })
}

test "a backorder moves only the units that aren't packed, and an older one moves none" {
  with_server(() => {
    _ = post_order("1001", [line("mug", 3)])
    world = partners()
    world.tell(jan(3, 1), packed("A", [("1001", "mug", 1)]))
    world.tell(jan(3, 3), backordered("1001", "mug", 23))
    world.tell(jan(3, 2), backordered("1001", "mug", 28))
    expect days(buyer_of("1001")) == [(8, 1), (23, 2)]
  })
}

test "messages that come before their order count once it's placed" {
  with_server(() => {
    _ = post_order("1001", [line("mug", 1)])
    world = partners()
    world.tell(jan(3, 4), delivered("B"))
    world.tell(jan(3, 2), repacked("A", "B", [("1002", "mug", 1)]))
    world.tell(jan(3, 1), packed("A", [("1001", "mug", 1), ("1002", "mug", 2)]))
    world.tell(jan(3, 3), scanned("A", day: 10))
    expect counts(buyer_of("1001")) == [0, 1, 0, 0]

    _ = post_order("1002", [line("mug", 3)])
    bo = buyer_of("1002")
    expect counts(bo) == [1, 1, 1, 0] and days(bo) == [(8, 1), (10, 1)]
    world.tell(jan(3, 5), delivered("A"))
    expect counts(bo) == [1, 0, 2, 0]
  })
}

test "a packing that's sent again under another id counts twice" {
  with_server(() => {
    cast = order_mugs(2)
    for id in ["p1", "p2"] {
      expect cast.post(id, jan(1), packed("A", mugs(1))).status() == 201
    }

    cast.tell(jan(1, 1), scanned("A"))
    cast.tell(jan(3), delivered("A"))
    expect story(cast.buyer) == ["Mug (2 of 2): shipped.", "Mug (2 of 2): delivered."]
  })
}
