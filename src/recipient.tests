import server/scenarios { TestClient }
import ./drafts { backordered, canceled, delayed, delivered, jan, noted, packed, scanned }
import ./scenes {
  OrderLine, buyer_of, gift_line, line, partners, post_order, recipient_of, say, shop, story,
  with_server,
}

with scenarios

fn gift_story(recipient: TestClient) -> List<Text> { story(recipient, "/gift/updates") }

test "a recipient hears of their gift as one thing" {
  with_server(() => {
    _ = post_order("1001", [gift_line("mug", 2, "bo"), gift_line("lamp", 1, "bo")])
    bo = recipient_of("1001", "bo")
    expect bo.get("/gift").body == `{"status":"being_prepared","expected":["2027-01-08"]}`
    world = partners()
    world.tell(jan(3, 1), packed("A", [("1001", "mug", 1), ("1001", "lamp", 1)]))
    world.tell(jan(3, 1), packed("B", [("1001", "mug", 1)]))
    world.tell(jan(3, 2), scanned("A"))
    world.tell(jan(3, 2), scanned("B"))
    world.tell(jan(3, 3), delayed("A", 11))
    expect bo.get("/gift").body == `{"status":"on_its_way","expected":["2027-01-08","2027-01-11"]}`
    world.tell(jan(3, 4), delivered("B"))
    expect bo.get("/gift").body == `{"status":"partly_arrived","expected":["2027-01-11"]}`
    world.tell(jan(3, 5), delivered("A"))
    world.tell(jan(3, 4), scanned("A", day: 12))
    expect bo.get("/gift").body == `{"status":"arrived","expected":[]}`
    expect gift_story(bo) == [
      "A gift is on its way to you.",
      "Part of your gift is delayed from Fri 8 Jan to Mon 11 Jan.",
      "Part of your gift has arrived.",
      "Your gift has arrived, and there's no more to wait for.",
    ]

    page = bo.get("/gift/updates?after=1&limit=1")
    expect page.int_at("updates.size") == 1 and page.text_at("updates.0.now") == "2027-01-11"
  })
}

test "a recipient hears nothing of the buyer's own items, or of another's gift" {
  with_server(() => {
    _ = post_order("1001", [line("mug", 1), gift_line("lamp", 1, "bo"), gift_line("hat", 1, "bob")])
    (bo, bob) = (recipient_of("1001", "bo"), recipient_of("1001", "bob"))
    world = partners()
    world.tell(jan(3, 1), backordered("1001", "mug", 23))
    world.tell(jan(3, 1), backordered("1001", "hat", 7))
    expect gift_story(bo).is_empty()
    expect gift_story(bob) == ["Your gift is brought forward from Fri 8 Jan to Thu 7 Jan."]
    expect bo.get("/order").status() == 403 and bo.get("/order/updates").status() == 403
  })
}

test "a cancellation is only news when it leaves nothing to wait for" {
  with_server(() => {
    _ = post_order("1001", [gift_line("mug", 3, "bo"), gift_line("hat", 1, "cy")])
    (bo, cy) = (recipient_of("1001", "bo"), recipient_of("1001", "cy"))
    world = partners()
    _ = say(shop(), "c1", jan(3, 1), canceled("1001", "hat", 1))
    _ = say(shop(), "c2", jan(3, 1), canceled("1001", "mug", 1))
    expect gift_story(bo).is_empty()
    world.tell(jan(3, 2), packed("A", [("1001", "mug", 1)]))
    world.tell(jan(3, 3), delivered("A"))
    _ = say(shop(), "c3", jan(3, 4), canceled("1001", "mug", 1))
    expect gift_story(bo) == [
      "Part of your gift has arrived.",
      "Your gift has arrived, and there's no more to wait for.",
    ]
    expect gift_story(cy) == ["Your gift is no longer coming."]
  })
}

test "two gifts that make the same journey read the same, whatever they hold or cost" {
  with_server(() => {
    ring = OrderLine { ..gift_line("ring", 1, "cy"), unit_price_cents: 99_000 }
    _ = post_order("1001", [gift_line("mug", 3, "bo"), gift_line("lamp", 2, "bo")])
    _ = post_order("1002", [ring])
    (bo, cy) = (recipient_of("1001", "bo"), recipient_of("1002", "cy"))
    world = partners()
    world.tell(
      jan(3, 1),
      packed("A", [("1001", "mug", 3), ("1001", "lamp", 2), ("1002", "ring", 1)]),
    )
    for hour, event in [scanned("A"), delayed("A", 12), delayed("A", 11), delivered("A")] {
      world.tell(jan(3, 2 + hour), noted(event, "It rattles"))
      for path in ["/gift", "/gift/updates"] {
        expect bo.get(path).body == cy.get(path).body and not bo.get(path).contains("rattles")
      }
    }

    expect gift_story(bo).size == 4
  })
}

test "parts of a gift that trade days at once are news only if they differ in size" {
  mugs = each(1, 2)
  with_server(() => {
    world = partners()
    world.tell(jan(3, 1), backordered("1001", "mug", 12))
    world.tell(jan(3, 1), backordered("1001", "lamp", 8))
    lamp = OrderLine { ..gift_line("lamp", 1, "bo"), promised: "2027-01-12" }
    _ = post_order("1001", [gift_line("mug", mugs, "bo"), lamp])
    expect gift_story(recipient_of("1001", "bo")).join(" ")
      == if mugs == 1 { "" } else { "Part of your gift is delayed from Fri 8 Jan to Tue 12 Jan." }
  })
}

test "a gift's buyer is told why it's delayed, and its recipient isn't" {
  with_server(() => {
    _ = post_order("1001", [gift_line("mug", 1, "bo")])
    world = partners()
    world.tell(jan(3, 1), noted(backordered("1001", "mug", 11), "Blue mugs are sold out"))
    world.tell(jan(3, 2), packed("A", [("1001", "mug", 1)], day: 11))
    world.tell(jan(3, 3), noted(delayed("A", 12), "Duty is owed on a $12.50 mug"))

    updates = buyer_of("1001").get("/order/updates")
    expect updates.text_at("updates.0.reason") == "Blue mugs are sold out"
    expect updates.text_at("updates.1.reason") == "Duty is owed on a $12.50 mug"
    theirs = recipient_of("1001", "bo").get("/gift/updates")
    expect theirs.int_at("updates.size") == 2
    expect not theirs.contains("reason") and not theirs.contains("mug")

    world.tell(jan(3, 4), scanned("A"))
    notice = shop().get("/outbox?after=buyer:1001")
    expect notice.text_at("notices.0.updates.1.type") == "delayed"
    expect not notice.contains("reason") and not notice.contains("mug")
  })
}
