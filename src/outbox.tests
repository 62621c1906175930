import tasks
import server/scenarios { kill, start }
import ./cast { mugs, order_mugs }
import ./drafts { backordered, canceled, delayed, delivered, jan, lost, packed, repacked, scanned }
import ./mail { bo, buyer, confirm_all, fetch, listed, lose_a_day, mail_for, post_sent, says }
import ./scenes { gift_line, line, partners, post_order, shop, story, with_server }

with scenarios

test "each reader has one notice, however often the day has changed" {
  with_server(() => {
    cast = order_mugs(1)
    expect shop().get("/outbox").body == `{"notices":[]}`
    cast.ship_one()
    for (at, day) in [(jan(3), 9), (jan(4), 12), (jan(5), 11)] { cast.tell(at, delayed("A", day)) }

    outbox = shop().get("/outbox")
    expect says(buyer) == ["Mug: shipped.", "Mug: delayed from Fri 8 Jan to Mon 11 Jan."]
    expect says(bo)
      == ["A gift is on its way to you.", "Your gift is delayed from Fri 8 Jan to Mon 11 Jan."]
    expect fetch().all(mail => mail.expected == ["2027-01-11"])
    expect outbox.json_at("notices.0.updates.0")
      == `{"type":"shipped","item":"mug","text":"Mug: shipped.","quantity":1}`
    expect outbox.json_at("notices.1.updates.1")
      == `{"type":"delayed","text":"Your gift is delayed from Fri 8 Jan to Mon 11 Jan.",`
        + `"was":"2027-01-08","now":"2027-01-11","is_whole_gift":true}`
    expect listed() == [buyer, bo] and shop().get("/outbox").body == outbox.body

    mail_for(buyer).confirm()
    expect listed() == [bo] and story(cast.buyer).size == 4
    expect cast.agent.get("/orders/1001").json_at("unsent") == `["recipient:1001:bo"]`
  })
}

test "a mug that's delayed and then delivered is only said to be delivered" {
  with_server(() => {
    cast = order_mugs(1)
    cast.ship_one()
    cast.tell(jan(3), delayed("A", 12))
    cast.tell(jan(4), delivered("A"))
    expect says(buyer) == ["Mug: delivered."]
    expect says(bo) == ["Your gift has arrived, and there's no more to wait for."]
    expect fetch().all(mail => mail.expected.is_empty())
  })
}

test "nobody first hears of a gift by its backorder or cancellation" {
  with_server(() => {
    cast = order_mugs(1)
    cast.tell(jan(2), backordered("1001", "mug", 15))
    expect listed() == [buyer] and says(buyer) == ["Mug: delayed from Fri 8 Jan to Fri 15 Jan."]
    cast.tell(jan(3), canceled("1001", "mug", 1))
    expect listed() == [buyer] and says(buyer) == ["Mug: canceled."]
    expect story(cast.recipient, "/gift/updates")
      == ["Your gift is delayed from Fri 8 Jan to Fri 15 Jan.", "Your gift is no longer coming."]
  })
}

test "a version doesn't move for a repacking, or for someone else's items" {
  with_server(() => {
    _ = post_order("1001", [line("hat", 1), gift_line("mug", 2, "bo")])
    world = partners()
    world.tell(jan(3, 1), packed("A", mugs(2)))
    world.tell(jan(3, 2), scanned("A"))
    fetched = fetch()
    world.tell(jan(3, 3), repacked("A", "B", mugs(1)))
    expect fetch() == fetched
    world.tell(jan(3, 4), backordered("1001", "hat", 12))
    expect mail_for(bo) == fetched[1]
    expect says(buyer)
      == ["Blue hat: delayed from Fri 8 Jan to Tue 12 Jan.", "Blue mug (2 of 2): shipped."]
  })
}

test "notices come in byte order, even of orders that are placed after their messages" {
  with_server(() => {
    orders: List<Text> = ["a", "1", "B", "10"]
    world = partners()
    world.tell(jan(3, 1), packed("A", orders.map(order => (copy order, "mug", 1))))
    world.tell(jan(3, 2), scanned("A"))
    for order in orders { _ = post_order(order, [gift_line("mug", 1, "bo")]) }

    expect listed("?after=&limit=4") == ["buyer:1", "buyer:10", "buyer:B", "buyer:a"]
    expect listed("?after=buyer:a&limit=2") == ["recipient:10:bo", "recipient:1:bo"]
    expect listed("?after=recipient:C:nobody") == ["recipient:a:bo"]
    expect listed("?after=c{"x".repeat(30_000)}").size == 4
    for limit in [0, 201] { expect shop().get("/outbox?limit={limit}").status() == 400 }
  })
}

test "a notice that's confirmed late, after a restart, is put right by the next" {
  with_server(() => {
    cast = order_mugs(1)
    cast.ship_one()
    confirm_all()
    cast.tell(jan(3), delayed("A", 12))
    stale = mail_for(buyer)
    cast.tell(jan(4), delayed("A", 8))
    expect fetch().is_empty()

    kill()
    start([])
    stale.confirm()
    expect listed() == [buyer]
    expect says(buyer) == ["Mug: brought forward from Tue 12 Jan to Fri 8 Jan."]
    latest = mail_for(buyer)
    for mail in [latest, stale, latest] {
      mail.confirm()
      expect fetch().is_empty()
    }
  })
}

test "a delivered mug's delay is left out, and the other mug's is told" {
  with_server(() => {
    cast = order_mugs(2)
    cast.ship_one()
    cast.tell(jan(3), backordered("1001", "mug", 15))
    expect fetch().all(mail => mail.expected == ["2027-01-08", "2027-01-15"])
    confirm_all()
    cast.tell(jan(4), delayed("A", 9))
    cast.tell(jan(5), delivered("A"))
    cast.tell(jan(6), backordered("1001", "mug", 20))
    expect says(buyer)
      == ["Mug (1 of 2): delivered.", "Mug (1 of 2): delayed from Fri 15 Jan to Wed 20 Jan."]
    expect says(bo) == [
      "Part of your gift has arrived.",
      "Part of your gift is delayed from Fri 15 Jan to Wed 20 Jan.",
    ]
  })
}

test "a delay of two mugs is told of the one that's still to come" {
  with_server(() => {
    cast = order_mugs(2)
    cast.ship_one()
    cast.tell(jan(3), packed("B", mugs(1)))
    cast.tell(jan(4), scanned("B"))
    expect fetch().all(mail => mail.expected == ["2027-01-08"])
    confirm_all()
    cast.tell(jan(5), delayed("A", 12))
    cast.tell(jan(6), delayed("B", 12))
    cast.tell(jan(7), delivered("A"))
    expect says(buyer)
      == ["Mug (1 of 2): delivered.", "Mug (1 of 2): delayed from Fri 8 Jan to Tue 12 Jan."]
    expect says(bo) == [
      "Part of your gift has arrived.",
      "Part of your gift is delayed from Fri 8 Jan to Tue 12 Jan.",
    ]
  })
}

test "a recipient whose first notice is confirmed after the gift was canceled hears of that" {
  with_server(() => {
    cast = order_mugs(1)
    cast.ship_one()
    first = mail_for(bo)
    cast.tell(jan(3), lost("A", mugs(1), day: 15))
    cast.tell(jan(4), canceled("1001", "mug", 1))
    expect listed() == [buyer]
    first.confirm()
    expect says(bo) == ["Your gift is no longer coming."]
  })
}

test "confirming a version that had no notice isn't a recipient's first" {
  with_server(() => {
    cast = order_mugs(1)
    expect post_sent(bo, 0).status() == 200 and post_sent(bo, 1).status() == 404
    cast.tell(jan(2), backordered("1001", "mug", 15))
    expect post_sent(bo, 1).status() == 200
    cast.tell(jan(3), canceled("1001", "mug", 1))
    expect listed() == [buyer]
  })
}

test "the shop pages past the readers it has confirmed, and can't confirm what doesn't exist" {
  with_server(() => {
    cast = order_mugs(1)
    _ = post_order("1002", [gift_line("mug", 1, "bo")])
    cast.tell(jan(2), packed("A", [("1001", "mug", 1), ("1002", "mug", 1)]))
    cast.tell(jan(3), scanned("A"))
    expect listed("?limit=3") == [buyer, "buyer:1002", bo]
    page = fetch("?limit=3")
    for mail in page { mail.confirm() }
    expect listed("?after={bo}") == ["recipient:1002:bo"]

    for ahead in [1, 1_000, 1 << 62] {
      expect post_sent(buyer, page[0].version + ahead).status() == 404
    }

    strangers = [
      "buyer:9", "recipient:1001:cy", "recipient:1001", "buyer:1001:bo", "agent:1001", "",
    ]
    for stranger in strangers { expect post_sent(stranger, 0).status() == 404 }
    expect post_sent("buyer:{"9".repeat(100_000)}", 0).status() == 404
    expect post_sent(buyer, -1).status() == 400
  })
}

// This runs with a crash, a power loss, a full disk or a failed sync at each write in turn.
test "whatever fails, two confirmations that race a delay leave just the delay to be told" {
  with_server(() => {
    cast = order_mugs(1)
    cast.ship_one()
    older = mail_for(buyer)
    cast.tell(jan(3), delayed("A", 9))
    newer = mail_for(buyer)
    replies = simulate(() => tasks.map_index(3, n => match n {
      0 => post_sent(buyer, newer.version)
      1 => post_sent(buyer, older.version)
      else => cast.post("x", jan(4), delayed("A", 12))
    }))

    if replies[0].end is not :status(200) { newer.confirm() }
    if replies[2].end is not :status(201) { _ = cast.post("x", jan(4), delayed("A", 12)) }
    expect says(buyer) == ["Mug: delayed from Sat 9 Jan to Tue 12 Jan."]
  })
}

test "a gift of more units than one item may have is told of in part, and then as a whole" {
  with_server(() => {
    _ = post_order("1001", [gift_line("hat", 9_999, "bo"), gift_line("mug", 2, "bo")])
    world = partners()
    world.tell(jan(3, 1), packed("A", [("1001", "hat", 9_999), ("1001", "mug", 1)], day: 12))
    world.tell(jan(3, 2), scanned("A"))
    expect says(bo)[1..] == ["Part of your gift is delayed from Fri 8 Jan to Tue 12 Jan."]
    world.tell(jan(3, 3), backordered("1001", "mug", 12))
    expect says(bo)[1..] == ["Your gift is delayed from Fri 8 Jan to Tue 12 Jan."]
  })
}

test "a recipient has a notice with no updates when nothing comes on one of their days" {
  with_server(() => {
    cast = order_mugs(2)
    lose_a_day(cast)
    expect says(bo).is_empty() and mail_for(bo).expected == ["2027-01-15"]
    expect cast.agent.get("/orders/1001").json_at("unsent") == `["buyer:1001","recipient:1001:bo"]`
    confirm_all()
    expect fetch().is_empty()
  })
}
