import server/scenarios
import ./drafts {
  backordered, canceled, delayed, delayed_to, delivered, jan, noted, packed, repacked, scanned,
  unpacked,
}
import ./scenes { buyer_of, line, partners, post_order, say, shop, story, with_server }

with scenarios

test "a buyer gets one story, by item" {
  with_server(() => {
    _ = post_order("1001", [line("mug", 3), line("lamp", 1)])
    world = partners()
    world.tell(jan(3, 1), packed("A", [("1001", "mug", 2), ("1001", "lamp", 1)]))
    world.tell(jan(3, 2), scanned("A"))
    world.tell(jan(3, 3), scanned("A"))
    world.tell(jan(3, 4), backordered("1001", "mug", 25))
    world.tell(jan(3, 5), unpacked("A", [("1001", "lamp", 1)], day: 7))
    _ = say(shop(), "c1", jan(3, 6), canceled("1001", "mug", 1))
    world.tell(jan(3, 7), delivered("A"))
    expect story(buyer_of("1001")) == [
      "Blue mug (2 of 3): shipped.",
      "Blue lamp: shipped.",
      "Blue mug (1 of 3): delayed from Fri 8 Jan to Mon 25 Jan.",
      "Blue lamp: waiting to be sent again.",
      "Blue lamp: brought forward from Fri 8 Jan to Thu 7 Jan.",
      "Blue mug (1 of 3): canceled.",
      "Blue mug (2 of 3): delivered.",
    ]
  })
}

test "a delay is announced only when one of the buyer's days changes" {
  with_server(() => {
    _ = post_order("1001", [line("mug", 1)])
    _ = post_order("1002", [line("mug", 1)])
    (ann, bo) = (buyer_of("1001"), buyer_of("1002"))
    world = partners()
    world.tell(jan(3, 1), packed("A", [("1001", "mug", 1), ("1002", "mug", 1)]))
    world.tell(jan(3, 3), delayed("A", 8))   // It's still the same day.
    world.tell(jan(3, 2), delayed("A", 12))  // This one is out of date.
    world.tell(jan(3, 4), repacked("A", "B", [("1001", "mug", 1)]))
    world.tell(jan(3, 4), backordered("1001", "mug", 23))  // None of hers are unpacked.
    world.tell(jan(3, 5), delayed("A", 11))  // Hers has left that parcel.
    expect say(world.depot, "x", jan(3, 6), delayed("A", 11)).status() == 201  // He has been told.
    expect story(ann).is_empty()
    expect story(bo) == ["Blue mug: delayed from Fri 8 Jan to Mon 11 Jan."]
  })
}

test "a buyer isn't told of a delay to something that has since arrived" {
  with_server(() => {
    _ = post_order("1001", [line("mug", 1)])
    world = partners()
    world.tell(jan(3, 5), delivered("B"))
    world.tell(jan(3, 4), delayed("B", 15))
    world.tell(jan(3, 2), repacked("A", "B", [("1001", "mug", 1)], day: 12))
    world.tell(jan(3, 1), packed("A", [("1001", "mug", 1)], day: 10))
    world.tell(jan(3, 6), delayed("B", 17))
    expect story(buyer_of("1001")) == ["Blue mug: delivered."]
  })
}

test "a buyer can ask for just the updates after the last one they saw" {
  with_server(() => {
    _ = post_order("1001", [line("mug", 1)])
    _ = post_order("1002", [line("mug", 1)])
    ann = buyer_of("1001")
    world = partners()
    world.tell(jan(3, 1), packed("A", [("1001", "mug", 1), ("1002", "mug", 1)], day: 9))
    world.tell(jan(3, 2), scanned("A", day: 11))
    page = ann.get("/order/updates?after=2&limit=1")
    expect page.int_at("updates.size") == 1 and page.int_at("updates.0.number") == 3
    expect ["item", "type", "was", "now"].map(field => page.text_at("updates.0.{field}"))
      == ["mug", "delayed", "2027-01-09", "2027-01-11"]
    expect page.int_at("updates.0.quantity") == 1
    expect story(ann, "/order/updates?limit=2").size == 2
    expect story(ann, "/order/updates?after=3").is_empty()
  })
}

test "a buyer whom a message delays is given its note, word for word" {
  with_server(() => {
    _ = post_order("1001", [line("mug", 1)])
    world = partners()
    world.tell(jan(3, 1), packed("A", [("1001", "mug", 1)]))
    note = ` Snow & <ice> on the "Flüela" `
    expect say(world.depot, "x", jan(3, 3), noted(delayed("A", 11), note)).status() == 201
    world.tell(jan(3, 2), noted(delayed("A", 12), "Out of date"))
    world.tell(jan(3, 4), noted(delayed_to("A", "2099-01-12"), "Impossible"))
    ann = buyer_of("1001")
    expect story(ann) == ["Blue mug: delayed from Fri 8 Jan to Mon 11 Jan."]
    expect ann.get("/order/updates").text_at("updates.0.reason") == note
  })
}
