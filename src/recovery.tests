// Tests of parcels that are lost, and may turn up again.
import server/scenarios { kill, start }
import ./january { Cast, mugs, order_for_buyer, order_mugs }
import ./scenes {
  repacked, canceled, counts, days, delayed, delivered, lost, packed, partners, quoted, scanned,
  story, unpacked, with_server, worker,
}

with scenarios

fn Cast.lose_one(self) {
  @pack_one()
  @tell("02T01:00:00", scanned("A"))
  @tell("04", lost("A", mugs(1), day: 15))
}

const story_of_loss: List<Text> = [
  "Mug: shipped.",
  "Mug: waiting to be sent again.",
  "Mug: delayed from Fri 8 Jan to Fri 15 Jan.",
]

test "a lost mug waits to be sent again, by a day that has to be possible" {
  with_server(() => {
    cast = order_mugs(1)
    cast.lose_one()
    expect story(cast.buyer) == story_of_loss
    expect counts(cast.buyer) == [1, 0, 0, 0] and days(cast.buyer) == [(15, 1)]
    expect cast.trail().text_at("entries.3.message.type") == "lost"
    expect cast.post("x", "05", lost("A", mugs(1), day: 1)).text_at("error") == "impossible_day"
  })
}

test "a lost mug that turns up is delivered, in whichever order that's posted" {
  picks = [each(0..4), each(0..3), each(0..2), 0]
  with_server(() => {
    cast = order_mugs(1)
    var posts: List<(Text, Text)> = [
      ("02", packed("A", mugs(1), day: 8)),
      ("02T01:00:00", scanned("A")),
      ("04", lost("A", mugs(1), day: 15)),
      ("06", delivered("A")),
    ]

    for pick in picks {
      (at, event) = posts.remove(pick)
      cast.tell(at, event)
    }

    told = story(cast.buyer)
    if picks == [0, 0, 0, 0] { expect told == story_of_loss + ["Mug: delivered."] }
    expect told.last() == "Mug: delivered." and told.count(it => it == "Mug: delivered.") == 1
    expect story(cast.recipient, "/gift/updates").last()
      == "Your gift has arrived, and there's no more to wait for."
    expect cast.traced() == ["1 delivered in A"]
  })
}

test "a mug that was taken out doesn't arrive with its old parcel" {
  with_server(() => {
    cast = order_mugs(1)
    cast.pack_one()
    cast.tell("02T01:00:00", scanned("A"))
    cast.tell("04", unpacked("A", mugs(1), day: 15))
    cast.tell("06", delivered("A"))
    expect story(cast.buyer) == story_of_loss and cast.traced() == ["1 waiting in no parcel"]
  })
}

test "a replacement goes on with its own parcel when the lost one turns up" {
  with_server(() => {
    cast = order_mugs(1)
    cast.lose_one()
    cast.tell("05", packed("B", mugs(1), day: 15))
    cast.tell("05T01:00:00", scanned("B"))
    (told, gift_news) = (story(cast.buyer), story(cast.recipient, "/gift/updates"))
    cast.tell("06", delivered("A"))
    expect story(cast.buyer) == told and story(cast.recipient, "/gift/updates") == gift_news
    expect cast.traced() == ["1 shipped in B", "1 held for A"]
    cast.tell("07", delivered("B"))
    expect story(cast.buyer) == told + ["Mug: delivered."]
  })
}

test "a lost mug that turned up isn't sent again, though its order is placed after all that" {
  with_server(() => {
    var world = partners()
    world.warehouse(1, packed("A", mugs(1), day: 15))
    world.warehouse(2, lost("A", mugs(1), day: 15))
    world.carrier(3, delivered("A"))
    world.warehouse(4, packed("B", mugs(1), day: 15))
    cast = order_mugs(1)
    expect story(cast.buyer) == ["Mug: delivered."]
    expect cast.traced() == ["1 delivered in A", "1 held for B"]
  })
}

test "a lost mug counts once, however often its parcel is delivered" {
  with_server(() => {
    cast = order_mugs(2)
    cast.lose_one()
    told = story(cast.buyer)
    cast.tell("06", delivered("A"))
    kill()
    start([])
    cast.tell("06T01:00:00", delivered("A"))
    expect story(cast.buyer) == told + ["Mug (1 of 2): delivered."]
    expect counts(cast.buyer) == [1, 0, 1, 0]
    cast.tell("07", packed("B", mugs(1), day: 15))
    cast.tell("08", delivered("B"))
    expect cast.traced() == ["1 delivered in A", "1 delivered in B"]
  })
}

test "a lost mug that was canceled stays so when it turns up" {
  with_server(() => {
    cast = order_mugs(1)
    cast.lose_one()
    cast.tell("05", canceled("1001", "mug", 1))
    (told, gift_news) = (story(cast.buyer), story(cast.recipient, "/gift/updates"))
    cast.tell("06", delivered("A"))
    expect story(cast.buyer) == told and story(cast.recipient, "/gift/updates") == gift_news
    expect cast.traced() == ["1 canceled in no parcel", "1 held for A"]
  })
}

test "a delivery at the moment of the loss finds the mug, and one before it is disputed" {
  (at, mug) = each(("04T00:00:00", "1 delivered in A"), ("03T23:59:59", "1 disputed in no parcel"))
  deliveries = each<List<Str>>([at], [at, "06"], ["06", at])
  with_server(() => {
    cast = order_mugs(2)
    cast.lose_one()
    for it in deliveries { cast.tell(it, delivered("A")) }
    expect cast.traced() == [mug, "1 waiting in no parcel"]
  })
}

test "a lost mug is delivered though a disputed one is unpacked beside it" {
  with_server(() => {
    cast = order_mugs(2)
    cast.tell("01", packed("B", mugs(1), day: 8))
    cast.tell("03", delivered("B"))
    cast.tell("03T01:00:00", lost("B", mugs(1), day: 15))
    cast.lose_one()
    cast.tell("06", delivered("A"))
    expect story(cast.buyer).last() == "Mug (1 of 2): delivered."
    expect cast.traced() == ["1 delivered in A", "1 disputed in no parcel"]
  })
}

test "a lost mug is delivered though its tracking number had been used before" {
  with_server(() => {
    cast = order_mugs(1)
    cast.lose_one()
    body = quoted("\{'id':'old','at':'2026-12-01T00:00:00Z',{delivered("A")}}")
    expect cast.partners.swift.post("/messages", body).status() == 201
    expect counts(cast.buyer) == [1, 0, 0, 0]
    cast.tell("06", delivered("A"))
    expect cast.traced() == ["1 delivered in A"]
  })
}

test "a lost parcel is delivered when it's full and its order has no lines left" {
  with_server(() => {
    cast = order_mugs(1_000)
    hundred_lines = List.filled(100, mugs(1)[0])
    for n in 0..10 {
      expect cast.post("p{n}", "02", packed("A", hundred_lines, day: 8)).status() == 201
      expect cast.post("l{n}", "04", lost("A", hundred_lines, day: 15)).status() == 201
    }

    expect cast.post("x", "04", lost("A", mugs(1), day: 15)).text_at("error") == "order_full"
    cast.tell("03", packed("A", List.filled_by(99, n => ("{n}", "mug", 1)), day: 8))
    cast.tell("04", lost("A", [("99", "mug", 1)], day: 15))
    cast.tell("06", delivered("A"))
    expect counts(cast.buyer) == [0, 0, 1_000, 0]
  })
}

test "a warehouse's packing of a found mug stands in for the delivery's, whichever is posted first" {
  at = each("04T00:00:01", "05", "06T00:00:00")
  is_posted_late = each(false, true)
  with_server(() => {
    cast = order_mugs(2)
    cast.lose_one()
    if is_posted_late { cast.tell("06", delivered("A")) }
    cast.tell(at, packed("A", mugs(1), day: 9))
    if not is_posted_late { cast.tell("06", delivered("A")) }
    expect cast.traced() == ["1 delivered in A", "1 waiting in no parcel"]

    kill()
    start([])
    cast.tell("07", delivered("A"))
    expect story(cast.buyer).filter(it => it.contains("delivered")) == ["Mug (1 of 2): delivered."]
    expect days(cast.buyer) == [(15, 1)]
    expect cast.traced() == ["1 delivered in A", "1 waiting in no parcel"]
  })
}

test "a packing that's dated with the loss or after the delivery is of another mug" {
  at = each("04T00:00:00", "06T00:00:01")
  with_server(() => {
    cast = order_mugs(2)
    cast.lose_one()
    cast.tell(at, packed("A", mugs(1), day: 9))
    cast.tell("06", delivered("A"))
    expect counts(cast.buyer) == [0, 0, 2, 0]
  })
}

test "the delivery packs the lost mugs that the warehouse didn't" {
  is_posted_late = each(false, true)
  with_server(() => {
    cast = order_mugs(5)
    cast.tell("02", packed("A", mugs(3), day: 8))
    cast.tell("04", lost("A", mugs(1) + mugs(2), day: 15))
    if is_posted_late { cast.tell("06", delivered("A")) }
    cast.tell("05", packed("A", mugs(2), day: 9))
    if not is_posted_late { cast.tell("06", delivered("A")) }
    expect counts(cast.buyer) == [2, 0, 3, 0] and days(cast.buyer) == [(15, 2)]
    expect not cast.traced().any(it => it.contains("held") or it.contains("disputed"))
  })
}

test "a found mug's late packing doesn't give it to a replacement, whenever the order is placed" {
  is_placed_first = each(true, false)
  with_server(() => {
    if is_placed_first { _ = order_mugs(1) }
    var world = partners()
    world.warehouse(1, packed("A", mugs(1), day: 15))
    world.warehouse(2, lost("A", mugs(1), day: 15))
    world.carrier(4, delivered("A"))
    world.warehouse(5, packed("B", mugs(1), day: 15))
    world.warehouse(3, packed("A", mugs(1), day: 15))
    if not is_placed_first { _ = order_mugs(1) }

    item = worker("agent", "sam").get("/orders/1001")
    expect item.text_at("items.0.lots.0.parcel.tracking") == "A"
    expect item.int_at("items.0.units.delivered") == 1
    expect item.int_at("items.0.held.size") == 1
    expect item.text_at("items.0.held.0.to.tracking") == "B"
  })
}

test "a found mug is delivered, once, though its first packing is posted last" {
  with_server(() => {
    cast = order_mugs(2)
    cast.tell("04", lost("A", mugs(1), day: 15))
    cast.tell("05", packed("A", mugs(1), day: 9))
    cast.tell("06", delivered("A"))
    expect cast.traced() == ["1 delivered in A", "1 waiting in no parcel"]
    cast.pack_one()
    expect cast.traced() == ["1 delivered in A", "1 waiting in no parcel"]
  })
}

test "an order that's placed late gives a packing from after the delivery no found mug's place" {
  with_server(() => {
    var world = partners()
    world.warehouse(1, packed("A", mugs(1), day: 15))
    world.warehouse(2, lost("A", mugs(1), day: 15))
    world.warehouse(3, packed("A", mugs(1), day: 15))
    world.carrier(4, delivered("A"))
    world.warehouse(5, packed("B", mugs(1), day: 15))
    world.warehouse(6, packed("A", mugs(1), day: 15))
    expect order_mugs(2).traced() == ["1 delivered in A", "1 waiting in B", "1 held for A"]
  })
}

// Each is a time and an event.
type Posts = List<(Text, Text)>

fn Cast.tell_all(self, posts: Posts) {
  for (at, event) in posts { @tell(at, event) }
}

fn losing() -> Posts {
  [
    ("01", packed("A", mugs(1), day: 8)),
    ("01T01:00:00", scanned("A")),
    ("03", lost("A", mugs(1), day: 15)),
  ]
}

fn reboxing() -> Posts {
  [("04", repacked("A", "B", mugs(1), day: 9)), ("05", scanned("B")), ("06", delivered("B"))]
}

fn replacing(on: Int = 3) -> Posts {
  [("0{on}T12:00:00", packed("C", mugs(1), day: 15)), ("0{on}T13:00:00", scanned("C"))]
}

test "a lost mug that's found and reboxed arrives, and can't be canceled" {
  with_server(() => {
    cast = order_mugs(1)
    cast.tell_all(losing() + reboxing())
    expect story(cast.buyer)
      == story_of_loss
        + ["Mug: brought forward from Fri 15 Jan to Sat 9 Jan.", "Mug: shipped.", "Mug: delivered."]
    expect story(cast.recipient, "/gift/updates").last()
      == "Your gift has arrived, and there's no more to wait for."
    expect cast.traced() == ["1 delivered in B"]
    expect cast.post("x", "07", canceled("1001", "mug", 1)).status() == 409
  })
}

test "a reboxed mug isn't found again by its old parcel's delivery, or by a packing" {
  packing: Posts = [("03T12:00:00", packed("A", mugs(1), day: 9))]
  posts = each(reboxing(), packing + reboxing(), reboxing()[..1] + packing + reboxing()[1..])
  with_server(() => {
    cast = order_mugs(2)
    cast.tell_all(losing() + posts + [("07", delivered("A"))])
    expect story(cast.buyer).filter(it => it.contains("delivered")) == ["Mug (1 of 2): delivered."]
    expect cast.traced() == ["1 delivered in B", "1 waiting in no parcel"]
    expect days(cast.buyer) == [(15, 1)]
  })
}

test "a replacement goes on with its own parcel when the lost one is reboxed" {
  with_server(() => {
    cast = order_mugs(1)
    cast.tell_all(losing() + replacing())
    (told, gift_news) = (story(cast.buyer), story(cast.recipient, "/gift/updates"))
    cast.tell_all(reboxing())
    expect story(cast.buyer) == told and story(cast.recipient, "/gift/updates") == gift_news
    expect cast.traced() == ["1 shipped in C", "1 held for B"]
    cast.tell("07", delivered("C"))
    expect story(cast.buyer) == told + ["Mug: delivered."]
  })
}

test "a reboxed mug is a waiting one if there is one, and else takes a disputed one's place" {
  is_canceled = each(false, true)
  with_server(() => {
    cast = order_mugs(2)
    cast.tell("01T02:00:00", packed("C", mugs(1), day: 8))
    cast.tell("02", delivered("C"))
    cast.tell_all(losing() + [("03T01:00:00", lost("C", mugs(1), day: 15))])
    if is_canceled { cast.tell("03T02:00:00", canceled("1001", "mug", 1)) }
    cast.tell_all(reboxing())
    other = if is_canceled { "1 canceled in no parcel" } else { "1 disputed in no parcel" }
    expect cast.traced().size == 2 and cast.traced().has(other)
    expect cast.traced().has("1 delivered in B")
    expect cast.post("x", "03T03:00:00", canceled("1001", "mug", 1)).status() == 409
  })
}

test "a repacking finds a mug if it's dated after the loss, and no later than the delivery" {
  (at, at_first, at_last) = each<(Str, List<Text>, Str)>(
    ("03T00:00:00", ["1 waiting in no parcel", "1 held for B"], "1 shipped in B"),
    ("03T00:00:01", ["1 waiting in B"], "1 waiting in B"),
    ("07T00:00:00", ["1 waiting in B"], "1 waiting in B"),
    ("07T00:00:01", ["1 waiting in B"], "1 disputed in B"),
  )

  with_server(() => {
    cast = order_mugs(1)
    cast.tell_all(losing())
    expect cast.post("r", at, repacked("A", "B", mugs(1), day: 9)).status() == 201
    expect cast.traced() == at_first
    cast.tell("07", delivered("A"))
    expect cast.traced() == [at_last]
  })
}

test "a replacement that's posted after the reboxing still goes on with its own parcel" {
  is_announced = each(false, true)
  with_server(() => {
    cast = order_mugs(1)
    posted = if is_announced { 3 } else { 2 }
    cast.tell_all(losing() + reboxing()[..posted] + replacing() + reboxing()[posted..])
    expect cast.traced()
      == [if is_announced { "1 disputed in C" } else { "1 shipped in C" }, "1 held for B"]
    cast.tell("07", delivered("C"))
    expect story(cast.buyer).count(it => it == "Mug: delivered.") == 1
    expect cast.traced() == ["1 delivered in C", "1 held for B"]
  })
}

test "a reboxing takes the mug from a replacement that's dated later, whichever is posted first" {
  posted = each(0, 1)
  with_server(() => {
    cast = order_mugs(1)
    cast.tell_all(losing() + reboxing()[..posted] + replacing(on: 4) + reboxing()[posted..])
    cast.tell("07", delivered("C"))
    expect story(cast.buyer).count(it => it == "Mug: delivered.") == 1
    expect cast.traced() == ["1 delivered in B", "1 held for C"]
  })
}

test "a lost parcel's delivery leaves the mug to a later replacement that was posted first" {
  with_server(() => {
    cast = order_mugs(1)
    cast.tell_all(losing() + replacing(on: 4))
    (told, gift_news) = (story(cast.buyer), story(cast.recipient, "/gift/updates"))
    cast.tell("04", delivered("A"))
    expect story(cast.buyer) == told and story(cast.recipient, "/gift/updates") == gift_news
    expect cast.traced() == ["1 shipped in C", "1 held for A"]
  })
}

test "a lost parcel's delivery keeps the mug if it's posted before the replacement" {
  with_server(() => {
    cast = order_mugs(1)
    cast.tell_all(losing() + [("04", delivered("A"))] + replacing(on: 4))
    expect cast.traced() == ["1 delivered in A", "1 held for C"]
  })
}

test "a replacement is held until the loss is posted, and then only its delivery is told" {
  with_server(() => {
    cast = order_mugs(1)
    cast.tell_all(losing()[..2])
    cast.tell("04", packed("B", mugs(1), day: 9))
    cast.tell("05", scanned("B"))
    cast.tell("06", delivered("B"))
    expect cast.traced() == ["1 shipped in A", "1 held for B"]
    cast.tell("03", lost("A", mugs(1), day: 15))
    expect story(cast.buyer) == ["Mug: shipped.", "Mug: delivered."]
    expect cast.traced() == ["1 delivered in B"]
  })
}

test "a loss is only of what it lists, and the rest goes on with the parcel" {
  with_server(() => {
    cast = order_for_buyer(["Mug", "Lamp"])
    cast.tell("01", packed("A", mugs(1) + [("1001", "lamp", 1)], day: 8))
    cast.tell_all(losing()[1..])
    cast.tell("04", scanned("A", day: 9))
    expect cast.traced() == ["1 waiting in no parcel"] and days(cast.buyer) == [(15, 1)]
    expect cast.traced(item: 1) == ["1 shipped in A"] and days(cast.buyer, item: 1) == [(9, 1)]
  })
}

test "a delivery from before the loss is made up for by the next, of which nobody is told" {
  with_server(() => {
    cast = order_mugs(2)
    cast.tell_all(losing()[..2])
    cast.tell("04", lost("A", mugs(1), day: 15))
    cast.tell("03", delivered("A"))
    (told, gift_news) = (story(cast.buyer), story(cast.recipient, "/gift/updates"))
    expect told.last() == "Mug (1 of 2): delivered."

    cast.tell("05", packed("B", mugs(1), day: 15))
    cast.tell("05T01:00:00", scanned("B"))
    cast.tell("06", delayed("B", 20))
    cast.tell("07", delivered("B"))
    expect story(cast.buyer) == told and story(cast.recipient, "/gift/updates") == gift_news
    expect cast.traced() == ["1 delivered in B", "1 waiting in no parcel"]
    expect days(cast.buyer) == [(15, 1)]
  })
}
