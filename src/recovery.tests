// Tests of parcels that are lost, and may still be delivered. reboxing.tests has those that are
// repacked, and books.tests counts the units of both.
import server/scenarios { kill, start }
import ./books { balances_in }
import ./cast { losing, mugs, order_for_buyer, order_mugs, replacing, story_of_loss }
import ./direct { all_units, expect_whole_story, item_of, place, post, units_of }
import ./drafts { canceled, delayed, delivered, jan, lost, packed, scanned, unpacked }
import ./message { Delivery }
import ./samples { Few, Place, box }
import ./scenes { counts, days, partners, story, with_server, worker }
import ./state { State }
import ./world { MugStep, Step, World, count, stages, stages_by_place }

with scenarios

test "a lost mug waits to be sent again, by a day that has to be possible" {
  with_server(() => {
    cast = order_mugs(1)
    cast.tell_all(losing())
    expect story(cast.buyer) == story_of_loss
    expect counts(cast.buyer) == [1, 0, 0, 0] and days(cast.buyer) == [(15, 1)]
    expect cast.trail().text_at("entries.3.message.type") == "lost"
    expect cast.post("x", jan(4), lost("A", mugs(1), day: 1)).text_at("error") == "impossible_day"
  })
}

test "a lost mug that turns up is delivered, in whichever order that's posted" {
  picks = [each(0..4), each(0..3), each(0..2), 0]
  with_server(() => {
    cast = order_mugs(1)
    var posts = losing() + [(jan(5), delivered("A"))]
    for pick in picks {
      (at, event) = posts.remove(pick)
      cast.tell(at, event)
    }

    told = story(cast.buyer)
    if picks == [0, 0, 0, 0] { expect told == story_of_loss + ["Mug: delivered."] }
    expect told.last() == "Mug: delivered." and told.count(it => it == "Mug: delivered.") == 1
    expect story(cast.recipient, "/gift/updates").last()
      == "Your gift has arrived, and there's no more to wait for."
    expect cast.traced() == ["1 delivered in A"]
  })
}

test "a mug that was taken out doesn't arrive with its old parcel" {
  with_server(() => {
    cast = order_mugs(1)
    cast.ship_one()
    cast.tell(jan(3), unpacked("A", mugs(1), day: 15))
    cast.tell(jan(5), delivered("A"))
    expect story(cast.buyer) == story_of_loss and cast.traced() == ["1 waiting in no parcel"]
  })
}

test "a replacement goes on with its own parcel when the lost one turns up" {
  with_server(() => {
    cast = order_mugs(1)
    cast.tell_all(losing())
    cast.tell(jan(4), packed("B", mugs(1), day: 15))
    cast.tell(jan(4, 1), scanned("B"))
    (told, gift_news) = (story(cast.buyer), story(cast.recipient, "/gift/updates"))
    cast.tell(jan(5), delivered("A"))
    expect story(cast.buyer) == told and story(cast.recipient, "/gift/updates") == gift_news
    expect cast.traced() == ["1 shipped in B", "1 held for A"]
    cast.tell(jan(6), delivered("B"))
    expect story(cast.buyer) == told + ["Mug: delivered."]
  })
}

test "a lost mug that turned up isn't sent again, though its order is placed after all that" {
  with_server(() => {
    world = partners()
    world.tell(jan(3, 1), packed("A", mugs(1), day: 15))
    world.tell(jan(3, 2), lost("A", mugs(1), day: 15))
    world.tell(jan(3, 3), delivered("A"))
    world.tell(jan(3, 4), packed("B", mugs(1), day: 15))
    cast = order_mugs(1)
    expect story(cast.buyer) == ["Mug: delivered."]
    expect cast.traced() == ["1 delivered in A", "1 held for B"]
  })
}

test "a lost mug counts once, however often its parcel is delivered" {
  with_server(() => {
    cast = order_mugs(2)
    cast.tell_all(losing())
    told = story(cast.buyer)
    cast.tell(jan(5), delivered("A"))
    kill()
    start([])
    cast.tell(jan(5, 1), delivered("A"))
    expect story(cast.buyer) == told + ["Mug (1 of 2): delivered."]
    expect counts(cast.buyer) == [1, 0, 1, 0]
    cast.tell(jan(6), packed("B", mugs(1), day: 15))
    cast.tell(jan(7), delivered("B"))
    expect cast.traced() == ["1 delivered in A", "1 delivered in B"]
  })
}

test "a lost mug that was canceled stays so when it turns up" {
  with_server(() => {
    cast = order_mugs(1)
    cast.tell_all(losing())
    cast.tell(jan(4), canceled("1001", "mug", 1))
    (told, gift_news) = (story(cast.buyer), story(cast.recipient, "/gift/updates"))
    cast.tell(jan(5), delivered("A"))
    expect story(cast.buyer) == told and story(cast.recipient, "/gift/updates") == gift_news
    expect cast.traced() == ["1 canceled in no parcel", "1 held for A"]
  })
}

test "a delivery at the moment of the loss finds the mug, and one before it is disputed" {
  (at, mug) = each((jan(3), "1 delivered in A"), (jan(3) - 1s, "1 disputed in no parcel"))
  deliveries = each<List<Moment>>([at], [at, jan(5)], [jan(5), at])
  with_server(() => {
    cast = order_mugs(2)
    cast.tell_all(losing())
    for it in deliveries { cast.tell(it, delivered("A")) }
    expect cast.traced() == [mug, "1 waiting in no parcel"]
  })
}

test "a lost mug is delivered though a disputed one is unpacked beside it" {
  with_server(() => {
    cast = order_mugs(2)
    cast.tell(jan(1) - 24h, packed("B", mugs(1)))
    cast.tell(jan(2), delivered("B"))
    cast.tell(jan(2, 1), lost("B", mugs(1), day: 15))
    cast.tell_all(losing())
    cast.tell(jan(5), delivered("A"))
    expect story(cast.buyer).last() == "Mug (1 of 2): delivered."
    expect cast.traced() == ["1 delivered in A", "1 disputed in no parcel"]
  })
}

test "a lost mug is delivered though its tracking number had been used before" {
  with_server(() => {
    cast = order_mugs(1)
    cast.tell_all(losing())
    body = delivered("A").body("old", "2026-12-01T00:00:00Z")
    expect cast.partners.swift.post("/messages", body).status() == 201
    expect counts(cast.buyer) == [1, 0, 0, 0]
    cast.tell(jan(5), delivered("A"))
    expect cast.traced() == ["1 delivered in A"]
  })
}

test "a lost parcel is delivered when it's full and its order has no lines left" {
  with_server(() => {
    cast = order_mugs(1_000)
    hundred_lines = List.filled(100, mugs(1)[0])
    for n in 0..10 {
      expect cast.post("p{n}", jan(2), packed("A", hundred_lines)).status() == 201
      expect cast.post("l{n}", jan(4), lost("A", hundred_lines, day: 15)).status() == 201
    }

    expect cast.post("x", jan(4), lost("A", mugs(1), day: 15)).text_at("error") == "order_full"
    cast.tell(jan(3), packed("A", List.filled_by(99, n => ("{n}", "mug", 1))))
    cast.tell(jan(4), lost("A", [("99", "mug", 1)], day: 15))
    cast.tell(jan(6), delivered("A"))
    expect counts(cast.buyer) == [0, 0, 1_000, 0]
  })
}

test "a warehouse's packing of a found mug stands in for the delivery's, whichever is posted first" {
  at = each(jan(3) + 1s, jan(4), jan(5))
  is_posted_late = each(false, true)
  with_server(() => {
    cast = order_mugs(2)
    cast.tell_all(losing())
    if is_posted_late { cast.tell(jan(5), delivered("A")) }
    cast.tell(at, packed("A", mugs(1), day: 9))
    if not is_posted_late { cast.tell(jan(5), delivered("A")) }
    expect cast.traced() == ["1 delivered in A", "1 waiting in no parcel"]

    kill()
    start([])
    cast.tell(jan(6), delivered("A"))
    expect story(cast.buyer).filter(it => it.contains("delivered")) == ["Mug (1 of 2): delivered."]
    expect days(cast.buyer) == [(15, 1)]
    expect cast.traced() == ["1 delivered in A", "1 waiting in no parcel"]
  })
}

test "a packing that's dated with the loss or after the delivery is of another mug" {
  at = each(jan(3), jan(5) + 1s)
  with_server(() => {
    cast = order_mugs(2)
    cast.tell_all(losing())
    cast.tell(at, packed("A", mugs(1), day: 9))
    cast.tell(jan(5), delivered("A"))
    expect counts(cast.buyer) == [0, 0, 2, 0]
  })
}

test "the delivery packs the lost mugs that the warehouse didn't" {
  is_posted_late = each(false, true)
  with_server(() => {
    cast = order_mugs(5)
    cast.tell(jan(2), packed("A", mugs(3)))
    cast.tell(jan(4), lost("A", mugs(1) + mugs(2), day: 15))
    if is_posted_late { cast.tell(jan(6), delivered("A")) }
    cast.tell(jan(5), packed("A", mugs(2), day: 9))
    if not is_posted_late { cast.tell(jan(6), delivered("A")) }
    expect counts(cast.buyer) == [2, 0, 3, 0] and days(cast.buyer) == [(15, 2)]
    expect not cast.traced().any(it => it.contains("held") or it.contains("disputed"))
  })
}

test "a found mug's late packing doesn't give it to a replacement, whenever the order is placed" {
  is_placed_first = each(true, false)
  with_server(() => {
    if is_placed_first { _ = order_mugs(1) }
    world = partners()
    world.tell(jan(3, 1), packed("A", mugs(1), day: 15))
    world.tell(jan(3, 2), lost("A", mugs(1), day: 15))
    world.tell(jan(3, 4), delivered("A"))
    world.tell(jan(3, 5), packed("B", mugs(1), day: 15))
    world.tell(jan(3, 3), packed("A", mugs(1), day: 15))
    if not is_placed_first { _ = order_mugs(1) }

    item = worker("agent", "sam").get("/orders/1001")
    expect item.text_at("items.0.lots.0.parcel.tracking") == "A"
    expect item.int_at("items.0.units.delivered") == 1
    expect item.int_at("items.0.held.size") == 1
    expect item.text_at("items.0.held.0.to.tracking") == "B"
  })
}

test "a found mug is delivered, once, though its first packing is posted last" {
  with_server(() => {
    cast = order_mugs(2)
    cast.tell(jan(3), lost("A", mugs(1), day: 15))
    cast.tell(jan(4), packed("A", mugs(1), day: 9))
    cast.tell(jan(5), delivered("A"))
    expect cast.traced() == ["1 delivered in A", "1 waiting in no parcel"]
    cast.pack_one()
    expect cast.traced() == ["1 delivered in A", "1 waiting in no parcel"]
  })
}

test "an order that's placed late gives a packing from after the delivery no found mug's place" {
  with_server(() => {
    world = partners()
    world.tell(jan(3, 1), packed("A", mugs(1), day: 15))
    world.tell(jan(3, 2), lost("A", mugs(1), day: 15))
    world.tell(jan(3, 3), packed("A", mugs(1), day: 15))
    world.tell(jan(3, 4), delivered("A"))
    world.tell(jan(3, 5), packed("B", mugs(1), day: 15))
    world.tell(jan(3, 6), packed("A", mugs(1), day: 15))
    expect order_mugs(2).traced() == ["1 delivered in A", "1 waiting in B", "1 held for A"]
  })
}

test "a lost parcel's delivery leaves the mug to a later replacement that was posted first" {
  with_server(() => {
    cast = order_mugs(1)
    cast.tell_all(losing() + replacing(on: 4))
    (told, gift_news) = (story(cast.buyer), story(cast.recipient, "/gift/updates"))
    cast.tell(jan(4), delivered("A"))
    expect story(cast.buyer) == told and story(cast.recipient, "/gift/updates") == gift_news
    expect cast.traced() == ["1 shipped in C", "1 held for A"]
  })
}

test "a lost parcel's delivery keeps the mug if it's posted before the replacement" {
  with_server(() => {
    cast = order_mugs(1)
    cast.tell_all(losing() + [(jan(4), delivered("A"))] + replacing(on: 4))
    expect cast.traced() == ["1 delivered in A", "1 held for C"]
  })
}

test "a replacement is held until the loss is posted, and then only its delivery is told" {
  with_server(() => {
    cast = order_mugs(1)
    cast.ship_one()
    cast.tell(jan(4), packed("B", mugs(1), day: 9))
    cast.tell(jan(5), scanned("B"))
    cast.tell(jan(6), delivered("B"))
    expect cast.traced() == ["1 shipped in A", "1 held for B"]
    cast.tell(jan(3), lost("A", mugs(1), day: 15))
    expect story(cast.buyer) == ["Mug: shipped.", "Mug: delivered."]
    expect cast.traced() == ["1 delivered in B"]
  })
}

test "a loss is only of what it lists, and the rest goes on with the parcel" {
  with_server(() => {
    cast = order_for_buyer(["Mug", "Lamp"])
    cast.tell(jan(1), packed("A", mugs(1) + [("1001", "lamp", 1)]))
    cast.tell_all(losing()[1..])
    cast.tell(jan(4), scanned("A", day: 9))
    expect cast.traced() == ["1 waiting in no parcel"] and days(cast.buyer) == [(15, 1)]
    expect cast.traced(item: 1) == ["1 shipped in A"] and days(cast.buyer, item: 1) == [(9, 1)]
  })
}

test "a delivery from before the loss is made up for by the next, of which nobody is told" {
  with_server(() => {
    cast = order_mugs(2)
    cast.ship_one()
    cast.tell(jan(4), lost("A", mugs(1), day: 15))
    cast.tell(jan(3), delivered("A"))
    (told, gift_news) = (story(cast.buyer), story(cast.recipient, "/gift/updates"))
    expect told.last() == "Mug (1 of 2): delivered."

    cast.tell(jan(5), packed("B", mugs(1), day: 15))
    cast.tell(jan(5, 1), scanned("B"))
    cast.tell(jan(6), delayed("B", 20))
    cast.tell(jan(7), delivered("B"))
    expect story(cast.buyer) == told and story(cast.recipient, "/gift/updates") == gift_news
    expect cast.traced() == ["1 delivered in B", "1 waiting in no parcel"]
    expect days(cast.buyer) == [(15, 1)]
  })
}

test "a lost parcel that turns up delivers what's still unpacked, and the buyer is told once" (
  lost: Few,
  meanwhile: List<Step>,
  deliveries: Few,
) {
  // Parcel c is lost, and the steps that follow don't touch it.
  var world = World {}, state = State {}
  world.act(:move([:anns_mugs], 1, :c, lost, 5))
  world.act(:lose(:c, 6))
  for step in meanwhile {
    if step is not :move(_, _, :c, _, _) | :deliver(:c) | :rebox(_, _, _, _) { world.act(step) }
  }

  before = world.units_of(:anns_mugs)
  found = min(lost, before.count(unit => unit.place is :shelf and unit.stage is :waiting))
  for order in ["1", "2"] { place(edit state, order) }
  for message in world.messages { expect post(edit state, message) }
  told = state.buyer_updates.size()
  for _ in 0..deliveries {
    world.report(:delivered(Delivery { parcel: box("c") }))
    expect post(edit state, world.messages[world.messages.size - 1])
  }

  after = units_of(state, :anns_mugs)
  expect count(after, :delivered) == count(before, :delivered) + found
  expect state.buyer_updates.size() == told + min(found, 1)
  expect after.count(unit => unit.place is :c)
      + item_of(state, :anns_mugs).held.sum(it => it.quantity)
    == lost
  expect after.all(unit => unit.place is not :c or unit.stage is :delivered)
  for place in [Place.a, Place.b] {
    expect stages(after.filter(it => it.place == place))
      == stages(before.filter(it => it.place == place))
  }

  expect_whole_story(state, :anns_mugs)
}

test "an order that's placed after its messages is delivered what it would have been before" (
  lost: Few,
  steps: List<MugStep>,
  extra_packings: List<(Place, Few)>,
) {
  var world = World {}, state = State {}, placed_last = State {}
  for step in [MugStep.move(1, :c, lost), :lose(:c)] + steps { world.act_on_mugs(step) }
  for (to, count) in extra_packings { world.allege(:anns_mugs, :shelf, to, count) }

  place(edit state, "1")
  for message in world.messages {
    expect post(edit state, message) and post(edit placed_last, message)
  }

  place(edit placed_last, "1")
  expect stages_by_place(all_units(placed_last)) == stages_by_place(all_units(state))
  expect balances_in(placed_last) == balances_in(state)
}
