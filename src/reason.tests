import json
import random
import server/scenarios { kill, start }
import ./cast { Cast, mugs, order_for_buyer, order_mugs }
import ./direct { offer, place, post, reason_in }
import ./drafts {
  Draft, Shares, backordered, delayed, delivered, jan, lost, noted, packed, repacked, scanned,
}
import ./mail { buyer, confirm_all, fetch, own_updates, says }
import ./mailing
import ./message { Backorder, Delay }
import ./moves { Move }
import ./news { Shift }
import ./samples { Place, box, expected, march }
import ./scenes { OrderLine, buyer_of, post_order, shop, story, with_server }
import ./state { ItemUpdate }
import ./world { Day, Step, Thing, World, lines_of }

// One mug is in parcel A, and the others are on the shelf.
fn mugs_due(in_parcel: Int, on_shelf: Int) -> Item {
  var item = Item(lines_of("1")[0])
  item.move(none, [Move { entry: 1, from: none, to: box("A"), quantity: 1 }], :by_route)
  item.units.follow(place => expected(if place is none { on_shelf } else { in_parcel }, at: 0))
  item
}

fn unshared(event: Event) -> Cause { Cause { event, is_shared: false } }

test "a note isn't the reason for a delay that only happens to come with its message" {
  change = Change.delayed(Shift { quantity: 1, was: march(5), now: march(9) })
  snow = Delay { parcel: box("A"), expected: march(9), note: "Snow" }
  expect for_update(change, unshared(:delayed(snow)), mugs_due(5, 5), mugs_due(9, 5)) == "Snow"
  expect for_update(change, unshared(:delayed(snow)), mugs_due(5, 5), mugs_due(5, 9)) is none
  expect for_update(change, unshared(:delayed(snow)), mugs_due(9, 5), mugs_due(9, 9)) is none

  sold_out = Backorder { order: "1", item: "mug", expected: march(9), note: "Sold out" }
  expect for_update(change, unshared(:backordered(sold_out)), mugs_due(5, 5), mugs_due(5, 9))
    == "Sold out"
  expect for_update(change, unshared(:backordered(sold_out)), mugs_due(5, 5), mugs_due(9, 5))
    is none

  other = each(
    Event.delayed(Delay { ..snow, expected: march(8) }),
    Event.backordered(Backorder { ..sold_out, expected: march(8) }),
    Event.backordered(Backorder { ..sold_out, item: "hat" }),
  )
  expect for_update(change, unshared(other), mugs_due(5, 5), mugs_due(9, 9)) is none
}

test "an update has a reason just if a backorder or an unshared parcel's delay caused it at once" (
  steps: List<Step>,
  seed: u64,
  is_shuffled: Bool,
) {
  var world = World {}, state = State {}, rng = random.new(seed)
  for step in steps.first_items(40) { world.act(step) }
  world.add_notes(edit rng)
  if is_shuffled { rng.shuffle(edit world.messages) }

  place(edit state, "1")
  for at, message in world.messages {
    if at == world.messages.size / 2 { place(edit state, "2") }
    offer(edit state, message)
  }

  for update in state.buyer_updates.all().values() {
    expect update.reason
      == if update.change is :delayed(_) { reason_in(state, update.told.entry) } else { none }
  }
}

// Moves are made up freely here, so many are held. Every note names the orders that any message has
// named together with its parcel.
test "no buyer reads a note about another order, in their own updates or in a notice" (
  moves: List<(Thing, Place, Place, Day)>,
  is_other_placed: Bool,
) {
  var world = World {}, state = State {}, named = Set<(Place, Text)>()
  place(edit state, "1")
  if is_other_placed { place(edit state, "2") }
  for (thing, from, to, day) in moves.first_items(20) {
    if from == to { continue }
    posted = world.messages.size
    world.allege(thing, from, to, 1)
    named.extend([(from, copy thing.order), (to, copy thing.order)])
    for place in [Place.a, Place.b, Place.c] {
      orders = named.filter(it => it.0 == place).map(it => "order {it.1}")
      note = "About {orders.join(" and ")}"
      world.report(:delayed(Delay { parcel: box(place.name), expected: march(day), note }))
    }

    for message in world.messages[posted..] { expect post(edit state, message) }
    for (own, other) in [("1", "2"), ("2", "1")] {
      reasons = state.buyer_updates.all().under(own).values().filter_map(it => copy it.reason)
      mail = mailing.notices(state, "", 200).filter(notice => notice.reader == "buyer:{own}")
      expect not (json.encode(reasons) + json.encode(mail)).contains("order {other}")
    }
  }
}

test "a history makes the same updates, versions and notices without its notes" (
  steps: List<Step>,
  seed: u64,
) {
  var world = World {}, bare = State {}, noted = State {}, rng = random.new(seed)
  for step in steps.first_items(40) { world.act(step) }
  rng.shuffle(edit world.messages)
  without_notes = copy world.messages
  world.add_notes(edit rng)

  place(edit bare, "1")
  place(edit noted, "1")
  for at, message in world.messages {
    expect post(edit noted, message) == post(edit bare, without_notes[at])
    expect noted.mailboxes.all().values() == bare.mailboxes.all().values()
  }

  expect noted.gift_updates.all().values() == bare.gift_updates.all().values()
  expect noted.buyer_updates.all().values().map(update => ItemUpdate { ..update, reason: none })
    == bare.buyer_updates.all().values()
}

test "a delay has its reason in the buyer's updates and notice, even after a restart"
    with scenarios {
  with_server(() => {
    cast = order_for_buyer(["Mug"])
    cast.ship_one()
    cast.tell(jan(3), noted(delayed("A", 12), "Snow on the pass"))
    for _ in 0..2 {
      expect says(buyer)
        == ["Mug: shipped.", "Mug: delayed from Fri 8 Jan to Tue 12 Jan. [Snow on the pass]"]
      expect own_updates(cast) == says(buyer)
      for reply in [shop().get("/outbox"), cast.buyer.get("/order/updates")] {
        expect reply.body.count("reason") == 1
      }

      kill()
      start([])
    }
  })
}

test "a backorder with no note doesn't inherit the reason for an earlier one" with scenarios {
  with_server(() => {
    cast = order_for_buyer(["Mug"])
    cast.tell(jan(2), noted(backordered("1001", "mug", 15), "Out of stock"))
    cast.tell(jan(3), backordered("1001", "mug", 20))
    expect own_updates(cast) == [
      "Mug: delayed from Fri 8 Jan to Fri 15 Jan. [Out of stock]",
      "Mug: delayed from Fri 15 Jan to Wed 20 Jan.",
    ]
    expect says(buyer) == ["Mug: delayed from Fri 8 Jan to Wed 20 Jan."]
  })
}

test "a notice has the reason for its new day, and another note on that day changes nothing"
    with scenarios {
  with_server(() => {
    cast = order_for_buyer(["Mug"])
    cast.ship_one()
    confirm_all()
    cast.tell(jan(3), noted(delayed("A", 12), "Snow"))
    cast.tell(jan(4), noted(delayed("A", 15), "Road closed"))
    expect says(buyer) == ["Mug: delayed from Fri 8 Jan to Fri 15 Jan. [Road closed]"]
    before = (own_updates(cast), fetch())
    cast.tell(jan(5), noted(delayed("A", 15), "Still closed"))
    expect (own_updates(cast), fetch()) == before
  })
}

test "a notice has no reason for a day that the item was also brought forward to" with scenarios {
  with_server(() => {
    cast = order_for_buyer(["Mug"])
    cast.ship_one()
    confirm_all()
    cast.tell(jan(3), noted(delayed("A", 12), "Snow"))
    cast.tell(jan(4), noted(delayed("A", 15), "Road closed"))
    cast.tell(jan(5), noted(delayed("A", 12), "Road open"))
    expect own_updates(cast).last() == "Mug: brought forward from Fri 15 Jan to Tue 12 Jan."
    expect says(buyer) == ["Mug: delayed from Fri 8 Jan to Tue 12 Jan."]
  })
}

test "a notice has a reason for a day only if every delay to it had that reason" with scenarios {
  (note, reason) = each(("Box damaged", ""), ("Snow", " [Snow]"))
  with_server(() => {
    cast = order_mugs(2)
    for (at, tracking) in [(jan(1), "A"), (jan(1, 2), "B")] {
      cast.tell(at, packed(tracking, mugs(1)))
      cast.tell(at + 30m, scanned(tracking))
    }

    confirm_all()
    cast.tell(jan(2), noted(delayed("A", 12), "Snow"))
    cast.tell(jan(3), noted(delayed("B", 12), note))
    cast.tell(jan(4), delivered("B"))
    delay = "Mug (1 of 2): delayed from Fri 8 Jan to Tue 12 Jan."
    expect own_updates(cast)[2..4] == ["{delay} [Snow]", "{delay} [{note}]"]
    expect says(buyer) == ["Mug (1 of 2): delivered.", "{delay}{reason}"]
  })
}

test "two items that are delayed to one day each have their own reason" with scenarios {
  with_server(() => {
    cast = order_for_buyer(["Mug", "Lamp"])
    cast.ship_one()
    confirm_all()
    cast.tell(jan(3), noted(delayed("A", 12), "Snow"))
    cast.tell(jan(4), noted(backordered("1001", "lamp", 12), "Out of stock"))
    expect says(buyer) == [
      "Mug: delayed from Fri 8 Jan to Tue 12 Jan. [Snow]",
      "Lamp: delayed from Fri 8 Jan to Tue 12 Jan. [Out of stock]",
    ]
  })
}

test "a packing, a scan and a delay that takes effect later give no reason" with scenarios {
  with_server(() => {
    cast = order_for_buyer(["Mug"])
    cast.tell(jan(3), noted(delayed("A", 12), "Snow"))
    cast.tell(jan(2), noted(packed("A", mugs(1)), "Fragile"))
    cast.tell(jan(4), noted(scanned("A", day: 13), "Left the hub"))
    expect own_updates(cast) == [
      "Mug: delayed from Fri 8 Jan to Tue 12 Jan.",
      "Mug: shipped.",
      "Mug: delayed from Tue 12 Jan to Wed 13 Jan.",
    ]
    expect says(buyer) == ["Mug: shipped.", "Mug: delayed from Fri 8 Jan to Wed 13 Jan."]
  })
}

const ring: Shares = [("1002", "ring", 1)]

// Places order 1002, and returns the cast with its buyer.
fn Cast.order_ring(self) -> Cast {
  expect post_order("1002", [OrderLine { item: "ring", name: "Ring" }]).status() == 201
  Cast { ..self, buyer: buyer_of("1002") }
}

test "a shared parcel's delay is told to each buyer, and its note only to agents" with scenarios {
  with_server(() => {
    cast = order_mugs(1)
    other = cast.order_ring()
    cast.ship_one()
    cast.tell(jan(1), packed("A", ring))
    cast.tell(jan(3), noted(delayed("A", 12), "Ring in 1002 held at customs"))
    expect says(buyer) == ["Mug: shipped.", "Mug: delayed from Fri 8 Jan to Tue 12 Jan."]
    expect says("buyer:1002") == ["Ring: shipped.", "Ring: delayed from Fri 8 Jan to Tue 12 Jan."]
    expect own_updates(cast) == says(buyer) and own_updates(other) == says("buyer:1002")
    expect cast.trail().contains("Ring in 1002 held at customs")
  })
}

test "a parcel is shared though the other order has left it, is held or isn't placed"
    with scenarios {
  is_placed = each(true, false)
  moves = each<List<Draft>>(
    [packed("A", ring)],
    [packed("A", ring), repacked("A", "B", ring)],
    [repacked("A", "B", ring)],
    [lost("A", ring)],
  )

  with_server(() => {
    cast = order_mugs(1)
    if is_placed { _ = cast.order_ring() }
    cast.ship_one()
    for n, move in moves { cast.tell(jan(2, 10 + n), move) }
    cast.tell(jan(3), noted(delayed("A", 12), "Ring in 1002 held at customs"))
    expect says(buyer) == ["Mug: shipped.", "Mug: delayed from Fri 8 Jan to Tue 12 Jan."]
    expect own_updates(cast) == says(buyer)
  })
}

test "a reason that was given before the parcel was known to be shared stays" with scenarios {
  with_server(() => {
    cast = order_mugs(1)
    other = cast.order_ring()
    cast.ship_one()
    cast.tell(jan(2, 12), noted(delayed("A", 12), "Snow"))
    cast.tell(jan(1), packed("A", ring))
    cast.tell(jan(3), noted(delayed("A", 15), "Ring held"))
    expect own_updates(cast)[1..] == [
      "Mug: delayed from Fri 8 Jan to Tue 12 Jan. [Snow]",
      "Mug: delayed from Tue 12 Jan to Fri 15 Jan.",
    ]
    expect own_updates(other).last() == "Ring: delayed from Tue 12 Jan to Fri 15 Jan."
    for reply in [shop().get("/outbox"), other.buyer.get("/order/updates")] {
      expect not reply.contains("reason")
    }
  })
}

test "a backorder has its reason beside a shared parcel's delay, which has none" with scenarios {
  with_server(() => {
    cast = order_mugs(2)
    _ = cast.order_ring()
    cast.ship_one()
    cast.tell(jan(1), packed("A", ring))
    cast.tell(jan(2), noted(delayed("A", 12), "Snow"))
    cast.tell(jan(3), noted(backordered("1001", "mug", 15), "Out of stock"))
    expect says(buyer) == [
      "Mug (1 of 2): shipped.",
      "Mug (1 of 2): delayed from Fri 8 Jan to Tue 12 Jan.",
      "Mug (1 of 2): delayed from Fri 8 Jan to Fri 15 Jan. [Out of stock]",
    ]
    expect own_updates(cast) == says(buyer)
  })
}

test "a note of 200 bytes is a reason, and a blank or longer one gets its message refused"
    with scenarios {
  with_server(() => {
    cast = order_mugs(1)
    cast.ship_one()
    for note in ["", " ", "é".repeat(101)] {
      expect cast.post("x", jan(2), noted(delayed("A", 12), note)).status() == 400
    }

    expect story(cast.buyer) == ["Mug: shipped."]
    expect story(cast.recipient, "/gift/updates") == ["A gift is on its way to you."]
    cast.tell(jan(2), noted(delayed("A", 12), "é".repeat(100)))
    expect cast.buyer.get("/order/updates").text_at("updates.1.reason") == "é".repeat(100)
  })
}
