import json
import random
import ./direct { offer, place, post, reason_in }
import ./mailing
import ./message { Backorder, Delay }
import ./moves { Move }
import ./news { Shift }
import ./samples { Place, box, expected, march }
import ./state { ItemUpdate }
import ./world { Day, Step, Thing, World, lines_of }

// One mug is in parcel A, and the others are on the shelf.
fn mugs(in_parcel: Int, on_shelf: Int) -> Item {
  var item = Item(lines_of("1")[0])
  item.move(none, [Move { entry: 1, from: none, to: box("A"), quantity: 1 }], :by_route)
  item.units.follow(place => expected(if place is none { on_shelf } else { in_parcel }, at: 0))
  item
}

fn unshared(event: Event) -> Cause { Cause { event, is_shared: false } }

test "a note isn't the reason for a delay that only happens to come with its message" {
  change = Change.delayed(Shift { quantity: 1, was: march(5), now: march(9) })
  snow = Delay { parcel: box("A"), expected: march(9), note: "Snow" }
  expect for_update(change, unshared(:delayed(snow)), mugs(5, 5), mugs(9, 5)) == "Snow"
  expect for_update(change, unshared(:delayed(snow)), mugs(5, 5), mugs(5, 9)) is none
  expect for_update(change, unshared(:delayed(snow)), mugs(9, 5), mugs(9, 9)) is none

  sold_out = Backorder { order: "1", item: "mug", expected: march(9), note: "Sold out" }
  expect for_update(change, unshared(:backordered(sold_out)), mugs(5, 5), mugs(5, 9)) == "Sold out"
  expect for_update(change, unshared(:backordered(sold_out)), mugs(5, 5), mugs(9, 5)) is none

  other = each(
    Event.delayed(Delay { ..snow, expected: march(8) }),
    Event.backordered(Backorder { ..sold_out, expected: march(8) }),
    Event.backordered(Backorder { ..sold_out, item: "hat" }),
  )
  expect for_update(change, unshared(other), mugs(5, 5), mugs(9, 9)) is none
}

test "an update has a reason just if a backorder or an unshared parcel's delay caused it at once" (
  steps: List<Step>,
  seed: u64,
  is_shuffled: Bool,
) {
  var world = World {}, state = State {}, rng = random.new(seed)
  for step in steps.first_items(40) { world.act(step) }
  world.add_notes(edit rng)
  if is_shuffled { rng.shuffle(edit world.messages) }

  place(edit state, "1")
  for at, message in world.messages {
    if at == world.messages.size / 2 { place(edit state, "2") }
    offer(edit state, message)
  }

  for update in state.buyer_updates.all().values() {
    expect update.reason
      == if update.change is :delayed(_) { reason_in(state, update.told.entry) } else { none }
  }
}

// Moves are made up freely here, so many are held. Every note names the orders that any message has
// named together with its parcel.
test "no buyer reads a note about another order, in their own updates or in a notice" (
  moves: List<(Thing, Place, Place, Day)>,
  is_other_placed: Bool,
) {
  var world = World {}, state = State {}, named = Set<(Place, Text)>()
  place(edit state, "1")
  if is_other_placed { place(edit state, "2") }
  for (thing, from, to, day) in moves.first_items(20) {
    if from == to { continue }
    posted = world.messages.size
    world.allege(thing, from, to, 1)
    named.extend([(from, copy thing.order), (to, copy thing.order)])
    for place in [Place.a, Place.b, Place.c] {
      orders = named.filter(it => it.0 == place).map(it => "order {it.1}")
      note = "About {orders.join(" and ")}"
      world.report(:delayed(Delay { parcel: box(place.name), expected: march(day), note }))
    }

    for message in world.messages[posted..] { expect post(edit state, message) }
    for (own, other) in [("1", "2"), ("2", "1")] {
      reasons = state.buyer_updates.all().under(own).values().filter_map(it => copy it.reason)
      mail = mailing.notices(state, "", 200).filter(notice => notice.reader == "buyer:{own}")
      expect not (json.encode(reasons) + json.encode(mail)).contains("order {other}")
    }
  }
}

test "a history makes the same updates, versions and notices without its notes" (
  steps: List<Step>,
  seed: u64,
) {
  var world = World {}, bare = State {}, noted = State {}, rng = random.new(seed)
  for step in steps.first_items(40) { world.act(step) }
  rng.shuffle(edit world.messages)
  without_notes = copy world.messages
  world.add_notes(edit rng)

  place(edit bare, "1")
  place(edit noted, "1")
  for at, message in world.messages {
    expect post(edit noted, message) == post(edit bare, without_notes[at])
    expect noted.mailboxes.all().values() == bare.mailboxes.all().values()
  }

  expect noted.gift_updates.all().values() == bare.gift_updates.all().values()
  expect noted.buyer_updates.all().values().map(update => ItemUpdate { ..update, reason: none })
    == bare.buyer_updates.all().values()
}

test "a notice repeats a stored reason only if the parcel wasn't known to be shared by then" {
  was_known = each(true, false)
  var world = World {}, state = State {}
  world.act(:move([:anns_lamp], 1, :a, 1, 6))
  world.act(:move([:bos_mugs], 1, :a, 1, 6))
  world.act(:delay(:a, 7))
  if not was_known { world.messages.swap(1, 2) }
  place(edit state, "1")
  for message in world.messages { expect post(edit state, message) }

  // An older build gave the reason either way.
  expect state.buyer_updates.update(("1", 1), update => update.reason = "Bo's mug leaks")
  expect json.encode(mailing.notices(state, "", 1)).contains("mug leaks") == not was_known
}
