// Tests of data that an older build stored.
import format
import json
import server/rules
import server/saved_state
import server/scenarios { start }
import ./cast { order_mugs }
import ./direct { item_of, place, post, units_of }
import ./drafts { backordered, jan }
import ./intake
import ./mail { bo, confirm_all, fetch, listed, lose_a_day }
import ./mailing
import ./main
import ./message { Backorder, Event, Message, Share }
import ./samples { hour, march }
import ./scenes
import ./state { Entry, State, database }
import ./world { MugStep, Step, Unit, World, count, lines_of, stages_by_place }

// Posts the messages, but leaves order "1" as an older build did, which made or held the repacking
// and then saw nothing to do.
fn State.post_as_before(edit self, messages: [Message]) {
  repacking = messages.find_where(it => it.event.value is :repacked(_)) else panic("there's one")
  for message in messages[..repacking] { expect post(edit self, message) }
  var stored = @orders.get("1") else panic("it was placed")
  stored.apply(@trail.size() + 1, messages[repacking])
  for message in messages[repacking..] { expect post(edit self, message) }
  @orders.put("1", stored)
}

test "an order that was stored with a missed delivery is put right by its next message" {
  var world = World {}, state = State {}, arrived = List<Unit>()
  world.act_on_mugs(:move(1, :a, 1))
  if each(true, false) {
    for step in [MugStep.lose(:a), :rebox(1, :b, 1), :deliver(:b)] { world.act_on_mugs(step) }
  } else {
    world.act_on_mugs(:deliver(:a))
    arrived = world.reuse(:a)
    for step in [MugStep.move(1, :a, 1), :move(2, :b, 1), :deliver(:b)] { world.act_on_mugs(step) }
    world.messages.swap(1, 2)
  }

  place(edit state, "1")
  state.post_as_before(world.messages)
  expect count(units_of(state, :anns_mugs), :delivered) == arrived.size

  // The mug that has arrived can't be canceled, even by that message.
  too_many = Event.canceled(Share { order: "1", item: "mug", quantity: 3 - arrived.size })
  expect not post(edit state, Message { id: "x", at: hour(1), event: format.Flat(too_many) })

  world.act(each(Step.scan(:b, none), :backorder(:anns_hat, 7), :cancel(:anns_mugs)))
  expect post(edit state, world.messages[world.messages.size - 1])
  expect stages_by_place(units_of(state, :anns_mugs))
    == stages_by_place(world.units_of(:anns_mugs) + arrived)
  expect item_of(state, :anns_mugs).held.is_empty()
}

test "an impossible day that's already stored keeps its effect, and can be sent again" {
  event = Event.backordered(Backorder { order: "2", item: "mug", expected: march(1) })
  message = Message { id: "m", at: hour(24 * 9), event: format.Flat(event) }
  var state = State {}
  state.trail.insert(1, Entry { sender: "depot", received_at: message.at, deed: :posted(message) })

  tx = saved_state.fake_tx("depot", hour(24 * 20))
  expect intake.accept(edit state, tx, message) is :repeat
  expect intake.place(edit state, tx, "2", lines_of("2")) is :new  // Its promised day is past too.
  expect state.orders.get("2").map(order => order.items[0].units.lots[0].day) == march(1)
}

test "a notice repeats a stored reason only if the parcel wasn't known to be shared by then" {
  was_known = each(true, false)
  var world = World {}, state = State {}
  world.act(:move([:anns_lamp], 1, :a, 1, 6))
  world.act(:move([:bos_mugs], 1, :a, 1, 6))
  world.act(:delay(:a, 7))
  if not was_known { world.messages.swap(1, 2) }
  place(edit state, "1")
  for message in world.messages { expect post(edit state, message) }

  // An older build gave the reason either way.
  expect state.buyer_updates.update(("1", 1), update => update.reason = "Bo's mug leaks")
  expect json.encode(mailing.notices(state, "", 1)).contains("mug leaks") == not was_known
}

// Starts the server with no notice in bo's mailbox, as an older build would have left it.
fn main_after_upgrade() -> u8 {
  with saved_state.Store = database.open() {
    database.change(rules.no_caller(), (state, _) => {
      _ = state.mailboxes.update(bo, mailbox => mailbox.has_notice = false)
    })
  }

  main.main()
}

test "a day that was lost before the upgrade makes a notice, but not a first one by itself"
    with scenarios {
  has_shipped = each(true, false)
  scenarios.run(
    () => main_after_upgrade() catch e { panic("{e}") },
    settings: ["SHOP_KEY={scenes.shop_key}"],
    () => {
      cast = order_mugs(2)
      if has_shipped { lose_a_day(cast) } else { cast.tell(jan(3), backordered("1001", "mug", 15)) }

      due = fetch()
      start([])
      expect fetch() == due and listed().has(bo) == has_shipped
      confirm_all()
      start([])
      expect fetch().is_empty()
    },
  )
}
