// Tests of lost parcels that a warehouse finds and repacks, after which moves go by date.
import random
import server/scenarios
import ./cast { Posts, losing, mugs, order_mugs, replacing, story_of_loss }
import ./direct { expect_whole_story, item_of, place, post, units_of }
import ./drafts { canceled, delivered, jan, lost, packed, repacked, scanned }
import ./message { Delivery, Message }
import ./samples { Few, Place, box }
import ./scenes { days, story, with_server }
import ./state { State }
import ./world { MugStep, World, places, stages_by_place }

with scenarios

fn reboxing() -> Posts {
  [(jan(4), repacked("A", "B", mugs(1), day: 9)), (jan(5), scanned("B")), (jan(6), delivered("B"))]
}

test "a lost mug that's found and reboxed arrives, and can't be canceled" {
  with_server(() => {
    cast = order_mugs(1)
    cast.tell_all(losing() + reboxing())
    expect story(cast.buyer)
      == story_of_loss
        + ["Mug: brought forward from Fri 15 Jan to Sat 9 Jan.", "Mug: shipped.", "Mug: delivered."]
    expect story(cast.recipient, "/gift/updates").last()
      == "Your gift has arrived, and there's no more to wait for."
    expect cast.traced() == ["1 delivered in B"]
    expect cast.post("x", jan(7), canceled("1001", "mug", 1)).status() == 409
  })
}

test "a reboxed mug isn't found again by its old parcel's delivery, or by a packing" {
  packing: Posts = [(jan(3, 12), packed("A", mugs(1), day: 9))]
  posts = each(reboxing(), packing + reboxing(), reboxing()[..1] + packing + reboxing()[1..])
  with_server(() => {
    cast = order_mugs(2)
    cast.tell_all(losing() + posts + [(jan(7), delivered("A"))])
    expect story(cast.buyer).filter(it => it.contains("delivered")) == ["Mug (1 of 2): delivered."]
    expect cast.traced() == ["1 delivered in B", "1 waiting in no parcel"]
    expect days(cast.buyer) == [(15, 1)]
  })
}

test "a replacement goes on with its own parcel when the lost one is reboxed" {
  with_server(() => {
    cast = order_mugs(1)
    cast.tell_all(losing() + replacing())
    (told, gift_news) = (story(cast.buyer), story(cast.recipient, "/gift/updates"))
    cast.tell_all(reboxing())
    expect story(cast.buyer) == told and story(cast.recipient, "/gift/updates") == gift_news
    expect cast.traced() == ["1 shipped in C", "1 held for B"]
    cast.tell(jan(7), delivered("C"))
    expect story(cast.buyer) == told + ["Mug: delivered."]
  })
}

test "a reboxed mug is a waiting one if there is one, and else takes a disputed one's place" {
  is_canceled = each(false, true)
  with_server(() => {
    cast = order_mugs(2)
    cast.tell(jan(1, 2), packed("C", mugs(1)))
    cast.tell(jan(2), delivered("C"))
    cast.tell_all(losing() + [(jan(3, 1), lost("C", mugs(1), day: 15))])
    if is_canceled { cast.tell(jan(3, 2), canceled("1001", "mug", 1)) }
    cast.tell_all(reboxing())
    other = if is_canceled { "1 canceled in no parcel" } else { "1 disputed in no parcel" }
    expect cast.traced().size == 2 and cast.traced().has(other)
    expect cast.traced().has("1 delivered in B")
    expect cast.post("x", jan(3, 3), canceled("1001", "mug", 1)).status() == 409
  })
}

test "a repacking finds a mug if it's dated after the loss, and no later than the delivery" {
  (at, at_first, at_last) = each<(Moment, List<Text>, Str)>(
    (jan(3), ["1 waiting in no parcel", "1 held for B"], "1 shipped in B"),
    (jan(3) + 1s, ["1 waiting in B"], "1 waiting in B"),
    (jan(7), ["1 waiting in B"], "1 waiting in B"),
    (jan(7) + 1s, ["1 waiting in B"], "1 disputed in B"),
  )

  with_server(() => {
    cast = order_mugs(1)
    cast.tell_all(losing())
    expect cast.post("r", at, repacked("A", "B", mugs(1), day: 9)).status() == 201
    expect cast.traced() == at_first
    cast.tell(jan(7), delivered("A"))
    expect cast.traced() == [at_last]
  })
}

test "a replacement that's posted after the reboxing still goes on with its own parcel" {
  is_announced = each(false, true)
  with_server(() => {
    cast = order_mugs(1)
    posted = if is_announced { 3 } else { 2 }
    cast.tell_all(losing() + reboxing()[..posted] + replacing() + reboxing()[posted..])
    expect cast.traced()
      == [if is_announced { "1 disputed in C" } else { "1 shipped in C" }, "1 held for B"]
    cast.tell(jan(7), delivered("C"))
    expect story(cast.buyer).count(it => it == "Mug: delivered.") == 1
    expect cast.traced() == ["1 delivered in C", "1 held for B"]
  })
}

test "a reboxing takes the mug from a replacement that's dated later, whichever is posted first" {
  posted = each(0, 1)
  with_server(() => {
    cast = order_mugs(1)
    cast.tell_all(losing() + reboxing()[..posted] + replacing(on: 4) + reboxing()[posted..])
    cast.tell(jan(7), delivered("C"))
    expect story(cast.buyer).count(it => it == "Mug: delivered.") == 1
    expect cast.traced() == ["1 delivered in B", "1 held for C"]
  })
}

test "a lost parcel that's reboxed delivers what's still unpacked, and the buyer is told once" (
  lost: Few,
  replaced: List<Bool>,
  seed: u64,
) {
  // Some of the three mugs are packed in a or canceled, and then all that c lost is reboxed.
  var world = World {}, state = State {}, rng = random.new(seed)
  world.act(:move([:anns_mugs], 1, :c, lost, 5))
  world.act(:lose(:c, 6))
  var unpacked = 3, cancels = List<Message>()
  for is_packed in replaced.first_items(3) {
    if is_packed { world.allege(:anns_mugs, :shelf, :a, 1) } else { world.act(:cancel(:anns_mugs)) }
    if not is_packed { cancels.push(world.messages.remove(world.messages.size - 1)) }
    unpacked -= 1
  }

  world.allege(:anns_mugs, :c, :b, lost)
  rng.shuffle(edit world.messages)
  for place in ["b", "c"] { world.report(:delivered(Delivery { parcel: box(place) })) }

  place(edit state, "1")
  for n, message in cancels { expect post(edit state, Message { ..message, id: "c{n}" }) }
  for message in world.messages { expect post(edit state, message) }
  found = min(lost, unpacked)
  arrived = units_of(state, :anns_mugs).filter(unit => unit.stage is :delivered)
  expect places(arrived) == List.filled(found, Int(Place.b))
  expect state.buyer_updates.all().values().count(it => it.change is :delivered(_)) == min(found, 1)
  expect item_of(state, :anns_mugs).held.all(it => it.from is none and it.to == box("b"))
  expect item_of(state, :anns_mugs).held.sum(it => it.quantity) == lost - found
}

test "a reboxed mug ends up delivered in its new parcel, in every order of posting" {
  var world = World {}, state = State {}
  for step in [
    MugStep.move(1, :a, 1),
    :scan(:a),
    :lose(:a),
    :rebox(1, :b, 1),
    :scan(:b),
    :deliver(:b),
  ] {
    world.act_on_mugs(step)
  }

  place(edit state, "1")
  for left in reverse 1..=6 {
    expect post(edit state, world.messages.remove(each(0..left)))
  }

  expect stages_by_place(units_of(state, :anns_mugs)) == stages_by_place(world.units_of(:anns_mugs))
  expect item_of(state, :anns_mugs).held.is_empty()
  expect_whole_story(state, :anns_mugs)
}

test "an item keeps no record of its recoveries once it goes by date" {
  var world = World {}, state = State {}
  for step in [MugStep.move(1, :a, 2), :lose(:a), :move(1, :a, 1), :deliver(:a)] {
    world.act_on_mugs(step)
  }

  place(edit state, "1")
  for message in world.messages { expect post(edit state, message) }
  by_posting = item_of(state, :anns_mugs)
  expect by_posting.recovered.size == 1 and by_posting.found_by_warehouse.size == 1

  world.allege(:anns_mugs, :a, :b, 1)
  expect post(edit state, world.messages[world.messages.size - 1])
  by_date = item_of(state, :anns_mugs)
  expect by_date.recovered.is_empty() and by_date.found_by_warehouse.is_empty()
}
