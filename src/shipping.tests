import format
import random
import server/scenarios { kill, start }
import ./cast { Cast, mugs, order_mugs }
import ./direct { expect_whole_story, item_of, place, post, units_of }
import ./drafts { Draft, delayed, delivered, jan, lost, packed, repacked, scanned, unpacked }
import ./message { Delivery, Event, Message }
import ./samples { Few, box, hour }
import ./scenes {
  buyer_of, counts, days, gift_line, line, partners, post_order, recipient_of, story, with_server,
  worker,
}
import ./world { MugStep, Thing, World, coming_days, count, stages_by_place }

with scenarios

test "a mug that's repacked after its scan has shipped, in whichever order that's posted" {
  arrivals = each([1, 2, 3], [1, 3, 2], [2, 1, 3], [2, 3, 1], [3, 1, 2], [3, 2, 1])
  with_server(() => {
    _ = post_order("1001", [gift_line("mug", 1, "bo")])
    world = partners()
    for hour in arrivals {
      match hour {
        1 => world.tell(jan(3, 1), packed("A", [("1001", "mug", 1)]))
        2 => world.tell(jan(3, 2), scanned("A"))
        else => world.tell(jan(3, 3), repacked("A", "B", [("1001", "mug", 1)]))
      }

      kill()
      start([])
    }

    ann = buyer_of("1001")
    expect counts(ann) == [0, 1, 0, 0] and story(ann) == ["Blue mug: shipped."]
    expect story(recipient_of("1001", "bo"), "/gift/updates") == ["A gift is on its way to you."]
  })
}

test "a mug that had left before the scan waits again, until an earlier scan turns up" {
  with_server(() => {
    _ = post_order("1001", [line("mug", 1)])
    ann = buyer_of("1001")
    world = partners()
    world.tell(jan(3, 1), packed("A", [("1001", "mug", 1)]))
    world.tell(jan(3, 4), scanned("A"))
    world.tell(jan(3, 3), repacked("A", "B", [("1001", "mug", 1)]))
    expect counts(ann) == [1, 0, 0, 0]
    world.tell(jan(3, 2), scanned("A"))
    expect story(ann)
      == ["Blue mug: shipped.", "Blue mug: waiting to be sent again.", "Blue mug: shipped."]
  })
}

test "a disputed mug doesn't make the waiting one beside it look shipped" {
  with_server(() => {
    _ = post_order("1001", [line("mug", 2)])
    world = partners()
    world.tell(jan(3, 1), packed("A", [("1001", "mug", 1)]))
    world.tell(jan(3, 1), packed("B", [("1001", "mug", 1)]))
    world.tell(jan(3, 2), scanned("A"))
    world.tell(jan(3, 4), delivered("A"))
    world.tell(jan(3, 3), repacked("A", "B", [("1001", "mug", 1)]))
    expect counts(buyer_of("1001")) == [1, 0, 1, 0]
  })
}

test "a packing of mugs that aren't there leaves no shipped mug waiting again" {
  with_server(() => {
    _ = post_order("1001", [line("mug", 3)])
    world = partners()
    world.tell(jan(3, 1), packed("A", [("1001", "mug", 4)]))
    world.tell(jan(3, 2), scanned("A"))
    world.tell(jan(3, 3), repacked("A", "B", [("1001", "mug", 3)]))
    world.tell(jan(3, 4), packed("B", [("1001", "mug", 1)]))
    ann = buyer_of("1001")
    expect story(ann) == ["Blue mug (3 of 3): shipped."] and counts(ann) == [0, 3, 0, 0]
  })
}

test "a real delivery makes up for a disputed one, though it's in another parcel" {
  with_server(() => {
    _ = post_order("1001", [gift_line("mug", 2, "bo")])
    (ann, bo) = (buyer_of("1001"), recipient_of("1001", "bo"))
    world = partners()
    world.tell(jan(3, 1), packed("A", [("1001", "mug", 1)]))
    world.tell(jan(3, 1), packed("B", [("1001", "mug", 1)]))
    world.tell(jan(3, 5), delivered("A"))
    world.tell(jan(3, 2), repacked("A", "C", [("1001", "mug", 1)]))
    world.tell(jan(3, 6), delivered("B"))
    expect counts(ann) == [1, 0, 1, 0] and days(ann) == [(8, 1)]

    world.tell(jan(3, 7), delayed("C", 12))
    world.tell(jan(3, 8), delivered("C"))
    expect story(bo, "/gift/updates") == [
      "Part of your gift has arrived.",
      "Part of your gift is delayed from Fri 8 Jan to Tue 12 Jan.",
      "Your gift has arrived, and there's no more to wait for.",
    ]
  })
}

test "a mug that's written off after its delivery has arrived, in whichever order that's posted" {
  arrivals = each([1, 2, 3], [1, 3, 2], [2, 1, 3], [2, 3, 1], [3, 1, 2], [3, 2, 1])
  with_server(() => {
    _ = post_order("1001", [gift_line("mug", 1, "bo")])
    world = partners()
    for hour in arrivals {
      match hour {
        1 => world.tell(jan(3, 1), packed("A", [("1001", "mug", 1)]))
        2 => world.tell(jan(3, 2), delivered("A"))
        else => world.tell(jan(3, 3), unpacked("A", [("1001", "mug", 1)]))
      }
    }

    ann = buyer_of("1001")
    expect counts(ann) == [0, 0, 1, 0] and story(ann) == ["Blue mug: delivered."]
    expect recipient_of("1001", "bo").get("/gift").text_at("status") == "arrived"
    expect worker("agent", "sam").get("/orders/1001").json_at("items.0.lots.0.is_disputed")
      == "true"
  })
}

test "a round trip that's posted late counts, though another move is held" {
  with_server(() => {
    _ = post_order("1001", [line("mug", 1)])
    world = partners()
    world.tell(jan(3, 1), packed("A", [("1001", "mug", 2)]))
    world.tell(jan(3, 5), repacked("A", "C", [("1001", "mug", 1)]))
    world.tell(jan(3, 3), scanned("B"))
    world.tell(jan(3, 2), repacked("A", "B", [("1001", "mug", 1)]))
    world.tell(jan(3, 4), repacked("B", "A", [("1001", "mug", 1)]))
    expect worker("agent", "sam").get("/orders/1001").int_at("items.0.held.size") == 1
    expect counts(buyer_of("1001")) == [0, 1, 0, 0]
  })
}

// The first mug was delivered on the 2nd, but that isn't posted yet.
fn Cast.use_number_twice(self) {
  @ship_one()
  @tell(jan(4), packed("A", mugs(1)))
}

test "a mug that's moved out of a reused tracking number goes on with its new parcel" {
  is_posted_last = each(false, true)
  moves =
    each<List<Draft>>([repacked("A", "B", mugs(1))], [unpacked("A", mugs(1)), packed("B", mugs(1))])

  with_server(() => {
    cast = order_mugs(2)
    cast.use_number_twice()
    if not is_posted_last { cast.tell(jan(2), delivered("A")) }
    for n, move in moves { cast.tell(jan(5) + 1m * n, move) }
    cast.tell(jan(5, 1), scanned("B"))
    cast.tell(jan(6), delayed("B", 12))
    expect story(cast.buyer).last() == "Mug (1 of 2): delayed from Fri 8 Jan to Tue 12 Jan."
    cast.tell(jan(7), delivered("B"))
    if is_posted_last { cast.tell(jan(2), delivered("A")) }
    expect story(cast.buyer).count(it => it == "Mug (1 of 2): delivered.") == 2
    expect story(cast.recipient, "/gift/updates").last()
      == "Your gift has arrived, and there's no more to wait for."
    expect cast.traced() == ["1 delivered in A", "1 delivered in B"]
  })
}

test "a mug that's lost from a reused tracking number waits, and turns up with its next delivery" {
  with_server(() => {
    cast = order_mugs(2)
    cast.use_number_twice()
    cast.tell(jan(2), delivered("A"))
    cast.tell(jan(5), lost("A", mugs(1), day: 15))
    expect cast.traced() == ["1 delivered in A", "1 waiting in no parcel"]
    cast.tell(jan(7), delivered("A"))
    expect cast.traced() == ["1 delivered in A", "1 delivered in A"]
  })
}

type HalfDaysAgo = Int where 0 <= it <= 5

test "a packing arrives with just those deliveries that aren't over a day older, in any order" (
  packings: [HalfDaysAgo; 3],
  deliveries: List<HalfDaysAgo>,
  seed: u64,
) {
  things: List<Thing> = [:anns_mugs, :anns_lamp, :bos_mugs]
  var world = World {}, state = State {}, rng = random.new(seed)
  for at, thing in things {
    world.allege(thing, :shelf, :a, 1)
    world.messages[at].at = hour(-12 * packings[at])
  }

  var posts = copy world.messages
  for ago in deliveries {
    event = format.Flat(Event.delivered(Delivery { parcel: box("a") }))
    posts.push(Message { id: "d{ago}", at: hour(-12 * ago), event })
  }

  rng.shuffle(edit posts)
  place(edit state, "1")
  accepted = posts.filter(message => post(edit state, message))
  place(edit state, "2")

  for at, thing in things {
    has_arrived =
      accepted.has(world.messages[at]) and deliveries.any(ago => ago <= packings[at] + 2)
    expect count(units_of(state, thing), :delivered) == if has_arrived { 1 } else { 0 }
    expect accepted.has(world.messages[at]) or deliveries.any(ago => ago > packings[at] + 2)
  }
}

test "whatever happens to a reused tracking number, what it delivered before stays out of it" (
  had_one: Bool,
  second_use: Few,
  steps: List<MugStep>,
  seed: u64,
) {
  var world = World {}, state = State {}, rng = random.new(seed)
  world.act_on_mugs(:move(1, :a, if had_one { 1 } else { 2 }))
  world.act_on_mugs(:deliver(:a))
  arrived = world.reuse(:a)
  for step in [MugStep.move(1, :a, second_use)] + steps.first_items(12) { world.act_on_mugs(step) }

  // The first delivery is posted after every move into the parcel, or they'd be refused.
  var posts = copy world.messages
  delivery = posts.remove(1)
  last = posts.find_last_where(it => it.event.value.move() is some((_, to, _)) and to == box("a"))
    else panic("it was packed")
  posts.insert(last + 1 + rng.below(posts.size - last), delivery)

  place(edit state, "1")
  for message in posts { expect post(edit state, message) }
  (real, traced) = (world.units_of(:anns_mugs) + arrived, units_of(state, :anns_mugs))
  expect stages_by_place(traced) == stages_by_place(real)
  expect coming_days(traced) == coming_days(real) and item_of(state, :anns_mugs).held.is_empty()
  expect_whole_story(state, :anns_mugs)
}
