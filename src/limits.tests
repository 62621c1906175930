// Tests of how much an order and a parcel take. The scripts in test/ try the largest of each.
import format
import server/scenarios
import ./cast { mugs, order_mugs }
import ./direct { place, post }
import ./drafts { backordered, canceled, delivered, jan, packed }
import ./message { Event, Message, Packing, Share }
import ./samples { box, hour, march }
import ./scenes { buyer_of, counts, line, partners, post_order, say, with_server }
import ./state { Entry, State }
import ./world { Step, World }

test "a parcel takes 100 orders, and can still be delivered when it's full" with scenarios {
  with_server(() => {
    _ = post_order("0", [line("mug", 1)])
    world = partners()
    world.tell(jan(3, 1), packed("A", List.filled_by(100, n => ("{n}", "mug", 1))))
    expect say(world.depot, "x", jan(3, 1), packed("A", [("100", "mug", 1)])).text_at("error")
      == "parcel_full"
    world.tell(jan(3, 2), delivered("A"))
    expect counts(buyer_of("0")) == [0, 0, 1, 0]
  })
}

test "an order takes 2,000 lines of moves, and its parcels can still be delivered after that"
    with scenarios {
  with_server(() => {
    _ = post_order("1001", List.filled_by(100, n => line("i{n}", 21)))
    world = partners()
    for box in 0..20 {
      world.tell(jan(3, 1), packed("P{box}", List.filled_by(100, n => ("1001", "i{n}", 1))))
    }

    expect say(world.depot, "x", jan(3, 1), packed("Q", [("1001", "i0", 1)])).text_at("error")
      == "order_full"
    world.tell(jan(3, 2), backordered("1001", "i0", 12))
    world.tell(jan(3, 2), delivered("P0"))
    expect counts(buyer_of("1001")) == [20, 0, 1, 0]
  })
}

test "the shop can cancel when a warehouse has used up the order's moves" with scenarios {
  with_server(() => {
    cast = order_mugs(2_001)
    hundred_lines = packed("A", List.filled(100, ("1001", "mug", 1)))
    for n in 0..20 {
      expect cast.post("p{n}", jan(2), hundred_lines).status() == 201
    }

    reply = cast.post("p20", jan(2), packed("A", mugs(1)))
    expect reply.status() == 409 and reply.text_at("error") == "order_full"
    cast.tell(jan(3), canceled("1001", "mug", 1))
    expect counts(cast.buyer) == [2_000, 0, 0, 1]
  })
}

type Room = Int where 0 <= it <= 3

// Adds to the trail alone, which is all that the limits look at.
fn State.note(edit self, event: Event) {
  number = @trail.size() + 1
  message = Message { id: "n{number}", at: hour(0), event: format.Flat(event) }
  @trail.insert(number, Entry { sender: "sender", received_at: hour(0), deed: :posted(message) })
}

// Order "1" is left with room for this many more lines of moves, and this many cancellations.
fn State.use_up(edit self, moves: Room, cancellations: Room) {
  share = Share { order: "1", item: "jug", quantity: 1 }
  for lines in List.filled(2_000 - moves, share).chunks(100) {
    @note(:packed(Packing { parcel: box("z"), contents: lines, expected: march(5) }))
  }

  for _ in 0..2_000 - cancellations { @note(:canceled(share)) }
}

test "an order's moves and its cancellations each stop at 2,000, and stop nothing else" (
  steps: List<Step>,
  room: (Room, Room),
) {
  var world = World {}, state = State {}
  var moves: Int = room.0, cancellations: Int = room.1
  for order in ["1", "2"] { place(edit state, order) }
  state.use_up(room.0, room.1)
  for step in steps.first_items(10) {
    var next = copy world
    next.act(step)
    message = next.messages.get(world.messages.size) else continue
    lines = message.event.value.shares().count(share => share.order == "1")
    edit left = if step is :cancel(_) { cancellations } else { moves }
    expect post(edit state, message) == (lines <= left)
    if lines <= left {
      left -= lines
      world = next
    }
  }
}
