// Tests of the days that a message may give.
import error
import server/scenarios
import ./cast { mugs, order_mugs }
import ./direct { after_posting, all_units, item_of, place, post }
import ./drafts { delayed, delayed_to, jan, packed, scanned }
import ./samples { hour, march }
import ./scenes { days, story, with_server }
import ./state { State }
import ./world { Step, Thing, World }

test "a scan that repeats a stale day counts, and hides no real delay" with scenarios {
  with_server(() => {
    cast = order_mugs(1)
    cast.pack_one()
    cast.tell(jan(6, 9), scanned("A", day: 1))
    expect story(cast.buyer) == ["Mug: shipped."] and days(cast.buyer) == [(8, 1)]
    cast.tell(jan(5), delayed("A", 12))
    expect story(cast.buyer) == ["Mug: shipped.", "Mug: delayed from Fri 8 Jan to Tue 12 Jan."]
  })
}

test "a delay counts until its day has ended everywhere, and up to 730 days ahead" with scenarios {
  (at, day, told) = each<(Moment, Str, List<Text>)>(
    (jan(6, 12) - 1s, "2027-01-05", ["Mug: brought forward from Fri 8 Jan to Tue 5 Jan."]),
    (jan(6, 12), "2029-01-05", ["Mug: delayed from Fri 8 Jan 2027 to Fri 5 Jan 2029."]),
    (jan(6, 12), "2027-01-05", []),
    (jan(6, 12), "2029-01-06", []),
    (jan(6, 12), "9999-12-31", []),
  )

  with_server(() => {
    cast = order_mugs(1)
    cast.pack_one()
    cast.tell(at, delayed_to("A", day))
    expect story(cast.buyer) == told
    expect story(cast.recipient, "/gift/updates").size == told.size
    expect cast.buyer.get("/order").text_at("items.0.expected.0.day")
      == if told.is_empty() { "2027-01-08" } else { day }
    expect cast.trail().text_at("entries.2.message.expected") == day
  })
}

test "a packing with an impossible day is refused, and doesn't use up its id" with scenarios {
  with_server(() => {
    cast = order_mugs(1)
    reply = cast.post("p", jan(6, 9), packed("A", mugs(1), day: 1))
    expect reply.status() == 400 and reply.text_at("error") == "impossible_day"
    expect cast.trail().int_at("entries.size") == 1
    expect cast.post("p", jan(6, 9), packed("A", mugs(1), day: 8)).status() == 201
  })
}

// This edits the JSON, so that no type of message can be left out. It's none if there's no day.
fn with_day(message: Message, at: Moment, day: Date) -> Message? {
  text = json.encode(Message { ..message, at })
  given = try json.parse(text).at("expected").opt_text()
  json.decode<Message>(text.replace(`"expected":"` + given, `"expected":"` + "{day}"))
}

table Time       | since_midnight: Duration {
  midnight       | 0s
  just_before_12 | 12h - 1us
  noon           | 12h
  end_of_day     | 24h - 1us
}

const days_ahead = [-700_000, -2, -1, 0, 1, 729, 730, 731, 2_900_000]

test "any message's day counts just if it hasn't ended everywhere and is within 730 days" (
  steps: List<Step>,
  time: Time,
) {
  var world = World {}, state = State {}
  for order in ["1", "2"] { place(edit state, order) }
  for step in steps.first_items(10) { world.act(step) }
  for message in world.messages {
    for ahead in days_ahead {
      day = march(2).plus_days(ahead) else panic("the calendar has that day")
      odd = with_day(message, hour(24) + time.since_midnight, day) else break
      if 0 <= ahead <= 730 or (ahead == -1 and time is :midnight | :just_before_12) {
        after_posting(state, odd).expect_day_taken(odd, day)
      } else {
        state.expect_day_ignored(odd)
      }
    }

    expect post(edit state, message)
  }
}

// The day is for the parcel that the message reports on, or else for its items' unpacked units.
fn State.expect_day_taken(self, message: Message, day: Date) {
  event = message.event.value
  if message.report() is some((parcel, _)) { expect @progress(parcel).estimate?.day == day }

  for thing in Thing.all {
    if message.report() is none and event.items_of(thing.order).has(thing.item) {
      expect item_of(self, thing).shelf_estimate?.day == day
    }
  }
}

fn State.expect_day_ignored(self, message: Message) {
  var dayless = copy self
  match message.event.value {
    :scanned(it) => {
      event = format.Flat(Event.scanned(Scan { ..it, expected: none }))
      expect post(edit dayless, Message { ..message, event })
    }
    :delayed(_) => {}
    else => {
      expect after_posting(self, message) fails error.Error { status: 400, .. }
      return
    }
  }

  after = after_posting(self, message)
  expect after.trail.get(after.trail.size())?.deed == :posted(message)
  expect all_units(after) == all_units(dayless)
  expect after.buyer_updates.size() == dayless.buyer_updates.size()
  for parcel in message.event.value.parcels() {
    expect after.progress(parcel) == dayless.progress(parcel)
  }
}
