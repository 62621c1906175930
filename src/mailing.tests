// Compares the outbox with a plain model that has a record for each unit, while a shop fetches and
// confirms at generated moments.
import json { Json }
import random
import time { Date }
import ./direct { all_units, offer, place, post, reason_in }
import ./model { arrival_news }
import ./news { Shift }
import ./samples { Place, march }
import ./terms { Words }
import ./units { Stage }
import ./world { Day, Step, Thing, Unit, World, all_days, coming_days, count }

// In byte order.
table Person | holder: Str       | order: Str | gift_for: Str {
  ann        | "buyer:1"         | "1"        | ""
  bo         | "buyer:2"         | "2"        | ""
  anns_cy    | "recipient:1:cy"  | "1"        | "cy"
  anns_cyd   | "recipient:1:cyd" | "1"        | "cyd"
  bos_cy     | "recipient:2:cy"  | "2"        | "cy"
}

fn Person.is_buyer(self) -> Bool { @gift_for.is_empty() }

fn Person.own(self, units: [Unit]) -> List<Unit> {
  units.filter(it => it.thing.order == @order and (@is_buyer() or it.thing.gift_for == @gift_for))
}

// Every field that an update may have, but its text.
data Said {
  kind: Text,
  item: Text? = none,
  quantity: Int? = none,
  was: Date? = none,
  now: Date? = none,
  is_whole_gift: Bool? = none,
  reason: Text? = none,
}

Said is Json { kind as "type" }

fn without(take days: List<Int>, others: [Int]) -> List<Int> {
  for day in others {
    if days.find(day) is some(at) { _ = days.remove(at) }
  }

  days
}

fn new_days(start: [Unit], now: [Unit]) -> List<Shift> {
  old_days = without(all_days(start), all_days(now))
  var gains = without(coming_days(now), coming_days(start)), told = Map<(Int, Int), Int>()
  for at, day in without(all_days(now), all_days(start)) {
    _ = gains.remove(gains.find(day) else continue)
    told.increment((old_days[at], day))
  }

  // No day has gained a unit that's still to come without the reader's hearing of it.
  expect gains.is_empty()
  told.map((days, quantity) => Shift { quantity, was: march(days.0), now: march(days.1) })
}

fn day_said(shift: Shift) -> Said {
  Said {
    kind: if shift.now > shift.was { "delayed" } else { "earlier" },
    was: shift.was,
    now: shift.now,
  }
}

fn item_news(item: Str, start: [Unit], now: [Unit]) -> List<Said> {
  var said = List<Said>()
  for stage in [Stage.delivered, Stage.shipped, Stage.canceled, Stage.waiting] {
    quantity = count(now, stage) - count(start, stage)
    kind = if stage is :waiting { "waiting_again" } else { stage.name }
    if quantity > 0 { said.push(Said { kind, item, quantity }) }
  }

  said + new_days(start, now).map(it => Said { ..day_said(it), item, quantity: it.quantity })
}

// A person's units when the shop fetched a notice. With no version, it's their first starting
// point.
data Mailed { person: Person, version: Int?, units: List<Unit> }

fn Mailed.may_hear(self, now: [Unit]) -> Bool {
  @person.is_buyer() or @version is not none or now.any(unit => unit.stage is :shipped | :delivered)
}

fn Mailed.has_notice(self, now: [Unit]) -> Bool {
  has_other_days = Set.of(coming_days(now)) != Set.of(coming_days(@units))
  @may_hear(now) and (has_other_days or not @news(now).is_empty())
}

fn Mailed.news(self, now: [Unit]) -> List<Said> {
  if @person.is_buyer() {
    return Thing.all.flat_map(thing => {
      item_news(
        thing.item,
        @units.filter(it => it.thing == thing),
        now.filter(it => it.thing == thing),
      )
    })
  }

  if not @may_hear(now) { return [] }
  whole = now.size - count(now, :canceled)
  json.decode<List<Said>>(json.encode(arrival_news(@units, now)))
    + new_days(@units, now).map(it => Said { ..day_said(it), is_whole_gift: it.quantity == whole })
}

data Shop {
  starts: List<Mailed>,
  fetched: List<Mailed> = [],
  reasons: List<(Thing, Date, Words?)> = [],  // why a thing gained a day, for each time that it did
}

fn Shop.new(units: [Unit]) -> Shop {
  Shop { starts: Person.all.map(it => Mailed { person: it, version: none, units: it.own(units) }) }
}

// Makes the change, and notes why any day was gained.
fn Shop.watch(edit self, edit state: State, change: fn(edit State)) {
  before = all_units(state)
  change(edit state)
  after = all_units(state)
  for thing in Thing.all {
    was = all_days(before.filter(it => it.thing == thing))
    now = all_days(after.filter(it => it.thing == thing))
    reason = if now.sum() > was.sum() { reason_in(state, state.trail.size()) } else { none }
    for day in without(now, was) { @reasons.push((thing, march(day), reason)) }
  }
}

// Any of the units that gained the day may be the one that's still to come, so a reason has to be
// true of them all.
fn Shop.reason_for(self, person: Person, said: Said) -> Text? {
  if said.kind != "delayed" or not person.is_buyer() { return none }
  thing = try Thing.all.first_where(it => it.order == person.order and said.item == it.item)
  given = @reasons.filter(it => it.0 == thing and said.now == it.1).map(it => copy it.2)
  if given.all(reason => reason == given[0]) { given[0] } else { none }
}

fn Shop.fetch(edit self, state: State) {
  var listed = notices(state, "", 200).reversed()
  units = all_units(state)
  for start in @starts {
    now = start.person.own(units)
    due = start.news(now).map(said => Said { ..said, reason: @reason_for(start.person, said) })
    order = state.orders.get(start.person.order)
    is_unsent = order is some(it) and unsent(state, it).has(start.person.holder)
    expect is_unsent == start.has_notice(now)
    if not is_unsent {
      // A buyer who has no notice knows the day of every unit that's still to come.
      expect coming_days(now) == coming_days(start.units) or not start.person.is_buyer()
      continue
    }

    notice = listed.pop() else panic("a notice is missing")
    expect notice.reader == start.person.holder
    expect notice.updates.map(update => update.decode<Said>()) == due
    expect notice.expected == Set.of(coming_days(now)).map(day => march(day))
    for earlier in @fetched.filter(it => it.person == start.person) {
      expect earlier.version is some(version)
        and (version < notice.version
          or (version == notice.version and not earlier.has_notice(now)))
    }

    @fetched.push_unique(Mailed { person: start.person, version: notice.version, units: now })
  }

  expect listed.is_empty() and overlooked(state).is_empty()
}

fn Shop.confirm(edit self, edit state: State, mailed: Mailed) {
  version = mailed.version else panic("it was fetched")
  confirm(edit state, mailed.person.holder, version)
  edit start = @starts[Int(mailed.person)]
  if start.version is some(newest) and newest >= version { return }
  start = mailed

  // What can no longer be confirmed takes no room.
  expect state.snapshots.all().under(mailed.person.holder).keys().all(key => key.1 >= version)
}

test "a notice says just what has changed since the last confirmed, whenever the shop confirms" (
  steps: List<Step>,
  seed: u64,
  is_shuffled: Bool,
  is_upgrade: Bool,
) {
  var world = World {}, state = State {}, rng = random.new(seed)
  for step in steps.first_items(40) { world.act(step) }
  world.add_notes(edit rng)
  if is_shuffled { rng.shuffle(edit world.messages) }

  // Data from before the upgrade has neither of the outbox's tables.
  place(edit state, "1")
  stored = if is_upgrade { rng.below(world.messages.size + 1) } else { 0 }
  var earlier = Shop(all_units(state))
  for message in world.messages[..stored] {
    earlier.watch(edit state, it => { _ = post(edit it, message) })
  }

  state.mailboxes.clear()
  state.snapshots.clear()

  var shop = Shop { ..Shop(all_units(state)), reasons: earlier.reasons }
  shop.fetch(state)
  for message in world.messages[stored..] {
    if rng.below(3) == 0 { shop.watch(edit state, it => place(edit it, "2")) }

    shop.watch(edit state, it => offer(edit it, message))

    shop.fetch(state)
    while rng.below(2) == 0 and rng.choice(shop.fetched.last_items(8)) is some(mailed) {
      shop.confirm(edit state, mailed)
      shop.fetch(state)
    }
  }

  for mailed in copy shop.fetched { shop.confirm(edit state, mailed) }
  shop.fetch(state)
  for notice in notices(state, "", 200) { confirm(edit state, notice.reader, notice.version) }
  expect notices(state, "", 200).is_empty()
}

test "a notice has only the reason that's true of each mug, wherever they are and however delayed" (
  places: [Place; 3],
  delays: List<(Place, Day)>,
  arrivals: List<Place>,
  seed: u64,
) {
  var world = World {}, state = State {}, rng = random.new(seed)
  for at, place in places { world.act(:move([:anns_mugs], [3, 1, 2][at], place, 1, 5)) }

  for (place, day) in delays.first_items(8) {
    world.act(if place is :shelf { :backorder(:anns_mugs, day) } else { :delay(place, day) })
  }

  for place in arrivals.first_items(2) { world.act(:deliver(place)) }
  world.add_notes(edit rng)

  place(edit state, "1")
  var shop = Shop(all_units(state))
  for message in world.messages {
    shop.watch(edit state, it => { expect post(edit it, message) })
    shop.fetch(state)
  }
}
