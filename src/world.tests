// A plain model of the real world, which has a record for each unit. It acts out generated steps,
// and writes the messages that would be posted about them.
import format
import json
import random
import ./holder { Gift }
import ./item { Line }
import ./message {
  Backorder, Delay, Delivery, Event, Message, Packing, Repacking, Scan, Share, Unpacking,
}
import ./samples { Few, Place, box, hour, march }
import ./units { Stage }

// Cy has a gift of two items, and another in the second order. Cyd's name begins with Cy's.
pub table Thing | order: Str | item: Str | quantity: Int | promised: Int | gift_for: Str {
  anns_mugs     | "1"        | "mug"     | 3             | 5             | "cy"
  anns_lamp     | "1"        | "lamp"    | 1             | 6             | "cy"
  anns_hat      | "1"        | "hat"     | 1             | 5             | "cyd"
  anns_pens     | "1"        | "pen"     | 2             | 5             | ""
  bos_mugs      | "2"        | "mug"     | 2             | 5             | "cy"
}

pub const gifts: List<Gift> = [
  Gift { order: "1", gift_for: "cy" },
  Gift { order: "1", gift_for: "cyd" },
  Gift { order: "2", gift_for: "cy" },
]

pub fn Thing.is_in(self, gift: Gift) -> Bool { @order == gift.order and @gift_for == gift.gift_for }

pub fn lines_of(order: Str) -> List<Line> {
  Thing.all.filter(thing => thing.order == order).map(thing => Line {
    item: thing.item,
    name: thing.item,
    quantity: thing.quantity,
    unit_price_cents: 100,
    promised: march(thing.promised),
    gift_for: if thing.gift_for.is_empty() { none } else { thing.gift_for },
  })
}

pub type Day = Int where 4 <= it <= 7

// A move picks its source by one of the thing's units, and a reboxing by one that's missing, so
// that most can be made.
pub type Step =
  | move(things: List<Thing>, unit: Few, to: Place, count: Few, day: Day)
  | scan(Place, Day?)
  | delay(Place, Day)
  | deliver(Place)
  | backorder(Thing, Day)
  | cancel(Thing)
  | lose(Place, Day)
  | rebox(unit: Few, to: Place, count: Few, day: Day)

pub data Unit { thing: Thing, place: Place = :shelf, stage: Stage = :waiting, day: Int }

// One unit of a lost parcel. It's disputed if any that was lost with it had been called delivered.
pub data Missing { place: Place, thing: Thing, is_disputed: Bool }

pub data World {
  units: List<Unit> =
    Thing.all.flat_map(thing => List.filled(thing.quantity, Unit { thing, day: thing.promised })),
  scanned: Set<Place> = Set(),
  delivered: Set<Place> = Set(),
  missing: List<Missing> = [],  // those that may still turn up
  messages: List<Message> = [],
}

fn Thing.share(self, quantity: Int) -> Share { Share { order: @order, item: @item, quantity } }
pub fn Unit.is_coming(self) -> Bool { @stage is :waiting | :shipped }

// Takes the step, unless it's impossible.
pub fn World.act(edit self, step: Step) { @report(@event_for(step) else return) }

// Writes the message for a move, whether or not it could be made, and leaves the units alone.
pub fn World.allege(edit self, thing: Thing, from: Place, to: Place, count: Int) {
  if from != to {
    @report(move_event(from, to, [thing.share(count)], thing.promised))
  }
}

pub fn World.report(edit self, event: Event) {
  n = @messages.size
  @messages.push(Message { id: "m{n}", at: hour(0) + 1s * n, event: format.Flat(event) })
}

// Lets days pass, and starts to use a delivered parcel's number again. Returns the units that it
// delivered, which are then out of everyone's reach.
pub fn World.reuse(edit self, place: Place) -> List<Unit> {
  for edit message in @messages { message.at -= 48h }
  _ = @delivered.swap_remove(place)
  @missing.retain(it => it.place != place)
  gone = @units.filter(unit => unit.place == place)
  @units.retain(unit => unit.place != place)
  gone
}

// Gives most messages a note, which is often their own. This edits the JSON, so that no type can be
// left out.
pub fn World.add_notes(edit self, edit rng: random.Rng) {
  for edit message in @messages {
    if rng.below(4) == 0 { continue }
    fields = json.encode(message)
    note = if rng.below(3) == 0 { "Snow" } else { "Note on {message.id}" }
    message = json.decode<Message>(`{"note":"` + note + `",` + fields[1..])
  }
}

fn World.event_for(edit self, step: Step) -> Event? {
  match step {
    :move(things, unit, to, count, day) => @move(Set.of(things).keys(), unit, to, count, day)
    :scan(place, day) => {
      if place is :shelf { return none }
      @scanned.add(place)
      @change(place, unit => unit.stage = :shipped)
      if day is some(it) { @change(place, unit => unit.day = it) }
      :scanned(Scan { parcel: box(place.name), expected: day.map(it => march(it)) })
    }
    :delay(place, day) => {
      if place is :shelf { return none }
      @change(place, unit => unit.day = day)
      :delayed(Delay { parcel: box(place.name), expected: march(day) })
    }
    :deliver(place) => {
      if place is :shelf { return none }
      if not @delivered.has(place) {
        @units = try @units_once_found(place)
        @missing.retain(it => it.place != place)
      }

      if not @units.any(unit => unit.place == place) { return none }
      @delivered.add(place)
      @change(place, unit => unit.stage = :delivered)
      :delivered(Delivery { parcel: box(place.name) })
    }
    :backorder(thing, day) => {
      @change(:shelf, unit => if unit.thing == thing { unit.day = day })
      :backordered(Backorder { order: thing.order, item: thing.item, expected: march(day) })
    }
    :cancel(thing) => {
      at = try @find(thing, :shelf, :waiting)
      @units[at].stage = :canceled
      :canceled(thing.share(1))
    }
    :lose(place, day) => @lose(place, day)
    :rebox(unit, to, count, day) => @rebox(unit, to, count, day)
  }
}

fn World.lose(edit self, place: Place, day: Day) -> Event? {
  inside = @units.filter(unit => unit.place == place).map(unit => unit.thing)
  if inside.is_empty() or place is :shelf { return none }
  for thing in inside {
    is_disputed = @find(thing, place, :delivered) is not none
    @missing.push(Missing { place, thing, is_disputed })
  }

  for edit unit in @units {
    if unit.place == place { unit.place = :shelf }
  }

  @change(:shelf, unit => if inside.has(unit.thing) { unit = Unit { thing: unit.thing, day } })
  contents = Set.of(inside).map(thing => thing.share(inside.count(it => it == thing)))
  :lost(Unpacking { from: box(place.name), contents, expected: march(day) })
}

// Puts what was lost back in its parcel. Nothing is ever held in this world, so a parcel doesn't
// turn up while too few units are waiting for it.
fn World.units_once_found(self, parcel: Place) -> List<Unit>? {
  var found = copy self
  for it in @missing {
    if it.place == parcel {
      found.units[try found.find(it.thing, :shelf, :waiting)].place = parcel
    }
  }

  found.units
}

// Repacks all that a lost parcel has of one thing, and up to `count` that were missing from it.
fn World.rebox(edit self, pick: Few, to: Place, count: Few, day: Day) -> Event? {
  if @missing.is_empty() { return none }
  Missing { place: from, thing, .. } = @missing[pick % @missing.size]
  if to is :shelf or to == from or @delivered.has(to) { return none }

  var moved = 0
  for edit unit in @units {
    if unit.thing == thing and unit.place == from {
      unit.place = to
      moved += 1
    }
  }

  for _ in 0..count {
    lost = @missing.last_where(it => it.place == from and it.thing == thing) else break
    (waiting, disputed) = (@find(thing, :shelf, :waiting), @find(thing, :shelf, :delivered))

    // No unit turns up once it's canceled, since the shop would be refused if it came second.
    if waiting is none and not lost.is_disputed and @find(thing, :shelf, :canceled) is not none {
      break
    }

    at = (if lost.is_disputed { disputed else waiting } else { waiting else disputed }) else break
    @units[at].place = to
    moved += 1
    for place in [from, to] { @put_back(place, thing) }
  }

  if moved == 0 { return none }
  @change(to, unit => unit.day = day)
  if @scanned.has(to) { @change(to, unit => unit.stage = :shipped) }
  move_event(from, to, [thing.share(moved)], day)
}

fn World.put_back(edit self, place: Place, thing: Thing) {
  at = @missing.find_last_where(it => it.place == place and it.thing == thing) else return
  _ = @missing.remove(at)
}

fn World.find(self, thing: Thing, place: Place, stage: Stage) -> Int? {
  @units.find_where(unit => unit.thing == thing and unit.place == place and unit.stage == stage)
}

fn World.change(edit self, place: Place, change: fn(edit Unit)) {
  for edit unit in @units {
    if unit.place == place and unit.is_coming() { change(edit unit) }
  }
}

fn World.move(edit self, things: [Thing], pick: Few, to: Place, count: Few, day: Day) -> Event? {
  first = try things.first()
  units = @units_of(first)
  from = units[pick % units.size].place
  if from == to or @delivered.has(to) { return none }

  var shares = List<Share>(), moved_things = List<Thing>()
  for thing in things {
    var moved = 0
    while moved < count {
      // A warehouse may write off units that it doesn't know have arrived.
      at = @find(thing, from, :delivered)
        else @find(thing, from, :shipped)
        else @find(thing, from, :waiting)
        else break
      @units[at].place = to
      moved += 1

      // A unit that's packed into the parcel that it was lost from is no longer missing.
      if from is :shelf { @put_back(to, thing) }
    }

    if moved > 0 {
      shares.push(thing.share(moved))
      moved_things.push(thing)
    }
  }

  if shares.is_empty() { return none }
  @change(to, unit => if to is not :shelf or moved_things.has(unit.thing) { unit.day = day })
  if to is :shelf { @change(to, unit => unit.stage = :waiting) }
  if @scanned.has(to) { @change(to, unit => unit.stage = :shipped) }
  move_event(from, to, shares, day)
}

fn move_event(from: Place, to: Place, shares: [Share], day: Int) -> Event {
  expected = march(day)
  if from is :shelf {
    return :packed(Packing { parcel: box(to.name), contents: shares, expected })
  }

  if to is :shelf {
    return :unpacked(Unpacking { from: box(from.name), contents: shares, expected })
  }

  :repacked(Repacking { from: box(from.name), to: box(to.name), contents: shares, expected })
}

pub fn World.units_of(self, thing: Thing) -> List<Unit> {
  @units.filter(unit => unit.thing == thing)
}

pub fn count(units: [Unit], stage: Stage) -> Int { units.count(unit => unit.stage == stage) }
pub fn stages(units: [Unit]) -> List<Int> { Stage.all.map(stage => count(units, stage)) }
pub fn places(units: [Unit]) -> List<Int> { units.map(unit => Int(unit.place)).sorted() }

pub fn stages_by_place(units: [Unit]) -> List<(Int, Int)> {
  units.map(unit => (Int(unit.place), Int(unit.stage))).sorted()
}

pub fn all_days(units: [Unit]) -> List<Int> { units.map(unit => unit.day).sorted() }
pub fn coming_days(units: [Unit]) -> List<Int> { all_days(units.filter(unit => unit.is_coming())) }

// These histories are all about one item, so that its moves and deliveries often cross.
pub type MugStep =
  | move(unit: Few, to: Place, count: Few)
  | scan(Place)
  | deliver(Place)
  | lose(Place)
  | rebox(unit: Few, to: Place, count: Few)

pub fn World.act_on_mugs(edit self, step: MugStep) {
  @act(match step {
    :move(unit, to, count) => :move([:anns_mugs], unit, to, count, 5)
    :scan(place) => :scan(place, none)
    :deliver(place) => :deliver(place)
    :lose(place) => :lose(place, 5)
    :rebox(unit, to, count) => :rebox(unit, to, count, 6)
  })
}
