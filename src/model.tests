// Compares the service with the plain model in world.tests, on generated histories.
import format
import random
import ./direct { all_units, expect_whole_story, item_of, offer, place, post, units_of }
import ./gift { GiftNews, NewDay }
import ./holder { Gift }
import ./message { Delivery, Event, Message, Share }
import ./samples { Few, Place, box, hour }
import ./state { State }
import ./world {
  MugStep, Step, Thing, Unit, World, all_days, coming_days, count, gifts, places, stages,
  stages_by_place,
}

// Checks what each recipient has been told since `earlier`, while the units went from `before` to
// `after`. It has to be all the news of their own things, and no other.
fn State.expect_gift_news(self, earlier: State, before: [Unit], after: [Unit]) {
  for each in gifts {
    var days = List<NewDay>(), arrivals = List<GiftNews>()
    for news in @news_of(each)[earlier.news_of(each).size..] {
      match news {
        :delayed(it) | :earlier(it) => {
          expect (news is :delayed(_)) == (it.now > it.was)
          days.push(it)
        }
        else => arrivals.push(news)
      }
    }

    was = before.filter(unit => unit.thing.is_in(each))
    now = after.filter(unit => unit.thing.is_in(each))
    expect_days_told(days, was, now)
    expect arrivals == arrival_news(was, now)
  }
}

fn State.news_of(self, of: Gift) -> List<GiftNews> {
  @gift_updates.all().under((of.order, of.gift_for)).values().map(update => update.news)
}

fn expect_days_told(told: [NewDay], was: [Unit], now: [Unit]) {
  for day in all_days(was) + all_days(now) {
    gain = now.count(unit => unit.day == day) - was.count(unit => unit.day == day)
    expect told.any(it => it.was.day == day) == (gain < 0)
    expect told.any(it => it.now.day == day) == (gain > 0)
  }

  for it in told {
    expect told.count(other => other == it) == 1
    expect it.is_whole_gift == (is_all_on(was, it.was.day) and is_all_on(now, it.now.day))
  }
}

fn is_all_on(units: [Unit], day: Int) -> Bool {
  units.all(unit => unit.day == day or unit.stage is :canceled)
}

pub fn arrival_news(was: [Unit], now: [Unit]) -> List<GiftNews> {
  if coming_days(was).is_empty() { return [] }
  if count(now, :canceled) == now.size { return [:canceled] }
  if coming_days(now).is_empty() { return [:arrived] }

  var news = List<GiftNews>()
  if count(now, :delivered) > count(was, :delivered) { news.push(:partly_arrived) }
  if count(was, :shipped) == 0 and count(now, :shipped) > 0 { news.push(:on_its_way) }
  news
}

// Makes the change, and checks what the recipients are told against the service's own units.
fn State.watching_gifts(edit self, change: fn(edit State)) {
  earlier = copy self
  change(edit self)
  @expect_gift_news(earlier, all_units(earlier), all_units(self))
}

test "messages that come in order match the world, and are news only when it changed" (
  steps: List<Step>,
) {
  var world = World {}, state = State {}
  for order in ["1", "2"] { place(edit state, order) }
  for step in steps {
    was = copy world
    world.act(step)
    if world.messages.size == was.messages.size { continue }
    earlier = copy state
    expect post(edit state, world.messages[world.messages.size - 1])
    state.expect_gift_news(earlier, was.units, world.units)

    for thing in Thing.all {
      (before, real, traced) = (was.units_of(thing), world.units_of(thing), units_of(state, thing))
      expect stages_by_place(traced) == stages_by_place(real)
      expect coming_days(traced) == coming_days(real)
      expect_whole_story(state, thing)

      told = state.buyer_updates.all()
        .under(thing.order)
        .values()
        .filter(update => update.told.entry == state.trail.size() and update.item == thing.item)
      told_of_day = told.count(update => update.change is :delayed(_) | :earlier(_))
      expect (told_of_day > 0) == (all_days(real) != all_days(before))
      expect (told.size > told_of_day) == (stages(real) != stages(before))
    }
  }
}

// Whether it's a lost parcel's delivery, but not its first. If that overtakes the first, it packs
// the contents again too late, and what's delivered on that account can't be taken back.
fn World.is_found_again(self, message: Message) -> Bool {
  :delivered(delivery) = message.event.value else return false
  @messages.any(it => it.event.value is :lost(loss) and loss.from == delivery.parcel)
    and @messages.any(it => it.event == message.event and it.at < message.at)
}

test "messages that come twice and in any order end up matching the world" (
  steps: List<Step>,
  seed: u64,
  deliveries_come_last: Bool,
) {
  var world = World {}, state = State {}, rng = random.new(seed)
  for step in steps { world.act(step) }
  var posts = world.messages + world.messages
  rng.shuffle(edit posts)
  if deliveries_come_last {
    posts.sort_by(message => (message.event.value is :delivered(_), world.is_found_again(message)))
  }

  // The second order is placed partway through. Only the shop can be refused, and it tries again.
  place(edit state, "1")
  for at, message in posts {
    if at == posts.size / 2 { state.watching_gifts(it => place(edit it, "2")) }
    delivered = count(units_of(state, :anns_mugs), :delivered)
    state.watching_gifts(it => offer(edit it, message))

    expect count(units_of(state, :anns_mugs), :delivered) >= delivered
  }

  place(edit state, "2")
  for message in world.messages { expect post(edit state, message) or not deliveries_come_last }

  for thing in Thing.all {
    (real, traced) = (world.units_of(thing), units_of(state, thing))
    expect places(traced) == places(real) and item_of(state, thing).held.is_empty()
    expect_whole_story(state, thing)

    // A delivery that overtakes a repacking counts for units that had left, and can't be undone.
    expect count(traced, :delivered) >= count(real, :delivered)
    if deliveries_come_last {
      expect stages_by_place(traced) == stages_by_place(real)
      expect coming_days(traced) == coming_days(real)
    }
  }
}

test "however a warehouse miscounts, a move that finds no units changes nobody's stage" (
  moves: List<(Place, Place, Few)>,
  cancels_one: Bool,
) {
  var world = World {}, state = State {}
  if cancels_one { world.act(:cancel(:anns_mugs)) }
  world.act(:scan(:a, none))
  for (from, to, count) in moves { world.allege(:anns_mugs, from, to, count * count) }

  place(edit state, "1")
  for message in world.messages {
    (before, held) = (units_of(state, :anns_mugs), item_of(state, :anns_mugs).held)
    expect post(edit state, message)
    newly_held =
      item_of(state, :anns_mugs).held.sum(move => move.quantity) - held.sum(move => move.quantity)
    if message.event.value.move() is some((_, _, [share])) and newly_held == share.quantity {
      expect stages_by_place(units_of(state, :anns_mugs)) == stages_by_place(before)
    }
  }
}

test "once every message is in, what's delivered is right, unless too much had been told already" (
  steps: List<MugStep>,
  seed: u64,
) {
  var world = World {}, rng = random.new(seed)
  for step in steps.first_items(20) { world.act_on_mugs(step) }
  real = world.units_of(:anns_mugs)

  for _ in 0..5 {
    var state = State {}, told = 0
    place(edit state, "1")
    rng.shuffle(edit world.messages)
    for message in world.messages {
      told = count(units_of(state, :anns_mugs), :delivered)
      expect post(edit state, message)
    }

    traced = units_of(state, :anns_mugs)
    expect count(traced, :delivered) == max(told, count(real, :delivered))
    expect places(traced) == places(real)
    if told <= count(real, :delivered) { expect stages_by_place(traced) == stages_by_place(real) }
  }
}

// What may be said of Ann's three mugs, true or not.
type Report = move(Place, Place, Few) | loss(Place, Few) | delivery(Place)

fn Report.message(self, number: Int, at: Few) -> Message? {
  var world = World {}
  match self {
    :move(from, to, count) => world.allege(:anns_mugs, from, to, count)
    :loss(from, count) => world.allege(:anns_mugs, from, :shelf, count)
    :delivery(place) => if place is not :shelf {
      world.report(:delivered(Delivery { parcel: box(place.name) }))
    }
  }

  var event = copy (try world.messages.first()).event.value
  if self is :loss(_, _) and event is :unpacked(it) { event = :lost(copy it) }
  Message { id: "m{number}", at: hour(at), event: format.Flat(event) }
}

// The mugs that reports have left in a place, which is negative if they take too many out, and
// those that are missing from it. The `early` ones were lost before any were put in.
data Books { mugs: Int = 0, was_filled: Bool = false, missing: Int = 0, early: Int = 0 }

fn Books.put_back(edit self, count: Int) { @missing = max(@missing - count, 0) }

// Returns how many of these mugs aren't in the parcel, and so are lost ones that were found.
fn Books.find(edit self, count: Int) -> Int {
  found = (count - max(@mugs, 0)).clamp(0, @missing + @early)
  @early -= max(found - @missing, 0)
  @put_back(found)
  found
}

// How many mugs the reports leave in each place.
fn balances(reports: [(Report, Few)]) -> List<Int> {
  var books = List.filled(4, Books {}), unpacked = 3
  for now in 1..=3 {
    current = reports.filter(it => it.1 == now).map(it => it.0)
    moves = current.filter_map(it => {
      if it is :move(from, to, count) and from != to { (Int(from), Int(to), count) } else { none }
    })

    for (from, to, count) in moves {
      books[to].mugs += count
      books[to].was_filled = true
      if from == 0 { books[to].put_back(count) }
    }

    for (from, to, count) in moves.sorted() {
      found = if from == 0 or to == 0 { 0 } else { books[from].find(count) }
      books[from].mugs -= count - found
      books[to].put_back(found)
      unpacked -= found
    }

    for place in [Place.a, Place.b, Place.c] {
      edit parcel = books[Int(place)]
      lost = current.sum(it => if it is :loss(from, count) and from == place { count } else { 0 })
      if parcel.was_filled { parcel.missing += lost } else { parcel.early += lost }
      parcel.mugs -= lost
      unpacked += lost

      arrival = reports.filter(it => it.0 == :delivery(place)).map(it => it.1).min()
      is_packed = reports.any(it => it.0 is :move(from, to, _) and to == place and from != to)
      if is_packed and arrival == now {
        again = replace(edit parcel.missing, 0) + replace(edit parcel.early, 0)
        parcel.mugs += again
        unpacked -= again
      }
    }
  }

  books[0].mugs += unpacked
  books.map(it => it.mugs)
}

// The same, once the held moves are added to where the service has the mugs.
fn State.balances(self) -> List<Int> {
  item = item_of(self, :anns_mugs)
  Place.all.map(place => {
    parcel = place.parcel()
    item.units.count_in(parcel)
      + item.held.sum(move => if move.to == parcel { move.quantity } else { 0 })
      - item.held.sum(move => if move.from == parcel { move.quantity } else { 0 })
  })
}

// Returns the state once they've all been posted.
fn expect_balances(reports: [(Report, Few)]) -> State {
  var state = State {}, placed_last = State {}
  place(edit state, "1")
  for number, (report, at) in reports {
    message = report.message(number, at) else continue
    expect post(edit state, message) and post(edit placed_last, message)
    expect state.balances() == balances(reports[..number + 1])
  }

  place(edit placed_last, "1")
  expect placed_last.balances() == balances(reports)
  state
}

test "a loss is packed again once, just while no delivery of its parcel is dated before it" (
  reports: List<(Report, Few)>,
) {
  _ = expect_balances(reports)
}

test "a packing stands in for what was lost before it, among any other reports and in any order" (
  counts: [Few; 3],
  others: List<(Report, Few)>,
  seed: u64,
) {
  var rng = random.new(seed)
  var reports: List<(Report, Few)> = [
    (:move(:shelf, :a, counts[0]), 1),
    (:loss(:a, counts[1]), 1),
    (:move(:shelf, :a, counts[2]), 2 + rng.below(2)),
    (:delivery(:a), 3),
  ]

  reports.extend(others.first_items(6))
  rng.shuffle(edit reports)
  _ = expect_balances(reports)
}

test "each lost mug that's reboxed is found once, among any other reports and in any order" (
  counts: [Few; 3],
  others: List<(Report, Few)>,
  seed: u64,
) {
  var rng = random.new(seed)
  var reports: List<(Report, Few)> = [
    (:move(:shelf, :a, counts[0]), 1),
    (:loss(:a, counts[1]), 1),
    (:move(:a, :b, counts[2]), 2 + rng.below(2)),
  ]

  reports.extend(others.first_items(6))
  var endings = Set<List<Int>>()
  for _ in 0..3 {
    rng.shuffle(edit reports)
    endings.add(places(units_of(expect_balances(reports), :anns_mugs)))
  }

  expect endings.size == 1
}

test "a lost parcel that's reboxed delivers what's still unpacked, and the buyer is told once" (
  lost: Few,
  replaced: List<Bool>,
  seed: u64,
) {
  // Some of the three mugs are packed in a or canceled, and then all that c lost is reboxed.
  var world = World {}, state = State {}, rng = random.new(seed)
  world.act(:move([:anns_mugs], 1, :c, lost, 5))
  world.act(:lose(:c, 6))
  var unpacked = 3, cancels = List<Message>()
  for is_packed in replaced.first_items(3) {
    if is_packed { world.allege(:anns_mugs, :shelf, :a, 1) } else { world.act(:cancel(:anns_mugs)) }
    if not is_packed { cancels.push(world.messages.remove(world.messages.size - 1)) }
    unpacked -= 1
  }

  world.allege(:anns_mugs, :c, :b, lost)
  rng.shuffle(edit world.messages)
  for place in ["b", "c"] { world.report(:delivered(Delivery { parcel: box(place) })) }

  place(edit state, "1")
  for n, message in cancels { expect post(edit state, Message { ..message, id: "c{n}" }) }
  for message in world.messages { expect post(edit state, message) }
  found = min(lost, unpacked)
  arrived = units_of(state, :anns_mugs).filter(unit => unit.stage is :delivered)
  expect places(arrived) == List.filled(found, Int(Place.b))
  expect state.buyer_updates.all().values().count(it => it.change is :delivered(_)) == min(found, 1)
  expect item_of(state, :anns_mugs).held.all(it => it.from is none and it.to == box("b"))
  expect item_of(state, :anns_mugs).held.sum(it => it.quantity) == lost - found
}

test "a reboxed mug ends up delivered in its new parcel, in every order of posting" {
  var world = World {}, state = State {}
  for step in [
    MugStep.move(1, :a, 1),
    :scan(:a),
    :lose(:a),
    :rebox(1, :b, 1),
    :scan(:b),
    :deliver(:b),
  ] {
    world.act_on_mugs(step)
  }

  place(edit state, "1")
  for left in reverse 1..=6 {
    expect post(edit state, world.messages.remove(each(0..left)))
  }

  expect stages_by_place(units_of(state, :anns_mugs)) == stages_by_place(world.units_of(:anns_mugs))
  expect item_of(state, :anns_mugs).held.is_empty()
  expect_whole_story(state, :anns_mugs)
}

test "an item keeps no record of its recoveries once it goes by date" {
  var world = World {}, state = State {}
  for step in [MugStep.move(1, :a, 2), :lose(:a), :move(1, :a, 1), :deliver(:a)] {
    world.act_on_mugs(step)
  }

  place(edit state, "1")
  for message in world.messages { expect post(edit state, message) }
  by_posting = item_of(state, :anns_mugs)
  expect by_posting.recovered.size == 1 and by_posting.found_by_warehouse.size == 1

  world.allege(:anns_mugs, :a, :b, 1)
  expect post(edit state, world.messages[world.messages.size - 1])
  by_date = item_of(state, :anns_mugs)
  expect by_date.recovered.is_empty() and by_date.found_by_warehouse.is_empty()
}

// Posts the messages, but leaves order "1" as an older build did, which made or held the repacking
// and then saw nothing to do.
fn State.post_as_before(edit self, messages: [Message]) {
  repacking = messages.find_where(it => it.event.value is :repacked(_)) else panic("there's one")
  for message in messages[..repacking] { expect post(edit self, message) }
  var stored = @orders.get("1") else panic("it was placed")
  stored.apply(@trail.size() + 1, messages[repacking])
  for message in messages[repacking..] { expect post(edit self, message) }
  @orders.put("1", stored)
}

test "an order that was stored with a missed delivery is put right by its next message" {
  var world = World {}, state = State {}, arrived = List<Unit>()
  world.act_on_mugs(:move(1, :a, 1))
  if each(true, false) {
    for step in [MugStep.lose(:a), :rebox(1, :b, 1), :deliver(:b)] { world.act_on_mugs(step) }
  } else {
    world.act_on_mugs(:deliver(:a))
    arrived = world.reuse(:a)
    for step in [MugStep.move(1, :a, 1), :move(2, :b, 1), :deliver(:b)] { world.act_on_mugs(step) }
    world.messages.swap(1, 2)
  }

  place(edit state, "1")
  state.post_as_before(world.messages)
  expect count(units_of(state, :anns_mugs), :delivered) == arrived.size

  // The mug that has arrived can't be canceled, even by that message.
  too_many = Event.canceled(Share { order: "1", item: "mug", quantity: 3 - arrived.size })
  expect not post(edit state, Message { id: "x", at: hour(1), event: format.Flat(too_many) })

  world.act(each(Step.scan(:b, none), :backorder(:anns_hat, 7), :cancel(:anns_mugs)))
  expect post(edit state, world.messages[world.messages.size - 1])
  expect stages_by_place(units_of(state, :anns_mugs))
    == stages_by_place(world.units_of(:anns_mugs) + arrived)
  expect item_of(state, :anns_mugs).held.is_empty()
}

test "a lost parcel that turns up delivers what's still unpacked, and the buyer is told once" (
  lost: Few,
  meanwhile: List<Step>,
  deliveries: Few,
) {
  // Parcel c is lost, and the steps that follow don't touch it.
  var world = World {}, state = State {}
  world.act(:move([:anns_mugs], 1, :c, lost, 5))
  world.act(:lose(:c, 6))
  for step in meanwhile {
    if step is not :move(_, _, :c, _, _) | :deliver(:c) | :rebox(_, _, _, _) { world.act(step) }
  }

  before = world.units_of(:anns_mugs)
  found = min(lost, before.count(unit => unit.place is :shelf and unit.stage is :waiting))
  for order in ["1", "2"] { place(edit state, order) }
  for message in world.messages { expect post(edit state, message) }
  told = state.buyer_updates.size()
  for _ in 0..deliveries {
    world.report(:delivered(Delivery { parcel: box("c") }))
    expect post(edit state, world.messages[world.messages.size - 1])
  }

  after = units_of(state, :anns_mugs)
  expect count(after, :delivered) == count(before, :delivered) + found
  expect state.buyer_updates.size() == told + min(found, 1)
  expect after.count(unit => unit.place is :c)
      + item_of(state, :anns_mugs).held.sum(it => it.quantity)
    == lost
  expect after.all(unit => unit.place is not :c or unit.stage is :delivered)
  for place in [Place.a, Place.b] {
    expect stages(after.filter(it => it.place == place))
      == stages(before.filter(it => it.place == place))
  }

  expect_whole_story(state, :anns_mugs)
}

test "an order that's placed after its messages is delivered what it would have been before" (
  lost: Few,
  steps: List<MugStep>,
  extra_packings: List<(Place, Few)>,
) {
  var world = World {}, state = State {}, placed_last = State {}
  for step in [MugStep.move(1, :c, lost), :lose(:c)] + steps { world.act_on_mugs(step) }
  for (to, count) in extra_packings { world.allege(:anns_mugs, :shelf, to, count) }

  place(edit state, "1")
  for message in world.messages {
    expect post(edit state, message) and post(edit placed_last, message)
  }

  place(edit placed_last, "1")
  expect stages_by_place(all_units(placed_last)) == stages_by_place(all_units(state))
  expect placed_last.balances() == state.balances()
}
