// Compares the service with the plain model in world.tests, on generated histories.
import random
import ./direct { all_units, expect_whole_story, item_of, offer, place, post, units_of }
import ./gift { GiftNews, NewDay }
import ./holder { Gift }
import ./message { Message }
import ./samples { Few, Place }
import ./state { State }
import ./world {
  MugStep, Step, Thing, Unit, World, all_days, coming_days, count, gifts, places, stages,
  stages_by_place,
}

// Checks what each recipient has been told since `earlier`, while the units went from `before` to
// `after`. It has to be all the news of their own things, and no other.
fn State.expect_gift_news(self, earlier: State, before: [Unit], after: [Unit]) {
  for each in gifts {
    var days = List<NewDay>(), arrivals = List<GiftNews>()
    for news in @news_of(each)[earlier.news_of(each).size..] {
      match news {
        :delayed(it) | :earlier(it) => {
          expect (news is :delayed(_)) == (it.now > it.was)
          days.push(it)
        }
        else => arrivals.push(news)
      }
    }

    was = before.filter(unit => unit.thing.is_in(each))
    now = after.filter(unit => unit.thing.is_in(each))
    expect_days_told(days, was, now)
    expect arrivals == arrival_news(was, now)
  }
}

fn State.news_of(self, of: Gift) -> List<GiftNews> {
  @gift_updates.all().under((of.order, of.gift_for)).values().map(update => update.news)
}

fn expect_days_told(told: [NewDay], was: [Unit], now: [Unit]) {
  for day in all_days(was) + all_days(now) {
    gain = now.count(unit => unit.day == day) - was.count(unit => unit.day == day)
    expect told.any(it => it.was.day == day) == (gain < 0)
    expect told.any(it => it.now.day == day) == (gain > 0)
  }

  for it in told {
    expect told.count(other => other == it) == 1
    expect it.is_whole_gift == (is_all_on(was, it.was.day) and is_all_on(now, it.now.day))
  }
}

fn is_all_on(units: [Unit], day: Int) -> Bool {
  units.all(unit => unit.day == day or unit.stage is :canceled)
}

pub fn arrival_news(was: [Unit], now: [Unit]) -> List<GiftNews> {
  if coming_days(was).is_empty() { return [] }
  if count(now, :canceled) == now.size { return [:canceled] }
  if coming_days(now).is_empty() { return [:arrived] }

  var news = List<GiftNews>()
  if count(now, :delivered) > count(was, :delivered) { news.push(:partly_arrived) }
  if count(was, :shipped) == 0 and count(now, :shipped) > 0 { news.push(:on_its_way) }
  news
}

// Makes the change, and checks what the recipients are told against the service's own units.
fn State.watching_gifts(edit self, change: fn(edit State)) {
  earlier = copy self
  change(edit self)
  @expect_gift_news(earlier, all_units(earlier), all_units(self))
}

test "messages that come in order match the world, and are news only when it changed" (
  steps: List<Step>,
) {
  var world = World {}, state = State {}
  for order in ["1", "2"] { place(edit state, order) }
  for step in steps {
    was = copy world
    world.act(step)
    if world.messages.size == was.messages.size { continue }
    earlier = copy state
    expect post(edit state, world.messages[world.messages.size - 1])
    state.expect_gift_news(earlier, was.units, world.units)

    for thing in Thing.all {
      (before, real, traced) = (was.units_of(thing), world.units_of(thing), units_of(state, thing))
      expect stages_by_place(traced) == stages_by_place(real)
      expect coming_days(traced) == coming_days(real)
      expect_whole_story(state, thing)

      told = state.buyer_updates.all()
        .under(thing.order)
        .values()
        .filter(update => update.told.entry == state.trail.size() and update.item == thing.item)
      told_of_day = told.count(update => update.change is :delayed(_) | :earlier(_))
      expect (told_of_day > 0) == (all_days(real) != all_days(before))
      expect (told.size > told_of_day) == (stages(real) != stages(before))
    }
  }
}

// Whether it's a lost parcel's delivery, but not its first. If that overtakes the first, it packs
// the contents again too late, and what's delivered on that account can't be taken back.
fn World.is_found_again(self, message: Message) -> Bool {
  :delivered(delivery) = message.event.value else return false
  @messages.any(it => it.event.value is :lost(loss) and loss.from == delivery.parcel)
    and @messages.any(it => it.event == message.event and it.at < message.at)
}

test "messages that come twice and in any order end up matching the world" (
  steps: List<Step>,
  seed: u64,
  deliveries_come_last: Bool,
) {
  var world = World {}, state = State {}, rng = random.new(seed)
  for step in steps { world.act(step) }
  var posts = world.messages + world.messages
  rng.shuffle(edit posts)
  if deliveries_come_last {
    posts.sort_by(message => (message.event.value is :delivered(_), world.is_found_again(message)))
  }

  // The second order is placed partway through. Only the shop can be refused, and it tries again.
  place(edit state, "1")
  for at, message in posts {
    if at == posts.size / 2 { state.watching_gifts(it => place(edit it, "2")) }
    delivered = count(units_of(state, :anns_mugs), :delivered)
    state.watching_gifts(it => offer(edit it, message))

    expect count(units_of(state, :anns_mugs), :delivered) >= delivered
  }

  place(edit state, "2")
  for message in world.messages { expect post(edit state, message) or not deliveries_come_last }

  for thing in Thing.all {
    (real, traced) = (world.units_of(thing), units_of(state, thing))
    expect places(traced) == places(real) and item_of(state, thing).held.is_empty()
    expect_whole_story(state, thing)

    // A delivery that overtakes a repacking counts for units that had left, and can't be undone.
    expect count(traced, :delivered) >= count(real, :delivered)
    if deliveries_come_last {
      expect stages_by_place(traced) == stages_by_place(real)
      expect coming_days(traced) == coming_days(real)
    }
  }
}

test "however a warehouse miscounts, a move that finds no units changes nobody's stage" (
  moves: List<(Place, Place, Few)>,
  cancels_one: Bool,
) {
  var world = World {}, state = State {}
  if cancels_one { world.act(:cancel(:anns_mugs)) }
  world.act(:scan(:a, none))
  for (from, to, count) in moves { world.allege(:anns_mugs, from, to, count * count) }

  place(edit state, "1")
  for message in world.messages {
    (before, held) = (units_of(state, :anns_mugs), item_of(state, :anns_mugs).held)
    expect post(edit state, message)
    newly_held =
      item_of(state, :anns_mugs).held.sum(move => move.quantity) - held.sum(move => move.quantity)
    if message.event.value.move() is some((_, _, [share])) and newly_held == share.quantity {
      expect stages_by_place(units_of(state, :anns_mugs)) == stages_by_place(before)
    }
  }
}

test "once every message is in, what's delivered is right, unless too much had been told already" (
  steps: List<MugStep>,
  seed: u64,
) {
  var world = World {}, rng = random.new(seed)
  for step in steps.first_items(20) { world.act_on_mugs(step) }
  real = world.units_of(:anns_mugs)

  for _ in 0..5 {
    var state = State {}, told = 0
    place(edit state, "1")
    rng.shuffle(edit world.messages)
    for message in world.messages {
      told = count(units_of(state, :anns_mugs), :delivered)
      expect post(edit state, message)
    }

    traced = units_of(state, :anns_mugs)
    expect count(traced, :delivered) == max(told, count(real, :delivered))
    expect places(traced) == places(real)
    if told <= count(real, :delivered) { expect stages_by_place(traced) == stages_by_place(real) }
  }
}
