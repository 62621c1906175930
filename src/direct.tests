// Helpers for the tests that give the orders and messages of world.tests straight to a State, with
// no server.
import server/saved_state
import ./intake
import ./item { Item, Line }
import ./message { Message }
import ./parcel { Parcel }
import ./samples { hour, place_of }
import ./state { State }
import ./terms { Id, Words }
import ./world { Thing, Unit, World, all_days, count, lines_of }

pub fn place(edit state: State, order: Str) { place_lines(edit state, order, lines_of(order)) }

pub fn place_lines(edit state: State, order: Str, lines: [Line]) {
  _ = intake.place(edit state, saved_state.fake_tx("shop", hour(9)), order, lines)
}

// What the state would be if the message were posted. It fails if the message would be refused.
pub fn after_posting(state: State, message: Message) -> State {
  var after = copy state
  _ = intake.accept(edit after, saved_state.fake_tx("sender", hour(48)), message)
  after
}

// Returns false, and changes nothing, if the message is refused.
pub fn post(edit state: State, message: Message) -> Bool {
  state = after_posting(state, message) catch _ { return false }
  true
}

// For a history that may be shuffled, in which only a cancellation can be refused.
pub fn offer(edit state: State, message: Message) {
  expect post(edit state, message) or message.event.value is :canceled(_)
}

pub fn item_of(state: State, thing: Thing) -> Item {
  order = state.orders.get(thing.order) else panic("it was placed")
  order.items.first_where(item => item.line.item == thing.item) else panic("it was ordered")
}

// The service's lots, as one record for each unit.
pub fn units_of(state: State, thing: Thing) -> List<Unit> {
  item_of(state, thing).units.lots.flat_map(lot => {
    unit = Unit { thing, place: place_of(lot.parcel), stage: lot.stage, day: lot.day.day }
    List.filled(lot.units, unit)
  })
}

// Until an order is placed, its units are as they'll be ordered.
pub fn all_units(state: State) -> List<Unit> {
  Thing.all.flat_map(thing => {
    if state.orders.has(thing.order) { units_of(state, thing) } else { World {}.units_of(thing) }
  })
}

// Checks that a buyer who has only read their updates knows what the service does.
pub fn expect_whole_story(state: State, thing: Thing) {
  var days = List.filled(thing.quantity, thing.promised), delivered = 0, canceled = 0
  for update in state.buyer_updates.all().under(thing.order).values() {
    if update.item != thing.item { continue }
    match update.change {
      :delivered(it) => delivered += it.quantity
      :canceled(it) => canceled += it.quantity
      :delayed(it) | :earlier(it) => for _ in 0..it.quantity {
        days[days.find(it.was.day) else panic("no unit was expected then")] = it.now.day
      }
      :shipped(_) | :waiting_again(_) => {}
    }
  }

  units = units_of(state, thing)
  expect days.sorted() == all_days(units)
  expect delivered == count(units, :delivered) and canceled == count(units, :canceled)
}

// A plain model of the reason for any delay that this entry of the trail caused.
pub fn reason_in(state: State, entry: Int) -> Words? {
  message = try (try state.trail.get(entry)).message()
  match message.event.value {
    :delayed(it) => if state.orders_listed(it.parcel, entry).size > 1 { none } else { it.note }
    :backordered(it) => it.note
    else => none
  }
}

// Those that the moves into or out of the parcel had listed before this entry.
fn State.orders_listed(self, parcel: Parcel, entry: Int) -> Set<Id> {
  var orders = Set<Id>()
  for earlier in @trail.all().values()[..entry - 1] {
    message = earlier.message() else continue
    (from, to, contents) = message.event.value.move() else continue
    if from == parcel or to == parcel { orders.extend(contents.map(share => copy share.order)) }
  }

  orders
}
