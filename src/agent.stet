// What a support agent sees: where every unit is, every message, and what each reader was told.
import error
import format
import json { Json }
import time { Date }
import server/http { Request }
import server/verbs { Verbs }
import ./access { Agent, Who }
import ./item { Item, Line }
import ./mailing
import ./message { Event, Message }
import ./moves { Move }
import ./paging { Wanted }
import ./parcel { Parcel }
import ./state { database, Entry, State }
import ./terms { Id }
import ./units { Lot, Stage, Tally }

pub fn add_routes(edit router: http.Router<Who>) {
  router.read("GET /orders/:id", show_order)
  router.read("GET /orders/:id/trail", show_order_trail)
  router.read("GET /parcels/:carrier/:tracking/trail", show_parcel_trail)
}

// `unknown_items` are the codes that a warehouse gave for this order, and that aren't in it.
data OrderView is Json {
  id: Id,
  items: List<ItemView>,
  unknown_items: List<Id>,
  unsent: List<Text>,
}

data ItemView is Json {
  line: format.Flat<Line>,
  units: Tally,
  lots: List<LotView>,
  held: List<Move>,
}

// A disputed lot was called delivered, and a later message moved it to somewhere that isn't.
data LotView is Json {
  quantity: Int,
  stage: Stage,
  parcel: Parcel?,
  expected: Date?,
  is_disputed: Bool,
}

fn show_order(_: Agent, request: Request, id: Id) -> OrderView {
  database.read(request, state => {
    order = error.found(state.orders.get(id))
    var named = Set<Id>()
    for event in events_naming(state, id) { named.extend(event.items_of(id)) }
    OrderView {
      id,
      items: order.items.map(item => item_view(state, item)),
      unknown_items: named.difference(Set.of(order.lines().map(line => copy line.item))).keys(),
      unsent: mailing.unsent(state, order),
    }
  })
}

fn item_view(state: State, item: Item) -> ItemView {
  ItemView {
    line: format.Flat(item.line),
    units: units.tally(item.units.lots),
    lots: item.units.lots.map(lot => lot_view(state, lot)),
    held: item.held,
  }
}

fn lot_view(state: State, lot: Lot) -> LotView {
  parcel_arrived = lot.parcel is some(parcel) and state.progress(parcel).delivered_at is not none
  LotView {
    quantity: lot.units,
    stage: lot.stage,
    parcel: lot.parcel,
    expected: if lot.stage.is_final() { none } else { lot.day },
    is_disputed: lot.stage is :delivered and not parcel_arrived,
  }
}

fn events_naming(state: State, id: Id) -> List<Event> {
  entries = state.trail.all_with_key(it => it.order, id).values()
  entries.filter_map(entry => entry.message().map(message => copy message.event.value))
}

data Trail is Json { entries: List<EntryView> }

// The entry for the order's placing has no message. A parcel's trail has no `told`.
data EntryView {
  number: Int,
  received_at: Moment,
  sender: Text,
  message: Message?,
  told: List<ToldView>?,
}

data ToldView { reader: Text, text: Text }

// This works before the order is placed, so that an agent can find messages with a mistyped number.
fn show_order_trail(_: Agent, request: Request, id: Id, wanted: Wanted) -> Trail {
  database.read(request, state => {
    if state.trail.count_by(it => it.order, id) == 0 { fail error.not_found() }
    entries = order_page(state, id, wanted).map(number => {
      entry = state.trail.get(number) else panic("the number came from the trail")
      entry_view(number, entry, told_by(state, id, number))
    })

    Trail { entries }
  })
}

// An order's trail has the entries that name it, and all those about any parcel that they name.
fn order_page(state: State, id: Id, wanted: Wanted) -> List<Int> {
  var parcels = Set<Parcel>()
  for event in events_naming(state, id) { parcels.extend(event.parcels()) }

  Wanted { after, limit } = wanted
  var numbers =
    Set.of(state.trail.all_with_key(it => it.order, id).after(after).limit(limit).keys())
  for parcel in parcels {
    numbers.extend(
      state.trail.all_with_key(it => it.parcel, parcel).after(after).limit(limit).keys()
    )
  }

  copy numbers.keys().sorted().first_items(limit)
}

fn told_by(state: State, id: Id, entry: Int) -> List<ToldView> {
  var told = List<ToldView>()
  for row in state.buyer_updates.all_with_key(it => it.cause, (id, entry)) {
    told.push(ToldView { reader: "buyer", text: row.value().told.text })
  }

  for row in state.gift_updates.all_with_key(it => it.cause, (id, entry)) {
    told.push(ToldView { reader: "recipient:{row.key().1}", text: row.value().told.text })
  }

  told
}

fn show_parcel_trail(
  _: Agent,
  request: Request,
  carrier: Id,
  tracking: Id,
  wanted: Wanted,
) -> Trail {
  parcel = Parcel { carrier, tracking }
  database.read(request, state => {
    if state.trail.count_by(it => it.parcel, parcel) == 0 { fail error.not_found() }
    rows = state.trail.all_with_key(it => it.parcel, parcel).after(wanted.after).limit(wanted.limit)
    Trail { entries: rows.to_list().map(((number, entry)) => entry_view(number, entry, none)) }
  })
}

fn entry_view(number: Int, entry: Entry, take told: List<ToldView>?) -> EntryView {
  EntryView {
    number,
    received_at: entry.received_at,
    sender: entry.sender,
    message: entry.message(),
    told,
  }
}
