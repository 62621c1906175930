// What a buyer sees: their order, item by item.
import format
import json { Json }
import server/http { Request }
import server/verbs { Verbs }
import ./access { Buyer, Who }
import ./item { Item, Line }
import ./news { Change }
import ./paging { Wanted }
import ./state { database, ItemUpdate }
import ./terms { Id, Words }
import ./units { Due, Tally }

pub fn add_routes(edit router: http.Router<Who>) {
  router.read("GET /order", show)
  router.read("GET /order/updates", list_updates)
}

data OrderView is Json { id: Id, items: List<ItemView> }
data ItemView is Json { line: format.Flat<Line>, units: Tally, expected: List<Due> }

fn view_of(item: Item) -> ItemView {
  // What the buyer is shown adds up to what was ordered.
  claim result.units.waiting + result.units.shipped + result.units.delivered + result.units.canceled
    == item.units.ordered

  lots = item.units.lots
  ItemView {
    line: format.Flat(item.line),
    units: units.tally(lots),
    expected: units.schedule(lots),
  }
}

fn show(buyer: Buyer, request: Request) -> OrderView {
  database.read(request, state => {
    order = state.orders.get(buyer.order) else panic("a key is only issued for a placed order")
    OrderView { id: buyer.order, items: order.items.map(item => view_of(item)) }
  })
}

data Updates is Json { updates: List<Update> }

data Update is Json {
  number: Int,
  at: Moment,
  item: Id,
  change: format.Flat<Change>,
  text: Text,
  reason: Words?,
}

fn list_updates(buyer: Buyer, request: Request, wanted: Wanted) -> Updates {
  database.read(request, state => {
    rows = state.buyer_updates.all().under(buyer.order).after((buyer.order, wanted.after))
    var updates = List<Update>()
    for row in rows.limit(wanted.limit) {
      ItemUpdate { told, item, change, reason } = row.value()
      number = row.key().1
      updates.push(Update {
        number,
        at: told.at,
        item,
        change: format.Flat(change),
        text: told.text,
        reason,
      })
    }

    Updates { updates }
  })
}
