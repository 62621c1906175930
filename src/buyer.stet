// What a buyer sees: their order, item by item.
import format
import json { Json }
import server/http { Request }
import server/verbs { Verbs }
import ./access { Buyer, Who }
import ./item { Item, Line }
import ./state { database }
import ./terms { Id }
import ./units { Due, Tally }

pub fn add_routes(edit router: http.Router<Who>) { router.read("GET /order", show) }

data OrderView is Json { id: Id, items: List<ItemView> }
data ItemView is Json { line: format.Flat<Line>, units: Tally, expected: List<Due> }

fn view_of(item: Item) -> ItemView {
  // What the buyer is shown adds up to what was ordered.
  claim result.units.waiting + result.units.shipped + result.units.delivered + result.units.canceled
    == item.units.ordered

  lots = item.units.lots
  ItemView {
    line: format.Flat(item.line),
    units: units.tally(lots),
    expected: units.schedule(lots),
  }
}

fn show(buyer: Buyer, request: Request) -> OrderView {
  database.read(request, state => {
    order = state.orders.get(buyer.order) else panic("a key is only issued for a placed order")
    OrderView { id: buyer.order, items: order.items.map(item => view_of(item)) }
  })
}
