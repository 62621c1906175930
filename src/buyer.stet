// What a buyer sees: their order, item by item.
import json { Json }
import server/http { Request }
import server/verbs { Verbs }
import ./access { Buyer, Who }
import ./order { Line }
import ./state { database }
import ./terms { Id }

pub fn add_routes(edit router: http.Router<Who>) { router.read("GET /order", show) }

data OrderView is Json { id: Id, items: List<Line> }

fn show(buyer: Buyer, request: Request) -> OrderView {
  database.read(request, state => {
    order = state.orders.get(buyer.order) else panic("a key is only issued for a placed order")
    OrderView { id: buyer.order, items: order.lines }
  })
}
