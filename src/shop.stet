// The shop's routes for its orders.
import error
import json { Json }
import server/http { Request, Response }
import server/verbs { Verbs }
import ./access { Shop, Who }
import ./order { Lines, Order }
import ./state { database }
import ./terms { Id }

pub fn add_routes(edit router: http.Router<Who>) { router.write("POST /orders", place) }

data NewOrder is Json { id: Id, items: Lines }
data Placed is Json { id: Id }

fn place(shop: Shop, request: Request, new: NewOrder) -> Response {
  codes = Set.of(new.items.map(line => copy line.item))
  error.check(codes.size == new.items.size, "an item is listed twice", code: "repeated_item")

  database.write(request, shop.caller, (state, _) => {
    if state.orders.get(new.id) is some(order) {
      if order.lines != new.items { fail error.conflict("that id is in use", code: "id_reused") }
      return http.json_of(200, Placed { id: new.id })
    }

    state.orders.insert(new.id, Order { lines: new.items })
    http.json_of(201, Placed { id: new.id })
  })
}
