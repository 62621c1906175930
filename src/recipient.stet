// What a gift's recipient sees: when it's coming, and nothing of what it is.
import format
import json { Json }
import time { Date }
import server/http { Request }
import server/verbs { Verbs }
import ./access { Recipient, Who }
import ./gift { GiftNews, Status }
import ./paging { Wanted }
import ./state { database, GiftUpdate }
import ./units

pub fn add_routes(edit router: http.Router<Who>) {
  router.read("GET /gift", show)
  router.read("GET /gift/updates", list_updates)
}

data GiftView is Json { status: Status, expected: List<Date> }

fn show(recipient: Recipient, request: Request) -> GiftView {
  lots = database.read(request, state => {
    order = state.orders.get(recipient.order) else panic("a key is only issued for a placed order")
    order.lots_for(recipient.gift_for)
  })

  GiftView { status: gift.status(lots), expected: units.schedule(lots).map(due => due.day) }
}

data Updates is Json { updates: List<Update> }
data Update is Json { number: Int, at: Moment, news: format.Flat<GiftNews>, text: Text }

fn list_updates(recipient: Recipient, request: Request, wanted: Wanted) -> Updates {
  (order, gift_for) = (recipient.order, recipient.gift_for)
  database.read(request, state => {
    rows = state.gift_updates.all().under((order, gift_for)).after((order, gift_for, wanted.after))
    var updates = List<Update>()
    for row in rows.limit(wanted.limit) {
      GiftUpdate { told, news } = row.value()
      updates.push(Update {
        number: row.key().2,
        at: told.at,
        news: format.Flat(news),
        text: told.text,
      })
    }

    Updates { updates }
  })
}
