// What a gift's recipient sees: when it's coming, and nothing of what it is.
import format
import json { Json }
import time { Date }
import server/http { Request }
import server/verbs { Verbs }
import ./access { Recipient, Who }
import ./gift { GiftNews, Status }
import ./holder { Gift }
import ./paging { Wanted }
import ./state { database, GiftUpdate, State }
import ./units

pub fn add_routes(edit router: http.Router<Who>) {
  router.read("GET /gift", show)
  router.read("GET /gift/updates", list_updates)
}

// The privacy checks cover `view_of` and `updates_of`, so keep logic out of the handlers.
fn show(recipient: Recipient, request: Request) -> GiftView {
  database.read(request, state => view_of(state, recipient.gift))
}

fn list_updates(recipient: Recipient, request: Request, wanted: Wanted) -> Updates {
  database.read(request, state => updates_of(state, recipient.gift, wanted))
}

pub data GiftView is Json { status: Status, expected: List<Date> }

pub fn view_of(state: State, theirs: Gift) -> GiftView {
  order = state.orders.get(theirs.order) else panic("a key is only issued for a placed order")
  lots = order.lots_for(theirs.gift_for)
  GiftView { status: gift.status(lots), expected: units.schedule(lots).map(due => due.day) }
}

pub data Updates is Json { updates: List<Update> }
pub data Update is Json { number: Int, at: Moment, news: format.Flat<GiftNews>, text: Text }

pub fn updates_of(state: State, theirs: Gift, wanted: Wanted) -> Updates {
  Gift { order, gift_for } = theirs
  rows = state.gift_updates.all().under((order, gift_for)).after((order, gift_for, wanted.after))
  var updates = List<Update>()
  for row in rows.limit(wanted.limit) {
    GiftUpdate { told, news } = row.value()
    updates.push(Update {
      number: row.key().2,
      at: told.at,
      news: format.Flat(news),
      text: told.text,
    })
  }

  Updates { updates }
}
