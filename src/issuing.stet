// The shop's routes for giving out keys and taking them back.
import codec
import error
import json { Json }
import server/auth
import server/http { Request, Response }
import server/verbs { Verbs }
import ./access { Shop, Who }
import ./holder { Holder }
import ./state { database, IssuedKey, State }

pub fn add_routes(edit router: http.Router<Who>) {
  router.write("POST /keys", issue)
  router.write("DELETE /keys/:holder", revoke)
}

data Issued is Json { holder: Text }

// A holder has one key, so this replaces any that they had.
fn issue(shop: Shop, request: Request, holder: Holder) -> Response {
  token = auth.new_token()
  response = database.write(request, shop.caller, (state, _) => {
    if not can_have_key(state, holder) { fail error.not_found("there's no such order or gift") }
    state.keys.put(holder.id(), IssuedKey { holder, hash: codec.hex(token.hash) })
    http.json_of(201, Issued { holder: holder.id() })
  })

  response.with_token("key", token)
}

// A reader's key is only issued once there's something to read, so that one with a mistyped number
// can't open a stranger's order later.
fn can_have_key(state: State, holder: Holder) -> Bool {
  match holder {
    :warehouse(_) | :carrier(_) | :agent(_) => true
    :buyer(it) => state.orders.has(it.order)
    :recipient(gift) => {
      order = state.orders.get(gift.order) else return false
      order.recipients().has(gift.gift_for)
    }
  }
}

fn revoke(shop: Shop, request: Request, holder: Str) -> Response {
  database.write(request, shop.caller, (state, _) => {
    if not state.keys.has(holder) { fail error.not_found() }
    state.keys.remove(holder)
    http.empty(204)
  })
}
