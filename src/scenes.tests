// Helpers for the tests that run the real server on a simulated network, disk and clock. Each scene
// starts on Monday 1 March 2027, just after 09:00 UTC, and tells of that January.
import codec
import json { Json }
import sha256
import server/scenarios { Reply, TestClient, as_user }
import ./drafts { Draft, quoted }
import ./main
import ./units { Due }

pub const shop_key = "the-key-of-the-shop-under-test"

pub fn with_server(scene: fn()) {
  scenarios.run(main.main, settings: ["SHOP_KEY={shop_key}"], scene)
}

pub fn shop() -> TestClient {
  as_user("shop").with_header("authorization", "Bearer {shop_key}")
}

// It's kept apart from the server's own type, so that a renamed field would be noticed.
pub data OrderLine is Json {
  item: Text,
  name: Text,
  quantity: Int = 1,
  unit_price_cents: Int = 1250,
  promised: Text = "2027-01-08",  // a Friday
  gift_for: Text? = none,
}

pub fn line(item: Str, quantity: Int) -> OrderLine {
  OrderLine { item, name: "Blue {item}", quantity }
}

pub fn gift_line(item: Str, quantity: Int, gift_for: Str) -> OrderLine {
  OrderLine { ..line(item, quantity), gift_for }
}

pub fn post_order(id: Str, lines: List<OrderLine>) -> Reply {
  shop().post("/orders", json.object().put("id", id).put("items", lines).finish())
}

// Has the shop issue a key, and returns a client that holds it.
fn with_key(name: Str, holder: Str) -> TestClient {
  key = shop().post("/keys", quoted(holder)).text_at("key")
  as_user(name).with_header("authorization", "Bearer {key}")
}

pub fn buyer_of(order: Str) -> TestClient {
  with_key("buyer-{order}", "\{'role':'buyer','order':'{order}'}")
}

pub fn recipient_of(order: Str, gift_for: Str) -> TestClient {
  with_key(gift_for, "\{'role':'recipient','order':'{order}','gift_for':'{gift_for}'}")
}

// `role` is "warehouse", "carrier" or "agent".
pub fn worker(role: Str, name: Str) -> TestClient {
  with_key(name, "\{'role':'{role}','name':'{name}'}")
}

// Posts a message from any sender, even one who has no right to.
pub fn say(sender: TestClient, id: Str, at: Moment, draft: Draft) -> Reply {
  sender.post("/messages", draft.body(id, "{at}"))
}

// A warehouse and the carrier "swift".
pub data Partners { depot: TestClient, swift: TestClient }

pub fn partners() -> Partners {
  Partners { depot: worker("warehouse", "depot"), swift: worker("carrier", "swift") }
}

// Posts a message from its usual sender.
pub fn Partners.post(self, id: Str, at: Moment, draft: Draft) -> Reply {
  match draft.sender {
    :warehouse => say(@depot, id, at, draft)
    :carrier => say(@swift, id, at, draft)
    :shop => say(shop(), id, at, draft)
  }
}

// The same for one that has to be accepted as new. Its id is a hash of what it says.
pub fn Partners.tell(self, at: Moment, draft: Draft) {
  id = codec.hex(sha256.sha256("{at} {draft.fields}"))
  expect @post(id, at, draft).status() == 201
}

// The waiting, shipped, delivered and canceled units of one of the buyer's items.
pub fn counts(buyer: TestClient, item: Int = 0) -> List<Int> {
  order = buyer.get("/order")
  ["waiting", "shipped", "delivered", "canceled"].map(
    stage => order.int_at("items.{item}.units.{stage}")
  )
}

// The days on which one of the buyer's items is expected, each with its quantity.
pub fn days(buyer: TestClient, item: Int = 0) -> List<(Int, Int)> {
  dues = json.decode<List<Due>>(buyer.get("/order").json_at("items.{item}.expected"))
  dues.map(due => (Int(due.day.day), due.quantity))
}

// The text of each update so far, which by default are a buyer's.
pub fn story(reader: TestClient, path: Str = "/order/updates") -> List<Text> {
  reply = reader.get(path)
  List.filled_by(reply.int_at("updates.size"), n => reply.text_at("updates.{n}.text"))
}
