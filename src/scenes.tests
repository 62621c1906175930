// Helpers for the tests that run the real server on a simulated network, disk and clock. Each scene
// starts on Monday 1 March 2027, just after 09:00 UTC.
import server/scenarios { Reply, TestClient, as_user }
import ./main

const shop_key = "the-key-of-the-shop-under-test"

pub fn with_server(scene: fn()) {
  scenarios.run(main.main, settings: ["SHOP_KEY={shop_key}"], scene)
}

pub fn shop() -> TestClient {
  as_user("shop").with_header("authorization", "Bearer {shop_key}")
}

// Turns single quotes into double ones, so that JSON can be written with holes in it.
pub fn quoted(text: Str) -> Text { text.replace("'", `"`) }

// A line of an order, which is promised for Friday 5 March.
pub fn line(item: Str, quantity: Int) -> Text {
  quoted("\{'item':'{item}','name':'Blue {item}','quantity':{quantity},")
    + quoted("'unit_price_cents':1250,'promised':'2027-03-05'}")
}

pub fn post_order(id: Str, lines: [Text]) -> Reply {
  shop().post("/orders", quoted("\{'id':'{id}','items':[{lines.join(",")}]}"))
}

pub fn gift_line(item: Str, quantity: Int, gift_for: Str) -> Text {
  line(item, quantity).replace("}", quoted(",'gift_for':'{gift_for}'}"))
}

// Has the shop issue a key, and returns a client that holds it.
fn with_key(name: Str, holder: Str) -> TestClient {
  key = shop().post("/keys", quoted(holder)).text_at("key")
  as_user(name).with_header("authorization", "Bearer {key}")
}

pub fn buyer_of(order: Str) -> TestClient {
  with_key("buyer-{order}", "\{'role':'buyer','order':'{order}'}")
}

// `role` is "warehouse", "carrier" or "agent".
pub fn worker(role: Str, name: Str) -> TestClient {
  with_key(name, "\{'role':'{role}','name':'{name}'}")
}

// Posts a message about something that happened at `hour` o'clock on the day before the scene.
pub fn say(sender: TestClient, id: Str, hour: Int, event: Str) -> Reply {
  sender.post(
    "/messages",
    quoted("\{'id':'{id}','at':'2027-02-28T{hour.zero_pad(2)}:00:00Z',{event}}"),
  )
}

pub fn canceled(order: Str, item: Str, quantity: Int) -> Text {
  "'type':'canceled','order':'{order}','item':'{item}','quantity':{quantity}"
}

// The waiting, shipped, delivered and canceled units of one of the buyer's items.
pub fn counts(buyer: TestClient, item: Int = 0) -> List<Int> {
  order = buyer.get("/order")
  ["waiting", "shipped", "delivered", "canceled"].map(
    stage => order.int_at("items.{item}.units.{stage}")
  )
}
