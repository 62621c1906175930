// Helpers for the tests that run the real server on a simulated network, disk and clock. Each scene
// starts on Monday 1 March 2027, just after 09:00 UTC, and tells of that January.
import json { Json }
import server/scenarios { Reply, TestClient, as_user }
import ./main
import ./units { Due }

pub const shop_key = "the-key-of-the-shop-under-test"

pub fn with_server(scene: fn()) {
  scenarios.run(main.main, settings: ["SHOP_KEY={shop_key}"], scene)
}

pub fn shop() -> TestClient {
  as_user("shop").with_header("authorization", "Bearer {shop_key}")
}

// Turns single quotes into double ones, so that JSON can be written with holes in it.
pub fn quoted(text: Str) -> Text { text.replace("'", `"`) }

// It's kept apart from the server's own type, so that a renamed field would be noticed.
pub data OrderLine is Json {
  item: Text,
  name: Text,
  quantity: Int = 1,
  unit_price_cents: Int = 1250,
  promised: Text = "2027-01-08",  // a Friday
  gift_for: Text? = none,
}

pub fn line(item: Str, quantity: Int) -> OrderLine {
  OrderLine { item, name: "Blue {item}", quantity }
}

pub fn gift_line(item: Str, quantity: Int, gift_for: Str) -> OrderLine {
  OrderLine { ..line(item, quantity), gift_for }
}

pub fn post_order(id: Str, lines: List<OrderLine>) -> Reply {
  shop().post("/orders", json.object().put("id", id).put("items", lines).finish())
}

// Has the shop issue a key, and returns a client that holds it.
fn with_key(name: Str, holder: Str) -> TestClient {
  key = shop().post("/keys", quoted(holder)).text_at("key")
  as_user(name).with_header("authorization", "Bearer {key}")
}

pub fn buyer_of(order: Str) -> TestClient {
  with_key("buyer-{order}", "\{'role':'buyer','order':'{order}'}")
}

pub fn recipient_of(order: Str, gift_for: Str) -> TestClient {
  with_key(gift_for, "\{'role':'recipient','order':'{order}','gift_for':'{gift_for}'}")
}

// `role` is "warehouse", "carrier" or "agent".
pub fn worker(role: Str, name: Str) -> TestClient {
  with_key(name, "\{'role':'{role}','name':'{name}'}")
}

// Posts a message about something that happened at `hour` o'clock on the day before the scene.
pub fn say(sender: TestClient, id: Str, hour: Int, event: Str) -> Reply {
  sender.post(
    "/messages",
    quoted("\{'id':'{id}','at':'2027-01-03T{hour.zero_pad(2)}:00:00Z',{event}}"),
  )
}

pub fn canceled(order: Str, item: Str, quantity: Int) -> Text {
  "'type':'canceled','order':'{order}','item':'{item}','quantity':{quantity}"
}

// The waiting, shipped, delivered and canceled units of one of the buyer's items.
pub fn counts(buyer: TestClient, item: Int = 0) -> List<Int> {
  order = buyer.get("/order")
  ["waiting", "shipped", "delivered", "canceled"].map(
    stage => order.int_at("items.{item}.units.{stage}")
  )
}

// A parcel of the carrier "swift".
pub fn parcel(tracking: Str) -> Text { "\{'carrier':'swift','tracking':'{tracking}'}" }

// Each is an order, an item and a quantity.
pub type Shares = List<(Text, Text, Int)>

fn contents(shares: Shares) -> Text {
  lines = shares.map(((order, item, n)) => "\{'order':'{order}','item':'{item}','quantity':{n}}")
  "'contents':[{lines.join(",")}]"
}

// Every `day` is in January 2027.
fn date(day: Int) -> Text { "2027-01-{day.zero_pad(2)}" }
fn expected(day: Int) -> Text { "'expected':'{date(day)}'" }

pub fn packed(tracking: Str, shares: Shares, day: Int = 8) -> Text {
  "'type':'packed','parcel':{parcel(tracking)},{contents(shares)},{expected(day)}"
}

pub fn repacked(from: Str, to: Str, shares: Shares, day: Int = 8) -> Text {
  "'type':'repacked','from':{parcel(from)},'to':{parcel(to)},{contents(shares)},{expected(day)}"
}

pub fn unpacked(from: Str, shares: Shares, day: Int = 8) -> Text {
  "'type':'unpacked','from':{parcel(from)},{contents(shares)},{expected(day)}"
}

pub fn lost(from: Str, shares: Shares, day: Int = 8) -> Text {
  "'type':'lost','from':{parcel(from)},{contents(shares)},{expected(day)}"
}

pub fn backordered(order: Str, item: Str, day: Int) -> Text {
  "'type':'backordered','order':'{order}','item':'{item}',{expected(day)}"
}

pub fn scanned(tracking: Str, day: Int? = none) -> Text {
  "'type':'scanned','parcel':{parcel(tracking)}" + (day.map(it => ",{expected(it)}") else "")
}

pub fn delayed(tracking: Str, day: Int) -> Text { delayed_to(tracking, date(day)) }

pub fn delayed_to(tracking: Str, any_date: Str) -> Text {
  "'type':'delayed','parcel':{parcel(tracking)},'expected':'{any_date}'"
}

pub fn delivered(tracking: Str) -> Text { "'type':'delivered','parcel':{parcel(tracking)}" }

pub fn noted(event: Str, note: Str) -> Text { "{event},'note':{json.quote(note)}" }

// A warehouse and the carrier "swift", who number their messages and expect them to be accepted.
pub type Partners { pub depot: TestClient, pub swift: TestClient, sent: Int = 0 }

pub fn partners() -> Partners {
  Partners { depot: worker("warehouse", "depot"), swift: worker("carrier", "swift") }
}

pub fn Partners.warehouse(edit self, hour: Int, event: Str) {
  @sent += 1
  expect say(@depot, "m{@sent}", hour, event).status() == 201
}

pub fn Partners.carrier(edit self, hour: Int, event: Str) {
  @sent += 1
  expect say(@swift, "m{@sent}", hour, event).status() == 201
}

// The days on which one of the buyer's items is expected, each with its quantity.
pub fn days(buyer: TestClient, item: Int = 0) -> List<(Int, Int)> {
  dues = json.decode<List<Due>>(buyer.get("/order").json_at("items.{item}.expected"))
  dues.map(due => (Int(due.day.day), due.quantity))
}

// The text of each update so far, which by default are a buyer's.
pub fn story(reader: TestClient, path: Str = "/order/updates") -> List<Text> {
  reply = reader.get(path)
  List.filled_by(reply.int_at("updates.size"), n => reply.text_at("updates.{n}.text"))
}
