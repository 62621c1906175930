// What the scripts use to start the built server and call it.
import exec
import json { Json }
import settings
import web

const shop_key: Literal = "the-key-of-the-shop-under-test"

pub data Parcel is Json { carrier: Text, tracking: Text }
pub data Share is Json { order: Text, item: Text, quantity: Int }

pub data Line is Json {
  item: Text,
  name: Text,
  quantity: Int = 9_999,
  unit_price_cents: Int = 1_000_000_000_000,
  promised: Text = "2020-03-05",
  gift_for: Text,
}

pub fn long(name: Str) -> Text { name.pad_start(64, 'x') }

pub fn parcel(tracking: Str) -> Parcel {
  Parcel { carrier: long("swift"), tracking: long(tracking) }
}

pub fn start() -> exec.Child {
  program = settings.program("PROGRAM") else panic("PROGRAM isn't set")
  options = exec.Start {
    output: :pipe,
    settings: [exec.EnvVar { name: "SHOP_KEY", value: "{shop_key}" }],
    overrides: exec.any_environment(),
  }

  :started(server) = exec.start(program, options) else panic("the server didn't start")
  if Exec.stream(server, :output)?.next() is none { panic("the server didn't start") }
  server
}

pub fn stop(take server: exec.Child) {
  if exec.stop(server, :term, 30s) is not :exited(0) { panic("the server didn't stop cleanly") }
}

fn client(key: Str) -> web.Client {
  url = settings.url("URL") else panic("URL isn't set")
  web.Client { site: web.site(url), auth: web.bearer_from_secret(copy key, url), timeout: 60s }
}

pub fn as_shop() -> web.Client { client(shop_key) }

// Each of the clients below has a new key, which replaces any that its holder had.
fn with_key(role: Str, take holder: json.Writer) -> web.Client {
  issued = as_shop().post_json<json.Tree>("/keys", holder.put("role", role).finish())
  client(issued.at("key").text())
}

pub fn as_depot() -> web.Client { with_key("warehouse", json.object().put("name", "depot")) }

pub fn as_swift() -> web.Client {
  with_key("carrier", json.object().put("name", long("swift")))
}

pub fn as_agent() -> web.Client { with_key("agent", json.object().put("name", "sam")) }
pub fn as_buyer(order: Str) -> web.Client { with_key("buyer", json.object().put("order", order)) }

pub fn as_recipient(order: Str, gift_for: Str) -> web.Client {
  with_key("recipient", json.object().put("order", order).put("gift_for", gift_for))
}

// It's dated on that `day` of January 2020.
pub fn message(id: Str, kind: Str, day: Int = 1) -> json.Writer {
  json.object().put("id", id).put("at", "2020-01-{day.zero_pad(2)}T00:00:00Z").put("type", kind)
}

pub fn send(sender: web.Client, body: json.Whole) {
  _ = sender.post_json<json.Tree>("/messages", body)
}

pub fn place(shop: web.Client, order: Str, items: List<Line>) {
  _ = shop.post_json<json.Tree>(
    "/orders",
    json.object().put("id", order).put("items", items).finish(),
  )
}

pub fn confirm(shop: web.Client, reader: Str, version: Int) {
  sent = json.object().put("reader", reader).put("version", version).finish()
  _ = shop.post_json<json.Tree>("/outbox/sent", sent)
}

pub fn expect_size(reader: web.Client, path: Url, list: Str, size: Int) {
  found = reader.get_json<json.Tree>(path).at(list).items().count()
  if found != size { panic("there are {found} {list}, and not {size}") }
}

pub fn repacking(id: Str, from: Str, to: Str, day: Int = 1) -> json.Writer {
  message(id, "repacked", day).put("from", parcel(from)).put("to", parcel(to))
}

// It has the longest note.
pub fn delay(sender: web.Client, id: Str, tracking: Str, expected: Str) {
  body = message(id, "delayed").put("parcel", parcel(tracking)).put("expected", expected)
  send(sender, body.put("note", "r".repeat(200)).finish())
}

// Checks the waiting, shipped and delivered units of each of the order's items, and that none of
// them is disputed.
pub fn expect_units(agent: web.Client, order: Str, counts: [Int]) {
  for item in agent.get_json<json.Tree>("/orders/{order}").at("items").items() {
    found = ["waiting", "shipped", "delivered"].map(stage => item.at("units").at(stage).int())
    if found != counts { panic("an item has the units {found}") }
    for lot in item.at("lots").items() {
      if lot.at("is_disputed").bool() { panic("a unit is disputed") }
    }
  }
}
