import server/scenarios { Reply }
import ./january { Cast, mugs, order_mugs }
import ./scenes {
  backordered, canceled, delayed, delivered, gift_line, line, packed, partners, post_order, quoted,
  repacked, scanned, shop, story, with_server,
}

with scenarios

const buyer = "buyer:1001"
const bo = "recipient:1001:bo"

data Mail is Json { reader: Text, version: Int, updates: List<Sentence>, expected: List<Text> }
data Sentence { text: Text }

fn fetch(query: Str = "") -> List<Mail> {
  json.decode<List<Mail>>(shop().get("/outbox{query}").json_at("notices"))
}

fn listed(query: Str = "") -> List<Text> { fetch(query).map(mail => copy mail.reader) }

fn mail_for(reader: Str) -> Mail {
  fetch().first_where(mail => mail.reader == reader) else panic("that reader has no notice")
}

fn says(reader: Str) -> List<Text> { mail_for(reader).updates.map(update => copy update.text) }

fn Cast.ship_one(self) {
  @pack_one()
  @tell("02T01:00:00", scanned("A"))
}

test "each reader has one notice, however often the day has changed" {
  with_server(() => {
    cast = order_mugs(1)
    expect shop().get("/outbox").body == `{"notices":[]}`
    cast.ship_one()
    for (at, day) in [("03", 9), ("04", 12), ("05", 11)] { cast.tell(at, delayed("A", day)) }

    outbox = shop().get("/outbox")
    expect says(buyer) == ["Mug: shipped.", "Mug: delayed from Fri 8 Jan to Mon 11 Jan."]
    expect says(bo)
      == ["A gift is on its way to you.", "Your gift is delayed from Fri 8 Jan to Mon 11 Jan."]
    expect fetch().all(mail => mail.expected == ["2027-01-11"])
    expect outbox.json_at("notices.0.updates.0")
      == `{"type":"shipped","item":"mug","text":"Mug: shipped.","quantity":1}`
    expect outbox.json_at("notices.1.updates.1")
      == `{"type":"delayed","text":"Your gift is delayed from Fri 8 Jan to Mon 11 Jan.",`
        + `"was":"2027-01-08","now":"2027-01-11","is_whole_gift":true}`
    expect listed() == [buyer, bo] and shop().get("/outbox").body == outbox.body
  })
}

test "a mug that's delayed and then delivered is only said to be delivered" {
  with_server(() => {
    cast = order_mugs(1)
    cast.ship_one()
    cast.tell("03", delayed("A", 12))
    cast.tell("04", delivered("A"))
    expect says(buyer) == ["Mug: delivered."]
    expect says(bo) == ["Your gift has arrived, and there's no more to wait for."]
    expect fetch().all(mail => mail.expected.is_empty())
  })
}

test "nobody first hears of a gift by its backorder or cancellation" {
  with_server(() => {
    cast = order_mugs(1)
    cast.tell("02", backordered("1001", "mug", 15))
    expect listed() == [buyer] and says(buyer) == ["Mug: delayed from Fri 8 Jan to Fri 15 Jan."]
    cast.tell("03", canceled("1001", "mug", 1))
    expect listed() == [buyer] and says(buyer) == ["Mug: canceled."]
    expect story(cast.recipient, "/gift/updates")
      == ["Your gift is delayed from Fri 8 Jan to Fri 15 Jan.", "Your gift is no longer coming."]
  })
}

test "a version doesn't move for a repacking, or for someone else's items" {
  with_server(() => {
    _ = post_order("1001", [line("hat", 1), gift_line("mug", 2, "bo")])
    var world = partners()
    world.warehouse(1, packed("A", mugs(2)))
    world.carrier(2, scanned("A"))
    fetched = fetch()
    world.warehouse(3, repacked("A", "B", mugs(1)))
    expect fetch() == fetched
    world.warehouse(4, backordered("1001", "hat", 9))
    expect mail_for(bo) == fetched[1]
    expect says(buyer)
      == ["Blue hat: delayed from Fri 5 Mar to Tue 9 Mar.", "Blue mug (2 of 2): shipped."]
  })
}

test "notices come in byte order, even of orders that are placed after their messages" {
  with_server(() => {
    orders: List<Text> = ["a", "1", "B", "10"]
    var world = partners()
    world.warehouse(1, packed("A", orders.map(order => (copy order, "mug", 1))))
    world.carrier(2, scanned("A"))
    for order in orders { _ = post_order(order, [gift_line("mug", 1, "bo")]) }

    expect listed("?after=&limit=4") == ["buyer:1", "buyer:10", "buyer:B", "buyer:a"]
    expect listed("?after=buyer:a&limit=2") == ["recipient:10:bo", "recipient:1:bo"]
    expect listed("?after=recipient:C:nobody") == ["recipient:a:bo"]
    expect listed("?after=c{"x".repeat(30_000)}").size == 4
    for limit in [0, 201] { expect shop().get("/outbox?limit={limit}").status() == 400 }
  })
}
