import server/scenarios { count_writes_containing, write }
import ./drafts { backordered, jan }
import ./scenes { buyer_of, days, gift_line, line, post_order, say, shop, with_server, worker }

with scenarios

test "a buyer's key opens their own order, and nothing of the shop's" {
  with_server(() => {
    _ = post_order("1001", [line("mug", 3)])
    _ = post_order("1002", [line("lamp", 1)])
    ann = buyer_of("1001")
    expect ann.get("/order").text_at("items.0.name") == "Blue mug"
    expect ann.post("/keys", `{"role":"buyer","order":"1002"}`).status() == 403
    expect worker("carrier", "swift").get("/order").status() == 403
  })
}

test "a key stops working once it's replaced or revoked" {
  with_server(() => {
    _ = post_order("1001", [line("mug", 3)])
    (first, second) = (buyer_of("1001"), buyer_of("1001"))
    expect first.get("/order").status() == 401 and second.get("/order").status() == 200
    expect shop().delete("/keys/buyer:1001").status() == 204
    expect second.get("/order").status() == 401
    expect shop().delete("/keys/buyer:1001").status() == 404
  })
}

test "a reader's key is only issued for an order or a gift that exists" {
  with_server(() => {
    expect shop().post("/keys", `{"role":"buyer","order":"1001"}`).status() == 404
    _ = post_order("1001", [gift_line("mug", 1, "bo")])
    expect shop().post("/keys", `{"role":"recipient","order":"1001","gift_for":"cy"}`).status()
      == 404
    expect shop().post("/keys", `{"role":"recipient","order":"1001","gift_for":"bo"}`).status()
      == 201
  })
}

test "a key itself is never written to the disk" {
  with_server(() => {
    key = shop().post("/keys", `{"role":"agent","name":"samantha"}`).text_at("key")
    expect count_writes_containing("samantha") > 0 and count_writes_containing(key) == 0
  })
}

test "a message isn't saved if its key is revoked or replaced while it's still arriving" {
  fate = each("kept", "revoked", "replaced")
  with_server(() => {
    _ = post_order("1001", [line("mug", 1)])
    key = shop().post("/keys", `{"role":"warehouse","name":"depot"}`).text_at("key")
    event = backordered("1001", "mug", 12)
    body = event.body("m", "2027-01-03T01:00:00Z")
    headers = "POST /messages HTTP/1.1\r\nhost: localhost\r\nauthorization: Bearer {key}\r\n"
      + "content-type: application/json\r\ncontent-length: {body.size}\r\n\r\n"

    // The server signs the warehouse in, and waits for the rest of the body.
    expect write("depot", headers + body[..1], 1s)[0].end is :gave_up
    if fate == "revoked" {
      expect shop().delete("/keys/warehouse:depot").status() == 204
    }

    if fate == "replaced" { _ = worker("warehouse", "depot") }
    reply = copy write("depot", body[1..], 1s)[0]

    if fate == "kept" {
      expect reply.status() == 201 and days(buyer_of("1001")) == [(12, 1)]
    } else {
      // Only `check_caller` gives this code, so the request had got past its sign-in.
      expect reply.status() == 401 and reply.text_at("error") == "key_revoked"
      expect days(buyer_of("1001")) == [(8, 1)]
      expect say(worker("warehouse", "depot"), "m", jan(3, 1), event).status() == 201
    }
  })
}
