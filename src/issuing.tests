import server/scenarios { count_writes_containing }
import ./scenes { buyer_of, gift_line, line, post_order, shop, with_server, worker }

with scenarios

test "a buyer's key opens their own order, and nothing of the shop's" {
  with_server(() => {
    _ = post_order("1001", [line("mug", 3)])
    _ = post_order("1002", [line("lamp", 1)])
    ann = buyer_of("1001")
    expect ann.get("/order").text_at("items.0.name") == "Blue mug"
    expect ann.post("/keys", `{"role":"buyer","order":"1002"}`).status() == 403
    expect worker("carrier", "swift").get("/order").status() == 403
  })
}

test "a key stops working once it's replaced or revoked" {
  with_server(() => {
    _ = post_order("1001", [line("mug", 3)])
    (first, second) = (buyer_of("1001"), buyer_of("1001"))
    expect first.get("/order").status() == 401 and second.get("/order").status() == 200
    expect shop().delete("/keys/buyer:1001").status() == 204
    expect second.get("/order").status() == 401
    expect shop().delete("/keys/buyer:1001").status() == 404
  })
}

test "a reader's key is only issued for an order or a gift that exists" {
  with_server(() => {
    expect shop().post("/keys", `{"role":"buyer","order":"1001"}`).status() == 404
    _ = post_order("1001", [gift_line("mug", 1, "bo")])
    expect shop().post("/keys", `{"role":"recipient","order":"1001","gift_for":"cy"}`).status()
      == 404
    expect shop().post("/keys", `{"role":"recipient","order":"1001","gift_for":"bo"}`).status()
      == 201
  })
}

test "a key itself is never written to the disk" {
  with_server(() => {
    key = shop().post("/keys", `{"role":"agent","name":"samantha"}`).text_at("key")
    expect count_writes_containing("samantha") > 0 and count_writes_containing(key) == 0
  })
}
