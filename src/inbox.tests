import server/scenarios { anonymous, kill, start }
import ./drafts { Draft, canceled, jan }
import ./scenes { buyer_of, counts, line, post_order, say, shop, with_server }

with scenarios

test "an order survives a crash, and may be sent again but not changed" {
  with_server(() => {
    expect post_order("1001", [line("mug", 3)]).status() == 201
    kill()
    start([])
    expect post_order("1001", [line("mug", 3)]).status() == 200
    expect post_order("1001", [line("mug", 4)]).text_at("error") == "id_reused"
  })
}

test "an order that makes no sense is refused" {
  with_server(() => {
    expect post_order("1001", []).status() == 400
    expect post_order("1001", [line("mug", 0)]).status() == 400
    expect post_order("1001", [line("mug", 10_000)]).status() == 400
    expect post_order("10/01", [line("mug", 1)]).status() == 400
    expect post_order("1001", [line("mug", 1), line("mug", 2)]).text_at("error") == "repeated_item"
  })
}

test "a stranger can't place an order" {
  with_server(() => {
    expect anonymous().post("/orders", `{}`).status() == 401
    guess = anonymous().with_header("authorization", "Bearer [REDACTED]")
    expect guess.post("/orders", `{}`).status() == 401
  })
}

test "a cancellation counts once, however often it's sent" {
  with_server(() => {
    _ = post_order("1001", [line("mug", 3)])
    ann = buyer_of("1001")
    expect say(shop(), "c1", jan(3, 1), canceled("1001", "mug", 1)).status() == 201
    expect say(shop(), "c1", jan(3, 1), canceled("1001", "mug", 1)).status() == 200
    expect say(shop(), "c1", jan(3, 1), canceled("1001", "mug", 2)).text_at("error") == "id_reused"
    expect counts(ann) == [2, 0, 0, 1]
    expect ann.get("/order").json_at("items.0.expected") == `[{"day":"2027-01-08","quantity":2}]`
    expect say(ann, "c2", jan(3, 1), canceled("1001", "mug", 1)).status() == 403
  })
}

test "a repeat is known after a crash, however precisely it gives its time" {
  with_server(() => {
    _ = post_order("1001", [line("mug", 3)])
    body = canceled("1001", "mug", 1).body("c1", "2027-03-01T09:00:00.123456789+01:00")
    expect shop().post("/messages", body).status() == 201
    kill()
    start([])
    expect shop().post("/messages", body).status() == 200
  })
}

test "a cancellation that can't be met changes nothing, and doesn't use up its id" {
  with_server(() => {
    _ = post_order("1001", [line("mug", 3)])
    expect say(shop(), "c1", jan(3, 1), canceled("1001", "mug", 4)).text_at("error")
      == "too_few_unpacked"
    expect say(shop(), "c1", jan(3, 1), canceled("1001", "cup", 1)).status() == 404
    expect say(shop(), "c1", jan(3, 1), canceled("1002", "mug", 1)).status() == 404
    valid = canceled("1001", "mug", 1)
    unknown_field = Draft { ..valid, fields: "{valid.fields},'extra':1" }
    expect say(shop(), "c1", jan(3, 1), unknown_field).status() == 400
    expect counts(buyer_of("1001")) == [3, 0, 0, 0]
    expect say(shop(), "c1", jan(3, 1), canceled("1001", "mug", 3)).status() == 201
  })
}
