import server/scenarios { anonymous, kill, start }
import ./scenes { line, post_order, with_server }

with scenarios

test "an order survives a crash, and may be sent again but not changed" {
  with_server(() => {
    expect post_order("1001", [line("mug", 3)]).status() == 201
    kill()
    start([])
    expect post_order("1001", [line("mug", 3)]).status() == 200
    expect post_order("1001", [line("mug", 4)]).text_at("error") == "id_reused"
  })
}

test "an order that makes no sense is refused" {
  with_server(() => {
    expect post_order("1001", []).status() == 400
    expect post_order("1001", [line("mug", 0)]).status() == 400
    expect post_order("1001", [line("mug", 10_000)]).status() == 400
    expect post_order("10/01", [line("mug", 1)]).status() == 400
    expect post_order("1001", [line("mug", 1), line("mug", 2)]).text_at("error") == "repeated_item"
  })
}

test "a stranger can't place an order" {
  with_server(() => {
    expect anonymous().post("/orders", `{}`).status() == 401
    guess = anonymous().with_header("authorization", "Bearer [REDACTED]")
    expect guess.post("/orders", `{}`).status() == 401
  })
}
