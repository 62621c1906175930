// Helpers for scenes about one order, "1001", which is for mugs that were promised for Friday 8
// January 2027.
import json
import server/scenarios { Reply, TestClient, anonymous }
import ./scenes {
  OrderLine, Partners, Shares, buyer_of, packed, partners, post_order, quoted, recipient_of, shop,
  worker,
}

pub data Cast { buyer: TestClient, recipient: TestClient, agent: TestClient, partners: Partners }

pub fn mugs(quantity: Int) -> Shares { [("1001", "mug", quantity)] }

pub fn order_mugs(quantity: Int) -> Cast {
  cast = place([OrderLine { item: "mug", name: "Mug", quantity, gift_for: "bo" }])
  Cast { ..cast, recipient: recipient_of("1001", "bo") }
}

// Orders one of each. None is a gift, so the cast's recipient has no key.
pub fn order_for_buyer(names: [Str]) -> Cast {
  place(names.map(name => OrderLine { item: name.lower_ascii(), name }))
}

fn place(lines: List<OrderLine>) -> Cast {
  expect post_order("1001", lines).status() == 201
  Cast {
    buyer: buyer_of("1001"),
    recipient: anonymous(),
    agent: worker("agent", "sam"),
    partners: partners(),
  }
}

// `at` is a day and a time, such as "06T09:00:00", or just a day for its midnight.
pub fn Cast.post(self, id: Str, at: Str, event: Str) -> Reply {
  sender = match event.split('\'').get(3) else panic("an event begins with its type") {
    "scanned" | "delayed" | "delivered" => copy @partners.swift
    "canceled" => shop()
    else => copy @partners.depot
  }

  time = if at.has('T') { "" } else { "T00:00:00" }
  sender.post("/messages", quoted("\{'id':'{id}','at':'2027-01-{at}{time}Z',{event}}"))
}

// Posts a message that has to be accepted, and whose id is its time.
pub fn Cast.tell(self, at: Str, event: Str) {
  expect @post(at.replace(":", "-"), at, event).status() == 201
}

pub fn Cast.pack_one(self) { @tell("02", packed("A", mugs(1), day: 8)) }

pub fn Cast.trail(self) -> Reply { @agent.get("/orders/1001/trail") }

// What agents see of the lots, as in "1 delivered in A", and then of the held moves.
pub fn Cast.traced(self, item: Int = 0) -> List<Text> {
  view = json.parse(@agent.get("/orders/1001").json_at("items.{item}"))
  var seen = List<Text>()
  for lot in view.at("lots").items() {
    place = lot.at("parcel").at("tracking").opt_text() else "no parcel"
    stage = if lot.at("is_disputed").bool() { "disputed" } else { lot.at("stage").text() }
    seen.push("{lot.at("quantity").int()} {stage} in {place}")
  }

  seen.sort()
  for move in view.at("held").items() {
    place = move.at("to").at("tracking").opt_text() else "no parcel"
    seen.push("{move.at("quantity").int()} held for {place}")
  }

  seen
}
