// Everyone in a scene about one order, "1001", and the story that many such scenes start from.
import json
import server/scenarios { Reply, TestClient, anonymous }
import ./drafts { Draft, Shares, jan, lost, packed, scanned }
import ./scenes { OrderLine, Partners, buyer_of, partners, post_order, recipient_of, worker }

pub data Cast { buyer: TestClient, recipient: TestClient, agent: TestClient, partners: Partners }

pub fn mugs(quantity: Int) -> Shares { [("1001", "mug", quantity)] }

pub fn order_mugs(quantity: Int) -> Cast {
  cast = place([OrderLine { item: "mug", name: "Mug", quantity, gift_for: "bo" }])
  Cast { ..cast, recipient: recipient_of("1001", "bo") }
}

// Orders one of each. None is a gift, so the cast's recipient has no key.
pub fn order_for_buyer(names: [Str]) -> Cast {
  place(names.map(name => OrderLine { item: name.lower_ascii(), name }))
}

fn place(lines: List<OrderLine>) -> Cast {
  expect post_order("1001", lines).status() == 201
  Cast {
    buyer: buyer_of("1001"),
    recipient: anonymous(),
    agent: worker("agent", "sam"),
    partners: partners(),
  }
}

pub fn Cast.post(self, id: Str, at: Moment, draft: Draft) -> Reply { @partners.post(id, at, draft) }
pub fn Cast.tell(self, at: Moment, draft: Draft) { @partners.tell(at, draft) }

pub type Posts = List<(Moment, Draft)>

pub fn Cast.tell_all(self, posts: Posts) {
  for (at, draft) in posts { @tell(at, draft) }
}

// One mug is packed in A, shipped and lost.
pub fn losing() -> Posts {
  [(jan(1), packed("A", mugs(1))), (jan(1, 1), scanned("A")), (jan(3), lost("A", mugs(1), day: 15))]
}

// What the buyer of one mug reads of that.
pub const story_of_loss: List<Text> = [
  "Mug: shipped.",
  "Mug: waiting to be sent again.",
  "Mug: delayed from Fri 8 Jan to Fri 15 Jan.",
]

// The mug is sent again in C, `on` that day.
pub fn replacing(on: Int = 3) -> Posts {
  [(jan(on, 12), packed("C", mugs(1), day: 15)), (jan(on, 13), scanned("C"))]
}

pub fn Cast.pack_one(self) { @tell_all(losing()[..1]) }
pub fn Cast.ship_one(self) { @tell_all(losing()[..2]) }

pub fn Cast.trail(self) -> Reply { @agent.get("/orders/1001/trail") }

// What agents see of the lots, as in "1 delivered in A", and then of the held moves.
pub fn Cast.traced(self, item: Int = 0) -> List<Text> {
  view = json.parse(@agent.get("/orders/1001").json_at("items.{item}"))
  var seen = List<Text>()
  for lot in view.at("lots").items() {
    place = lot.at("parcel").at("tracking").opt_text() else "no parcel"
    stage = if lot.at("is_disputed").bool() { "disputed" } else { lot.at("stage").text() }
    seen.push("{lot.at("quantity").int()} {stage} in {place}")
  }

  seen.sort()
  for move in view.at("held").items() {
    place = move.at("to").at("tracking").opt_text() else "no parcel"
    seen.push("{move.at("quantity").int()} held for {place}")
  }

  seen
}
