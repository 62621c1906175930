// Tests of parcels that are lost, and may turn up again.
import server/scenarios
import ./january { Cast, mugs, order_mugs }
import ./scenes { counts, days, lost, scanned, story, with_server }

with scenarios

fn Cast.lose_one(self) {
  @pack_one()
  @tell("02T01:00:00", scanned("A"))
  @tell("04", lost("A", mugs(1), day: 15))
}

const story_of_loss: List<Text> = [
  "Mug: shipped.",
  "Mug: waiting to be sent again.",
  "Mug: delayed from Fri 8 Jan to Fri 15 Jan.",
]

test "a lost mug waits to be sent again, by a day that has to be possible" {
  with_server(() => {
    cast = order_mugs(1)
    cast.lose_one()
    expect story(cast.buyer) == story_of_loss
    expect counts(cast.buyer) == [1, 0, 0, 0] and days(cast.buyer) == [(15, 1)]
    expect cast.trail().text_at("entries.3.message.type") == "lost"
    expect cast.post("x", "05", lost("A", mugs(1), day: 1)).text_at("error") == "impossible_day"
  })
}
