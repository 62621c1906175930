// Saves the updates that a change to an order calls for, in the same transaction as that change.
import ./gift
import ./news
import ./order { Order }
import ./reason
import ./state { GiftUpdate, ItemUpdate, State, Told }
import ./terms { Id }
import ./wording

// `entry` is the step of the trail that turned `before` into `after`.
pub fn tell(edit state: State, entry: Int, now: Moment, before: Order, after: Order) {
  cause = reason.cause_of(state, entry, after.id)
  var number = state.buyer_updates.count_under(after.id)
  for at, item in after.items {
    was = before.items[at]
    for change in news.between(was.units.lots, item.units.lots) {
      told = Told { entry, at: now, text: wording.for_buyer(item.line, change) }
      number += 1
      state.buyer_updates.insert((after.id, number), ItemUpdate {
        told,
        item: item.line.item,
        change,
        reason: if cause is some(it) { reason.for_update(change, it, was, item) } else { none },
      })
    }
  }

  for gift_for in after.recipients() {
    for update in for_recipient(gift_for, entry, now, before, after) {
      key = (after.id, gift_for, state.gift_updates.count_under((after.id, gift_for)) + 1)
      state.gift_updates.insert(key, update)
    }
  }
}

pub fn for_recipient(
  gift_for: Id,
  entry: Int,
  now: Moment,
  before: Order,
  after: Order,
) -> List<GiftUpdate> {
  gift.between(before.lots_for(gift_for), after.lots_for(gift_for)).map(each => GiftUpdate {
    told: Told { entry, at: now, text: wording.for_recipient(each) },
    news: each,
  })
}
