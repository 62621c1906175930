// Proves that a recipient's replies and news depend on nothing in an order but their own items'
// lots, which have no name, code or price. Nothing calls this code.
import ./holder { Gift }
import ./item { Item }
import ./order { Order, gift_lots }
import ./paging { Wanted }
import ./reader { Reader }
import ./recipient { GiftView, Updates }
import ./state { State }
import ./telling
import ./terms { Id }

// The same items are for this recipient, and have the same lots. All else may differ.
pub spec fn have_same_journey(a: [Item], b: [Item], gift_for: Id) -> Bool {
  a.size == b.size and every at, item in a {
    (item.line.gift_for == gift_for) == (b[at].line.gift_for == gift_for)
      and (item.line.gift_for != gift_for or item.units.lots == b[at].units.lots)
  }
}

// `fails nothing` rules out a refusal, which could give a secret away too.
pub fn contents_change_no_reply(
  edit state: State,
  theirs: Gift,
  wanted: Wanted,
  other: Order,
) -> ProofOnly<Bool> fails nothing {
  claim result

  real = state.orders.get(theirs.order) else return proof_only(true)
  before = replies(state, theirs, wanted)
  state.orders.put(theirs.order, other)
  after = replies(state, theirs, wanted)
  proof_only(
    not have_same_journey(real.items, other.items, theirs.gift_for) or identical(before, after)
  )
}

// Add any new route that a recipient may call.
fn replies(state: State, theirs: Gift, wanted: Wanted) -> (GiftView, Updates) {
  (recipient.view_of(state, theirs), recipient.updates_of(state, theirs, wanted))
}

// The updates are saved as an order changes, so they mustn't copy a secret out of it either. Each
// pair is an order before and after a message.
pub proof fn contents_change_no_news(
  real: (Order, Order),
  other: (Order, Order),
  gift_for: Id,
  entry: Int,
  now: Moment,
) {
  require have_same_journey(real.0.items, other.0.items, gift_for)
  require have_same_journey(real.1.items, other.1.items, gift_for)
  claim telling.for_recipient(gift_for, entry, now, real.0, real.1)
    == telling.for_recipient(gift_for, entry, now, other.0, other.1)

  // The news is made from the lots before and after, and both are the same.
  have_same_lots(real.0.items, other.0.items, gift_for)
  have_same_lots(real.1.items, other.1.items, gift_for)
}

// A recipient's notice is made from two snapshots, and never sees the order. They also decide when
// its version rises.
pub proof fn contents_change_no_snapshot(theirs: Gift, real: Order, other: Order) {
  require have_same_journey(real.items, other.items, theirs.gift_for)
  claim Reader { order: theirs.order, gift_for: theirs.gift_for }.snapshot(real)
    == Reader { order: theirs.order, gift_for: theirs.gift_for }.snapshot(other)
}

proof fn have_same_lots(a: [Item], b: [Item], gift_for: Id) {
  require have_same_journey(a, b, gift_for)
  claim gift_lots(a, gift_for) == gift_lots(b, gift_for)

  if a.size > 0 { have_same_lots(a[..a.size - 1], b[..b.size - 1], gift_for) }
}
