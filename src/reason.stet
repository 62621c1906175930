// Decides when a message's note is given to a buyer as the reason for a delay, in their own updates
// and in a notice. A recipient is never given one, since any note may say what their gift is.
import time { Date }
import ./item { Item }
import ./message { Event }
import ./news { Change }
import ./parcel { Parcel }
import ./state { State }
import ./terms { Id, Words }

// A message that changed an order, and whether it delays a parcel that's shared with another.
pub type Cause { event: Event, is_shared: Bool }

// It's none if that entry of the trail placed the order.
pub fn cause_of(state: State, entry: Int, order: Id) -> Cause? {
  recorded = state.trail.get(entry) else panic("the entry is recorded first")
  :posted(message) = take recorded.deed else return none
  event = take message.event.value
  is_shared = event is :delayed(it) and was_shared(state, it.parcel, order, entry)
  Cause { event, is_shared }
}

// Whether a move into or out of the parcel had listed any other order before this entry. The moves
// that list this order alone are among the parcel's moves, and each of the rest lists another. So
// it's enough to count both, without reading any.
fn was_shared(state: State, parcel: Parcel, order: Id, entry: Int) -> Bool {
  moves = state.trail.all_with_key(it => it.moves_of_parcel, parcel)
  own_moves = state.trail.all_with_key(it => it.one_order_moves_of_parcel, (parcel, order))
  moves.before(entry).count() > own_moves.before(entry).count()
}

spec fn coming_lots(item: Item, place: Parcel?, day: Date) -> Int {
  item.units.lots.count(
    lot => lot.parcel == place and lot.day == day and lot.stage is :waiting | :shipped
  )
}

spec fn gains_day(before: Item, after: Item, place: Parcel?, day: Date) -> Bool {
  coming_lots(before, place, day) == 0 and coming_lots(after, place, day) > 0
}

// The reason for one of the buyer's own updates. The item went from `before` to `after` as the
// message was accepted. Any message also puts right an order that an older build stored, so the
// change isn't always its own doing.
pub fn for_update(change: Change, cause: Cause, before: Item, after: Item) -> Words? {
  // A shared parcel's note may be about someone else's order.
  claim if cause.event is :delayed(_) and cause.is_shared { result is none }

  // Only a delay has a reason, and it's the note of a message that names just that day.
  claim result is none
    or (change is :delayed(shift) and match cause.event {
      :delayed(it) => result == it.note and it.expected == shift.now
      :backordered(it) =>
        result == it.note and it.expected == shift.now and it.item == after.line.item
      else => false
    })

  // Otherwise such a message gives its note just if that day is new for the units that it speaks
  // of.
  claim if change is :delayed(shift)
      and cause.event is :delayed(it)
      and it.expected == shift.now
      and not cause.is_shared {
    result == if gains_day(before, after, it.parcel, shift.now) { it.note } else { none }
  }

  claim if change is :delayed(shift)
      and cause.event is :backordered(it)
      and it.expected == shift.now
      and it.item == after.line.item {
    result == if gains_day(before, after, none, shift.now) { it.note } else { none }
  }

  :delayed(shift) = change else return none
  match cause.event {
    :delayed(it) if it.expected == shift.now and not cause.is_shared => {
      if is_new_day(shift.now, it.parcel, before, after) { it.note } else { none }
    }
    :backordered(it) if it.expected == shift.now and it.item == after.line.item => {
      if is_new_day(shift.now, none, before, after) { it.note } else { none }
    }
    else => none
  }
}

// A missing parcel stands for the shelf.
fn is_new_day(day: Date, place: Parcel?, before: Item, after: Item) -> Bool {
  is_due(after, place, day) and not is_due(before, place, day)
}

fn is_due(item: Item, place: Parcel?, day: Date) -> Bool {
  item.units.lots.any(lot => lot.day == day and not lot.stage.is_final() and lot.parcel == place)
}

// A notice may stand for several updates, so it only has a reason that's common to all those that
// gave the item this new day. They're sorted by reason, so if the first and the last agree, they
// all do.
pub fn for_notice(state: State, order: Id, item: Id, day: Date) -> Words? {
  updates = state.buyer_updates.all_by(it => it.new_day).under((order, item, day))
  first = try updates.limit(1).values().first()
  last = try updates.reversed().limit(1).values().first()
  if first.reason is none or first.reason != last.reason { return none }

  // An older build gave a shared parcel's note too. That update stays, but it's not mailed.
  if cause_of(state, first.told.entry, order)?.is_shared == true { none } else { first.reason }
}
