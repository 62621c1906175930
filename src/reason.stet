// Decides which of a buyer's updates a message's note is the reason for. A recipient is never given
// one, since any note may say what their gift is.
import time { Date }
import ./item { Item }
import ./message { Event }
import ./news { Change }
import ./parcel { Parcel }
import ./terms { Words }

spec fn coming_lots(item: Item, place: Parcel?, day: Date) -> Int {
  item.units.lots.count(
    lot => lot.parcel == place and lot.day == day and lot.stage is :waiting | :shipped
  )
}

spec fn gains_day(before: Item, after: Item, place: Parcel?, day: Date) -> Bool {
  coming_lots(before, place, day) == 0 and coming_lots(after, place, day) > 0
}

// The item went from `before` to `after` as the event was accepted. Any message also puts right an
// order that an older build stored, so the change isn't always the event's own doing.
// `is_shared` says whether the event delays a parcel that's shared with another order.
pub fn reason_for(
  change: Change,
  event: Event,
  is_shared: Bool,
  before: Item,
  after: Item,
) -> Words? {
  // A shared parcel's note may be about someone else's order.
  claim if event is :delayed(_) and is_shared { result is none }

  // Only a delay has a reason, and it's the note of a message that names just that day.
  claim result is none
    or (change is :delayed(shift) and match event {
      :delayed(it) => result == it.note and it.expected == shift.now
      :backordered(it) =>
        result == it.note and it.expected == shift.now and it.item == after.line.item
      else => false
    })

  // Otherwise such a message gives its note just if that day is new for the units that it speaks
  // of.
  claim if change is :delayed(shift)
      and event is :delayed(it)
      and it.expected == shift.now
      and not is_shared {
    result == if gains_day(before, after, it.parcel, shift.now) { it.note } else { none }
  }

  claim if change is :delayed(shift)
      and event is :backordered(it)
      and it.expected == shift.now
      and it.item == after.line.item {
    result == if gains_day(before, after, none, shift.now) { it.note } else { none }
  }

  :delayed(shift) = change else return none
  match event {
    :delayed(it) if it.expected == shift.now and not is_shared => {
      if is_new_day(shift.now, it.parcel, before, after) { it.note } else { none }
    }
    :backordered(it) if it.expected == shift.now and it.item == after.line.item => {
      if is_new_day(shift.now, none, before, after) { it.note } else { none }
    }
    else => none
  }
}

// A missing parcel stands for the shelf.
fn is_new_day(day: Date, place: Parcel?, before: Item, after: Item) -> Bool {
  is_due(after, place, day) and not is_due(before, place, day)
}

fn is_due(item: Item, place: Parcel?, day: Date) -> Bool {
  item.units.lots.any(lot => lot.day == day and not lot.stage.is_final() and lot.parcel == place)
}
