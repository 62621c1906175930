// Decides which of a buyer's updates a message's note is the reason for. A recipient is never given
// one, since any note may say what their gift is.
import time { Date }
import ./item { Item }
import ./message { Event }
import ./news { Change }
import ./parcel { Parcel }
import ./terms { Words }

// The item went from `before` to `after` as the event was accepted. Any message also puts right an
// order that an older build stored, so the change isn't always the event's own doing.
pub fn reason_for(change: Change, event: Event, before: Item, after: Item) -> Words? {
  :delayed(shift) = change else return none
  match event {
    :delayed(it) if it.expected == shift.now => {
      if is_new_day(shift.now, it.parcel, before, after) { it.note } else { none }
    }
    :backordered(it) if it.expected == shift.now and it.item == after.line.item => {
      if is_new_day(shift.now, none, before, after) { it.note } else { none }
    }
    else => none
  }
}

// A missing parcel stands for the shelf.
fn is_new_day(day: Date, place: Parcel?, before: Item, after: Item) -> Bool {
  is_due(after, place, day) and not is_due(before, place, day)
}

fn is_due(item: Item, place: Parcel?, day: Date) -> Bool {
  item.units.lots.any(lot => lot.day == day and not lot.stage.is_final() and lot.parcel == place)
}
