// Decides what's worth telling. It compares units before and after a message, and never sees the
// message or asks which parcel a unit is in, so a repacking or a second scan is no news by itself.
part news_proofs

import json { Json }
import time { Date }
import ./units { Due, Lot, at_stage, on_day, tally }

pub data Count { quantity: Int }
pub data Shift { quantity: Int, was: Date, now: Date }

pub type Change =
  | shipped(Count)
  | delivered(Count)
  | canceled(Count)
  | waiting_again(Count)
  | delayed(Shift)
  | earlier(Shift)

pub Change is Json { tag = :member("type") }

// Fewer units have the old day than before, and more have the new one.
pub spec fn really_moved(before: [Lot], after: [Lot], was: Date, now: Date) -> Bool {
  on_day(after, was) < on_day(before, was) and on_day(after, now) > on_day(before, now)
}

// How many more units have this day in `lots` than in `others`, if any do.
pub spec fn more_on(day: Date, lots: [Lot], others: [Lot]) -> Int {
  max(on_day(lots, day) - on_day(others, day), 0)
}

pub spec fn coming_on(lots: [Lot], day: Date) -> Int {
  lots.sum(lot => if lot.day == day and lot.stage is :waiting | :shipped { lot.units } else { 0 })
}

// How many units the day has gained, counting no more than it has gained that are still to come.
pub spec fn coming_gain(day: Date, start: [Lot], now: [Lot]) -> Int {
  min(more_on(day, now, start), max(coming_on(now, day) - coming_on(start, day), 0))
}

pub spec fn has_same_total(before: [Lot], after: [Lot]) -> Bool {
  before.sum(lot => lot.units) == after.sum(lot => lot.units)
}

pub spec fn due_by(lots: [Lot], day: Date) -> Int {
  lots.sum(lot => if lot.day <= day { lot.units } else { 0 })
}

// Someone who was counting on their units by this day will now be short.
pub spec fn falls_short(before: [Lot], after: [Lot], day: Date) -> Bool {
  has_same_total(before, after) and due_by(after, day) < due_by(before, day)
}

spec fn told_from(changes: [Change], day: Date) -> Int {
  changes.sum(change => if change is :delayed(it) | :earlier(it) and it.was == day {
    it.quantity
  } else {
    0
  })
}

spec fn told_to(changes: [Change], day: Date) -> Int {
  changes.sum(change => if change is :delayed(it) | :earlier(it) and it.now == day {
    it.quantity
  } else {
    0
  })
}

spec fn is_true_of(change: Change, before: [Lot], after: [Lot]) -> Bool {
  match change {
    :shipped(it) => 0 < it.quantity == at_stage(after, :shipped) - at_stage(before, :shipped)
    :delivered(it) => 0 < it.quantity == at_stage(after, :delivered) - at_stage(before, :delivered)
    :canceled(it) => 0 < it.quantity == at_stage(after, :canceled) - at_stage(before, :canceled)
    :waiting_again(it) => 0 < it.quantity == at_stage(after, :waiting) - at_stage(before, :waiting)
    :delayed(it) =>
      it.quantity > 0 and it.now > it.was and really_moved(before, after, it.was, it.now)
    :earlier(it) =>
      it.quantity > 0 and it.now < it.was and really_moved(before, after, it.was, it.now)
  }
}

pub fn between(before: [Lot], after: [Lot]) -> List<Change> {
  claim every change in result { is_true_of(change, before, after) }

  // No delivery goes untold.
  claim if at_stage(after, :delivered) > at_stage(before, :delivered) {
    any change in result { change is :delivered(_) }
  }

  // The quantities that are told add up to just what each day lost or gained.
  claim if has_same_total(before, after) {
    every day: Date {
      told_from(result, day) == more_on(day, before, after)
        and told_to(result, day) == more_on(day, after, before)
    }
  }

  // Nobody is left waiting for something that won't come in time, without being told of a delay.
  claim every day: Date {
    if falls_short(before, after, day) {
      any change in result { change is :delayed(it) and it.was <= day < it.now }
    }
  }

  changes_with(before, after, shifts(before, after))
}

// The same for a notice, which may span many messages.
pub fn since(start: [Lot], now: [Lot]) -> List<Change> {
  claim every change in result { is_true_of(change, start, now) }

  // A new day has more units still to come than the reader was last told of.
  claim every change in result {
    if change is :delayed(it) | :earlier(it) { coming_on(now, it.now) > coming_on(start, it.now) }
  }

  // No such unit goes untold, and nor does a delivery or a cancellation.
  claim if has_same_total(start, now) {
    every day: Date { told_to(result, day) == coming_gain(day, start, now) }
  }

  claim if at_stage(now, :delivered) > at_stage(start, :delivered) {
    any change in result { change is :delivered(_) }
  }

  claim if at_stage(now, :canceled) > at_stage(start, :canceled) {
    any change in result { change is :canceled(_) }
  }

  changes_with(start, now, coming_shifts(start, now))
}

fn changes_with(before: [Lot], after: [Lot], found: [Shift]) -> List<Change> {
  (was, now) = (tally(before), tally(after))
  var changes = List<Change>()
  if now.delivered > was.delivered { changes.push(:delivered(gain(was.delivered, now.delivered))) }
  if now.shipped > was.shipped { changes.push(:shipped(gain(was.shipped, now.shipped))) }
  if now.canceled > was.canceled { changes.push(:canceled(gain(was.canceled, now.canceled))) }
  if now.waiting > was.waiting { changes.push(:waiting_again(gain(was.waiting, now.waiting))) }
  for at, shift in found {
    invariant every day: Date { told_from(changes, day) == shifted_from(found[..at], day) }
    invariant every day: Date { told_to(changes, day) == shifted_to(found[..at], day) }
    invariant every done in found[..at] {
      if done.now > done.was { changes.has(:delayed(done)) }
    }

    changes.push(if shift.now > shift.was { :delayed(shift) } else { :earlier(shift) })
  }

  changes
}

fn gain(was: Int, now: Int) -> Count { Count { quantity: now - was } }

// Pairs the days that lost units with those that gained them, soonest with soonest. Units are alike
// to a reader, so two that trade days aren't news. Finished units never change their day, which
// is why they can be counted here without a delivery looking like a change of plan.
pub fn shifts(before: [Lot], after: [Lot]) -> List<Shift> {
  claim every shift in result {
    shift.quantity > 0 and really_moved(before, after, shift.was, shift.now)
  }

  claim if has_same_total(before, after) {
    every day: Date {
      shifted_from(result, day) == more_on(day, before, after)
        and shifted_to(result, day) == more_on(day, after, before)
    }
  }

  claim every day: Date {
    if falls_short(before, after, day) {
      any shift in result { shift.was <= day < shift.now }
    }
  }

  var lost = surplus(before, after), gained = surplus(after, before)
  proof totals_balance(before, after, lost, gained)
  var found = List<Shift>(), from: Size = 0, to: Size = 0
  while from < lost.size and to < gained.size {
    invariant every at, due in lost { due.quantity >= 0 and (due.quantity == 0) == (at < from) }
    invariant every at, due in gained { due.quantity >= 0 and (due.quantity == 0) == (at < to) }
    invariant every day: Date {
      shifted_from(found, day) + due_on(lost, day) == more_on(day, before, after)
    }

    invariant every day: Date {
      shifted_to(found, day) + due_on(gained, day) == more_on(day, after, before)
    }

    invariant if has_same_total(before, after) {
      lost.sum(due => due.quantity) == gained.sum(due => due.quantity)
    }

    quantity = min(lost[from].quantity, gained[to].quantity)
    found.push(Shift { quantity, was: lost[from].day, now: gained[to].day })
    lost[from].quantity -= quantity
    gained[to].quantity -= quantity
    if lost[from].quantity == 0 { from += 1 }
    if gained[to].quantity == 0 { to += 1 }
  }

  // The two lists had the same total, so they run out together.
  prove if from == lost.size {
    lost.sum(due => due.quantity) == 0
  } else {
    lost.sum(due => due.quantity) > 0
  }

  prove if to == gained.size {
    gained.sum(due => due.quantity) == 0
  } else {
    gained.sum(due => due.quantity) > 0
  }

  prove if has_same_total(before, after) { from == lost.size and to == gained.size }
  prove if from == lost.size {
    every day: Date { due_on(lost, day) == 0 }
  }

  prove if to == gained.size {
    every day: Date { due_on(gained, day) == 0 }
  }

  prove every day: Date {
    if falls_short(before, after, day) {
      any shift in found { shift.was <= day < shift.now }
    }
  } by {
    shortfall_is_a_delay(before, after, found, day)
  }

  found
}

// The shifts, cut down to the units still to come that each new day has gained. Those from the
// soonest old days come first, and so are kept.
pub fn coming_shifts(start: [Lot], now: [Lot]) -> List<Shift> {
  claim every shift in result {
    shift.quantity > 0
      and really_moved(start, now, shift.was, shift.now)
      and coming_on(now, shift.now) > coming_on(start, shift.now)
  }

  claim if has_same_total(start, now) {
    every day: Date { shifted_to(result, day) == coming_gain(day, start, now) }
  }

  found = shifts(start, now)
  var gains = coming_gains(start, now), kept = List<Shift>()
  for at, shift in found {
    invariant every day: Date {
      shifted_to(kept, day) + (gains.get(day) else 0) == coming_on(now, day) - coming_on(start, day)
    }

    invariant every day: Date {
      shifted_to(kept, day)
        == min(shifted_to(found[..at], day), max(coming_on(now, day) - coming_on(start, day), 0))
    }

    gain = gains.get(shift.now) else 0
    if gain <= 0 { continue }
    quantity = min(shift.quantity, gain)
    gains[shift.now] = gain - quantity
    kept.push(Shift { ..shift, quantity })
  }

  kept
}

// How many more units are still to come on each day. It's negative where there are fewer.
fn coming_gains(start: [Lot], now: [Lot]) -> Map<Date, Int> {
  claim every day: Date {
    (result.get(day) else 0) == coming_on(now, day) - coming_on(start, day)
  }

  var gains = by_day(now.filter(lot => not lot.stage.is_final()))
  for at, lot in start {
    invariant every day: Date {
      (gains.get(day) else 0) == coming_on(now, day) - coming_on(start[..at], day)
    }

    if not lot.stage.is_final() { gains.get_or_insert(lot.day, 0) -= lot.units }
  }

  gains
}

// The days on which `lots` has more units than `others`, and by how many, soonest first.
fn surplus(lots: [Lot], others: [Lot]) -> List<Due> {
  claim every due in result {
    due.quantity > 0 and on_day(lots, due.day) > on_day(others, due.day)
  }

  claim every day: Date { due_on(result, day) == more_on(day, lots, others) }

  (ours, theirs) = (by_day(lots), by_day(others))
  var found = List<Due>()
  for day, units in ours {
    invariant every each: Date {
      due_on(found, each) == if _rest.has(each) { 0 } else { more_on(each, lots, others) }
    }

    quantity = units - (theirs.get(day) else 0)
    if quantity > 0 { found.push(Due { day, quantity }) }
  }

  found.sorted_by(due => due.day)
}

fn by_day(lots: [Lot]) -> Map<Date, Int> {
  claim every day: Date { (result.get(day) else 0) == on_day(lots, day) }

  var days = Map<Date, Int>()
  for at, lot in lots {
    invariant every day: Date { (days.get(day) else 0) == on_day(lots[..at], day) }

    days.get_or_insert(lot.day, 0) += lot.units
  }

  days
}
