// What a gift's recipient may know. It's worked out from lots alone, which have no name or price,
// and its types have no room for a count.
import json { Json }
import time { Date }
import ./news { Shift, coming_gain, coming_on, falls_short, has_same_total, really_moved }
import ./units { Lot, at_stage, on_day, tally }

pub type Status = being_prepared | on_its_way | partly_arrived | arrived | canceled

pub data NewDay { was: Date, now: Date, is_whole_gift: Bool }

pub type GiftNews =
  | on_its_way
  | delayed(NewDay)
  | earlier(NewDay)
  | partly_arrived
  | arrived
  | canceled

pub GiftNews is Json { tag = :member("type") }

// Canceled units are left out, so a recipient doesn't learn that there was going to be more.
pub fn status(lots: [Lot]) -> Status {
  claim (result is :arrived) == has_arrived(lots)

  counts = tally(lots)
  if counts.waiting + counts.shipped == 0 {
    return if counts.delivered > 0 { :arrived } else { :canceled }
  }

  if counts.delivered > 0 { return :partly_arrived }
  if counts.shipped > 0 { :on_its_way } else { :being_prepared }
}

spec fn has_arrived(lots: [Lot]) -> Bool {
  at_stage(lots, :delivered) > 0 and at_stage(lots, :waiting) + at_stage(lots, :shipped) == 0
}

// `before` and `after` are the lots of all of the gift's items together.
pub fn between(before: [Lot], after: [Lot]) -> List<GiftNews> {
  claim every each in result {
    if each is :delayed(it) | :earlier(it) {
      (each is :delayed(_)) == (it.now > it.was) and really_moved(before, after, it.was, it.now)
    }
  }

  // Every day that lost or gained some of the gift is named.
  claim every day: Date {
    if has_same_total(before, after) and on_day(after, day) < on_day(before, day) {
      any each in result { each is :delayed(it) | :earlier(it) and it.was == day }
    }
  }

  claim every day: Date {
    if has_same_total(before, after) and on_day(after, day) > on_day(before, day) {
      any each in result { each is :delayed(it) | :earlier(it) and it.now == day }
    }
  }

  // Nobody stays in for something that won't come in time, without being told of a delay.
  claim every day: Date {
    if falls_short(before, after, day) {
      any each in result { each is :delayed(it) and it.was <= day < it.now }
    }
  }

  claim result.has(:arrived) == (has_arrived(after) and not has_arrived(before))

  news_with(before, after, news.shifts(before, after))
}

// The same for a notice, which may span many messages.
pub fn since(start: [Lot], now: [Lot], has_had_notice: Bool) -> List<GiftNews> {
  // Nobody first hears of a gift by its backorder or cancellation.
  claim result.is_empty() or may_hear(now, has_had_notice)

  claim every each in result {
    if each is :delayed(it) | :earlier(it) {
      really_moved(start, now, it.was, it.now) and coming_on(now, it.now) > coming_on(start, it.now)
    }
  }

  // Every day that has gained some of what's still to come is named.
  claim every day: Date {
    if may_hear(now, has_had_notice)
        and has_same_total(start, now)
        and coming_gain(day, start, now) > 0 {
      any each in result { each is :delayed(it) | :earlier(it) and it.now == day }
    }
  }

  claim result.has(:arrived) == (has_arrived(now) and not has_arrived(start))

  if not may_have_notice(now, has_had_notice) { return [] }
  news_with(start, now, news.coming_shifts(start, now))
}

pub fn may_have_notice(lots: [Lot], has_had_notice: Bool) -> Bool {
  counts = tally(lots)
  has_had_notice or counts.shipped + counts.delivered > 0
}

pub spec fn may_hear(lots: [Lot], has_had_notice: Bool) -> Bool {
  has_had_notice or at_stage(lots, :shipped) > 0 or at_stage(lots, :delivered) > 0
}

fn news_with(before: [Lot], after: [Lot], shifts: [Shift]) -> List<GiftNews> {
  (was, now) = (tally(before), tally(after))
  var found = List<GiftNews>()
  match status(after) {
    :arrived => if status(before) is not :arrived { found.push(:arrived) }
    :canceled => if status(before) is not :canceled { found.push(:canceled) }
    :partly_arrived => if now.delivered > was.delivered { found.push(:partly_arrived) }
    :being_prepared | :on_its_way => {}
  }

  if was.shipped == 0 and now.shipped > 0 { found.push(:on_its_way) }
  for at, shift in shifts {
    invariant every done in shifts[..at] {
      any each in found { tells_of(each, done) }
    }

    is_whole_gift = shift.quantity == now.waiting + now.shipped + now.delivered
    day = NewDay { was: shift.was, now: shift.now, is_whole_gift }
    found.push(if shift.now > shift.was { :delayed(day) } else { :earlier(day) })
  }

  found
}

spec fn tells_of(each: GiftNews, shift: Shift) -> Bool {
  each is :delayed(it) | :earlier(it) and it.was == shift.was and it.now == shift.now
}
