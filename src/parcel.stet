// What's known about one parcel. It depends on which messages have come, and not on their order.
import json { Json }
import time { Date }
import ./terms { Id }

// Two carriers may use the same tracking number, so a parcel is known by both.
pub data Parcel is Json { carrier: Id, tracking: Id }
pub Parcel is Ordered

// Carriers reuse tracking numbers, so a delivery only counts for units that were packed before it.
// Senders' clocks differ, so they may be dated this much later.
pub const packing_allowance = 24h

// An expected day, and when its sender worked it out.
pub data Estimate { day: Date, at: Moment }

// A day has ended everywhere by noon UTC on the next one.
const day_ends_after = 36h
const longest_wait = 24h * 730

// One that's stale, or is only a placeholder, isn't possible.
pub fn Estimate.is_possible(self) -> Bool {
  start = @day.start_of_day()
  start - longest_wait <= @at < start + day_ends_after
}

// Of two that were made at the same moment, the more cautious one wins.
fn Estimate.overrules(self, other: Estimate) -> Bool {
  @at > other.at or (@at == other.at and @day > other.day)
}

pub fn newest(a: Estimate?, b: Estimate?) -> Estimate? {
  claim result == a or result == b
  claim if a is some(it) { result is some(kept) and kept.at >= it.at }
  claim if b is some(it) { result is some(kept) and kept.at >= it.at }

  known = a else return b
  if b is some(given) and given.overrules(known) { b } else { a }
}

fn earliest(a: Moment?, b: Moment?) -> Moment? {
  known = a else return b
  if b is some(given) and given < known { b } else { a }
}

// This is both what one message says of a parcel, and what all of them add up to.
pub data Progress {
  is_scanned: Bool = false,
  delivered_at: Moment? = none,
  estimate: Estimate? = none,
}

pub fn Progress.plus(self, other: Progress) -> Progress {
  claim (result.delivered_at is none) == (@delivered_at is none and other.delivered_at is none)

  Progress {
    is_scanned: @is_scanned or other.is_scanned,
    delivered_at: earliest(@delivered_at, other.delivered_at),
    estimate: newest(@estimate, other.estimate),
  }
}

pub proof fn arrival_order_is_ignored(known: Progress, a: Progress, b: Progress) {
  claim known.plus(a).plus(b) == known.plus(b).plus(a)
}

pub proof fn repeats_are_ignored(known: Progress, a: Progress) {
  claim known.plus(a).plus(a) == known.plus(a)
}
