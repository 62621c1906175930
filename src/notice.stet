// What a reader's notice says, given their units at their starting point and now.
import format
import json { Json, RawJson }
import time { Date }
import ./gift { GiftNews }
import ./item { Line }
import ./news { Change }
import ./reader { Reader, Snapshot }
import ./terms { Id, Words }
import ./wording

// A buyer's updates and a recipient's have different fields, so each is encoded as it's made.
pub data Notice is Json { reader: Text, version: Int, updates: List<RawJson>, expected: List<Date> }

data OfItem is Json { item: Id, change: format.Flat<Change>, text: Text, reason: Words? }
data OfGift is Json { news: format.Flat<GiftNews>, text: Text }

// All that decides whether a reader has a notice.
pub data Span { reader: Reader, start: Snapshot, now: Snapshot, has_had_notice: Bool }

pub fn Span.has_news(self) -> Bool {
  // Nobody stays in for a day on which nothing is coming any more.
  claim every day: Date {
    if @start.has_coming_on(day) and not @now.has_coming_on(day) {
      result or (@reader.gift_for is not none and not gift.may_hear(@now.items[0], @has_had_notice))
    }
  }

  // Nobody first hears of a gift while none of it has been sent, even by a notice with no updates.
  claim if result and @reader.gift_for is not none { gift.may_hear(@now.items[0], @has_had_notice) }

  if @reader.gift_for is not none and not gift.may_have_notice(@now.items[0], @has_had_notice) {
    return false
  }

  @has_updates() or @now.expected() != @start.expected()
}

fn Span.has_updates(self) -> Bool {
  if @reader.gift_for is not none { return not @gift_news().is_empty() }
  for at in 0..@now.items.size {
    if not @item_news(at).is_empty() { return true }
  }

  false
}

fn Span.item_news(self, at: Int) -> List<Change> { news.since(@start.items[at], @now.items[at]) }

fn Span.gift_news(self) -> List<GiftNews> {
  gift.since(@start.items[0], @now.items[0], @has_had_notice)
}

pub fn Span.for_buyer(
  self,
  version: Int,
  lines: [Line],
  reason_for: fn(Id, Date) -> Words?,
) -> Notice {
  var updates = List<RawJson>()
  for at, line in lines {
    for change in @item_news(at) {
      text = wording.for_buyer(line, change)
      reason = if change is :delayed(it) { reason_for(line.item, it.now) } else { none }
      update = OfItem { item: line.item, change: format.Flat(change), text, reason }
      updates.push(json.encode_raw(update))
    }
  }

  @notice(version, updates)
}

// The privacy proof only covers the snapshots, so pass this nothing else from the order.
pub fn Span.for_recipient(self, version: Int) -> Notice {
  updates = @gift_news().map(each => {
    json.encode_raw(OfGift { news: format.Flat(each), text: wording.for_recipient(each) })
  })

  @notice(version, updates)
}

fn Span.notice(self, version: Int, take updates: List<RawJson>) -> Notice {
  Notice { reader: @reader.id(), version, updates, expected: @now.expected() }
}
