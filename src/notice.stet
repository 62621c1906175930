// What a reader's notice says, given their units at their starting point and now.
import format
import json { Json, RawJson }
import time { Date }
import ./gift { GiftNews }
import ./item { Line }
import ./news { Change }
import ./order { Order }
import ./reader { Reader, Snapshot }
import ./terms { Id }
import ./units
import ./wording

// A buyer's updates and a recipient's have different fields, so each is encoded as it's made.
pub data Notice is Json { reader: Text, version: Int, updates: List<RawJson>, expected: List<Date> }

data OfItem is Json { item: Id, change: format.Flat<Change>, text: Text }
data OfGift is Json { news: format.Flat<GiftNews>, text: Text }

// All that decides whether a reader has a notice.
pub data Span { reader: Reader, start: Snapshot, now: Snapshot, has_had_notice: Bool }

pub fn Span.has_news(self) -> Bool {
  if @reader.gift_for is not none { return not @gift_news().is_empty() }
  for at in 0..@now.items.size {
    if not @item_news(at).is_empty() { return true }
  }

  false
}

pub fn Span.notice(self, version: Int, order: Order) -> Notice {
  Notice {
    reader: @reader.id(),
    version,
    updates: if @reader.gift_for is none { @item_updates(order.lines()) } else { @gift_updates() },
    expected: units.schedule(@now.all_lots()).map(due => due.day),
  }
}

fn Span.item_news(self, at: Int) -> List<Change> { news.since(@start.items[at], @now.items[at]) }

fn Span.gift_news(self) -> List<GiftNews> {
  gift.since(@start.all_lots(), @now.all_lots(), @has_had_notice)
}

fn Span.item_updates(self, lines: [Line]) -> List<RawJson> {
  var updates = List<RawJson>()
  for at, line in lines {
    for change in @item_news(at) {
      text = wording.for_buyer(line, change)
      updates.push(json.encode_raw(OfItem { item: line.item, change: format.Flat(change), text }))
    }
  }

  updates
}

fn Span.gift_updates(self) -> List<RawJson> {
  @gift_news().map(each => {
    json.encode_raw(OfGift { news: format.Flat(each), text: wording.for_recipient(each) })
  })
}
