// The sentences that people read.
import time { Date }
import zone
import ./gift { GiftNews, NewDay }
import ./item { Line }
import ./news { Change }

pub fn for_buyer(line: Line, change: Change) -> Text {
  (quantity, what) = match change {
    :shipped(it) => (it.quantity, "shipped")
    :delivered(it) => (it.quantity, "delivered")
    :canceled(it) => (it.quantity, "canceled")
    :waiting_again(it) => (it.quantity, "waiting to be sent again")
    :delayed(it) => (it.quantity, "delayed {from_to(it.was, it.now)}")
    :earlier(it) => (it.quantity, "brought forward {from_to(it.was, it.now)}")
  }

  if line.quantity == 1 { return "{line.name}: {what}." }
  "{line.name} ({quantity} of {line.quantity}): {what}."
}

pub fn for_recipient(news: GiftNews) -> Text {
  match news {
    :on_its_way => "A gift is on its way to you."
    :delayed(it) => "{subject(it)} is delayed {from_to(it.was, it.now)}."
    :earlier(it) => "{subject(it)} is brought forward {from_to(it.was, it.now)}."
    :partly_arrived => "Part of your gift has arrived."
    :arrived => "Your gift has arrived, and there's no more to wait for."
    :canceled => "Your gift is no longer coming."
  }
}

fn subject(day: NewDay) -> Str {
  if day.is_whole_gift { "Your gift" } else { "Part of your gift" }
}

fn from_to(was: Date, now: Date) -> Text {
  pattern = if was.year == now.year { "%a %-d %b" } else { "%a %-d %b %Y" }
  "from {zone.format(pattern, was.start_of_day())} to {zone.format(pattern, now.start_of_day())}"
}

test "the year is given when it changes" {
  was = Date.of(2027, 12, 31) else panic("that's a date")
  now = Date.of(2028, 1, 3) else panic("that's a date")
  expect from_to(was, now) == "from Fri 31 Dec 2027 to Mon 3 Jan 2028"
}
