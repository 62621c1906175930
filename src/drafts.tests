// The messages that scenes post. They're written out as JSON, apart from the server's own types, so
// that a renamed field would be noticed and a test can send what's invalid.
import json
import time { Date }

// Turns single quotes into double ones, so that JSON can be written with holes in it.
pub fn quoted(text: Str) -> Text { text.replace("'", `"`) }

// A moment in January 2027.
pub fn jan(day: Int, hour: Int = 0) -> Moment {
  (Date.of(2027, 1, day) else panic("January has that day")).start_of_day() + 1h * hour
}

pub type Role = shop | warehouse | carrier

// A message without its id and its time, and who usually sends it.
pub data Draft { sender: Role, fields: Text }

pub fn Draft.body(self, id: Str, at: Str) -> Text { quoted("\{'id':'{id}','at':'{at}',{@fields}}") }

fn draft(sender: Role, kind: Str, fields: Str) -> Draft {
  Draft { sender, fields: "'type':'{kind}',{fields}" }
}

// A parcel of the carrier "swift".
fn parcel(tracking: Str) -> Text { "\{'carrier':'swift','tracking':'{tracking}'}" }

// Each is an order, an item and a quantity.
pub type Shares = List<(Text, Text, Int)>

fn contents(shares: Shares) -> Text {
  lines = shares.map(((order, item, n)) => "\{'order':'{order}','item':'{item}','quantity':{n}}")
  "'contents':[{lines.join(",")}]"
}

// Every `day` is in January 2027.
fn date(day: Int) -> Text { "2027-01-{day.zero_pad(2)}" }
fn expected(day: Int) -> Text { "'expected':'{date(day)}'" }

pub fn packed(tracking: Str, shares: Shares, day: Int = 8) -> Draft {
  draft(:warehouse, "packed", "'parcel':{parcel(tracking)},{contents(shares)},{expected(day)}")
}

pub fn repacked(from: Str, to: Str, shares: Shares, day: Int = 8) -> Draft {
  parcels = "'from':{parcel(from)},'to':{parcel(to)}"
  draft(:warehouse, "repacked", "{parcels},{contents(shares)},{expected(day)}")
}

pub fn unpacked(from: Str, shares: Shares, day: Int = 8) -> Draft {
  draft(:warehouse, "unpacked", "'from':{parcel(from)},{contents(shares)},{expected(day)}")
}

pub fn lost(from: Str, shares: Shares, day: Int = 8) -> Draft {
  draft(:warehouse, "lost", "'from':{parcel(from)},{contents(shares)},{expected(day)}")
}

pub fn backordered(order: Str, item: Str, day: Int) -> Draft {
  draft(:warehouse, "backordered", "'order':'{order}','item':'{item}',{expected(day)}")
}

pub fn scanned(tracking: Str, day: Int? = none) -> Draft {
  estimate = day.map(it => ",{expected(it)}") else ""
  draft(:carrier, "scanned", "'parcel':{parcel(tracking)}{estimate}")
}

pub fn delayed(tracking: Str, day: Int) -> Draft { delayed_to(tracking, date(day)) }

pub fn delayed_to(tracking: Str, any_date: Str) -> Draft {
  draft(:carrier, "delayed", "'parcel':{parcel(tracking)},'expected':'{any_date}'")
}

pub fn delivered(tracking: Str) -> Draft {
  draft(:carrier, "delivered", "'parcel':{parcel(tracking)}")
}

pub fn canceled(order: Str, item: Str, quantity: Int) -> Draft {
  draft(:shop, "canceled", "'order':'{order}','item':'{item}','quantity':{quantity}")
}

pub fn noted(event: Draft, note: Str) -> Draft {
  Draft { ..event, fields: "{event.fields},'note':{json.quote(note)}" }
}
