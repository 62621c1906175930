// Helpers for the scenes in which the shop fetches and confirms notices.
import json { Json }
import server/scenarios { Reply }
import ./cast { Cast }
import ./drafts { backordered, canceled, delayed, jan, quoted }
import ./scenes { shop }

pub const buyer = "buyer:1001"
pub const bo = "recipient:1001:bo"

pub data Mail is Json { reader: Text, version: Int, updates: List<Sentence>, expected: List<Text> }
pub data Sentence is Json { text: Text, reason: Text? }

fn Sentence.with_reason(self) -> Text { @text + (@reason.map(it => " [{it}]") else "") }

pub fn fetch(query: Str = "") -> List<Mail> {
  json.decode<List<Mail>>(shop().get("/outbox{query}").json_at("notices"))
}

pub fn listed(query: Str = "") -> List<Text> { fetch(query).map(mail => copy mail.reader) }

pub fn mail_for(reader: Str) -> Mail {
  fetch().first_where(mail => mail.reader == reader) else panic("that reader has no notice")
}

pub fn says(reader: Str) -> List<Text> {
  mail_for(reader).updates.map(update => update.with_reason())
}

pub fn own_updates(cast: Cast) -> List<Text> {
  updates = json.decode<List<Sentence>>(cast.buyer.get("/order/updates").json_at("updates"))
  updates.map(update => update.with_reason())
}

pub fn post_sent(reader: Str, version: Int) -> Reply {
  shop().post("/outbox/sent", quoted("\{'reader':'{reader}','version':{version}}"))
}

pub fn Mail.confirm(self) { expect post_sent(@reader, @version).status() == 200 }

pub fn confirm_all() {
  for mail in fetch() { mail.confirm() }
}

// One of two mugs is delayed onto the day of the other, which is then canceled.
pub fn lose_a_day(cast: Cast) {
  cast.ship_one()
  cast.tell(jan(3), backordered("1001", "mug", 15))
  confirm_all()
  cast.tell(jan(4), delayed("A", 15))
  cast.tell(jan(5), canceled("1001", "mug", 1))
}
