// Keeps each reader's mailbox, which says whether they have a notice and where it starts from.
import error
import ./notice { Notice, Span }
import ./order { Order }
import ./reader { Reader, Snapshot, readers_of }
import ./reason
import ./state { Mailbox, State }
import ./terms { Id }

// Other writers wait for a confirmation, so it leaves any more old snapshots to the next one.
const max_snapshots_removed = 10_000

// Gives a new version to each reader whose units differ. Their old one is saved, since the shop may
// have fetched it, and a fetch leaves no trace.
pub fn follow(edit state: State, before: Order, after: Order) {
  for reader in readers_of(after) {
    (was, now) = (reader.snapshot(before), reader.snapshot(after))
    if was == now { continue }

    id = reader.id()
    var mailbox = state.mailboxes.get(id) else Mailbox { reader }
    state.snapshots.insert((id, mailbox.version), was)
    mailbox.version += 1
    mailbox.has_notice = span_to(state, mailbox, now).has_news()
    state.mailboxes.put(id, mailbox)
  }
}

// The mailbox's starting point has to be older than its latest version.
fn span_to(state: State, mailbox: Mailbox, take now: Snapshot) -> Span {
  start = past(state, mailbox.reader, mailbox.start)
  Span { reader: mailbox.reader, start, now, has_had_notice: mailbox.has_had_notice }
}

fn past(state: State, reader: Reader, version: Int) -> Snapshot {
  state.snapshots.get((reader.id(), version)) else panic("it's kept from the starting point on")
}

fn latest(state: State, reader: Reader) -> Snapshot {
  state.orders.read(reader.order, order => reader.snapshot(order))
    else panic("a reader's order has been placed")
}

pub fn notices(state: State, after: Str, limit: Int) -> List<Notice> {
  mailboxes = state.mailboxes.all_by(it => it.unsent).after(after).limit(limit).values()
  mailboxes.map(mailbox => notice_of(state, mailbox))
}

fn notice_of(state: State, mailbox: Mailbox) -> Notice {
  notice = state.orders.read(mailbox.reader.order, order => {
    span = span_to(state, mailbox, mailbox.reader.snapshot(order))
    if mailbox.reader.gift_for is not none { return span.for_recipient(mailbox.version) }
    span.for_buyer(mailbox.version, order.lines(), (item, day) => {
      reason.for_notice(state, order.id, item, day)
    })
  })

  notice else panic("only a placed order has mailboxes")
}

// The order's readers who have a notice, in the outbox's order.
pub fn unsent(state: State, order: Order) -> List<Text> {
  ids = readers_of(order).map(reader => reader.id())
  ids.filter(id => state.mailboxes.get(id)?.has_notice == true).sorted()
}

// Makes this version the reader's starting point, unless a later one already is.
pub fn confirm(edit state: State, id: Str, version: Int) {
  reader = find_reader(state, id) else fail error.not_found("there's no such reader")
  var mailbox = state.mailboxes.get(id) else Mailbox { reader }
  if version > mailbox.version {
    fail error.not_found("the reader hasn't reached that version")
  }

  if version <= mailbox.start { return }

  now = latest(state, reader)
  is_latest = version == mailbox.version
  sent = if is_latest { copy now } else { past(state, reader, version) }
  mailbox.has_had_notice = mailbox.has_had_notice or span_to(state, mailbox, sent).has_news()
  mailbox.start = version
  mailbox.has_notice = not is_latest and span_to(state, mailbox, now).has_news()
  state.mailboxes.put(id, mailbox)
  _ = state.snapshots.remove_range(:between((id, 0), (id, version)), max_snapshots_removed)
}

// The readers who have a notice that their mailbox doesn't show. An older build left them so, since
// it gave no notice for a change to `expected` alone.
pub fn overlooked(state: State) -> List<Text> {
  var found = List<Text>()
  for row in state.mailboxes.all() {
    mailbox = row.value()
    if mailbox.has_notice or mailbox.start == mailbox.version { continue }
    if span_to(state, mailbox, latest(state, mailbox.reader)).has_news() { found.push(row.key()) }
  }

  found
}

pub fn mark_unsent(edit state: State, ids: [Text]) {
  for id in ids {
    _ = state.mailboxes.update(id, mailbox => mailbox.has_notice = true)
  }
}

fn find_reader(state: State, id: Str) -> Reader? {
  order_id = try Id.of(try id.split(':').get(1))
  readers = try state.orders.read(order_id, order => readers_of(order))
  readers.first_where(reader => reader.id() == id)
}
