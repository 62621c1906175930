// Keeps each reader's mailbox, which says whether they have a notice and where it starts from.
import ./notice { Notice, Span }
import ./order { Order }
import ./reader { Snapshot, readers_of }
import ./state { Mailbox, State }

// Gives a new version to each reader whose units differ. Their old one is saved, since the shop may
// have fetched it, and a fetch leaves no trace.
pub fn follow(edit state: State, before: Order, after: Order) {
  for reader in readers_of(after) {
    (was, now) = (reader.snapshot(before), reader.snapshot(after))
    if was == now { continue }

    id = reader.id()
    var mailbox = state.mailboxes.get(id) else Mailbox { reader }
    state.snapshots.insert((id, mailbox.version), was)
    mailbox.version += 1
    mailbox.has_notice = span_to(state, mailbox, now).has_news()
    state.mailboxes.put(id, mailbox)
  }
}

fn span_to(state: State, mailbox: Mailbox, take now: Snapshot) -> Span {
  start = state.snapshots.get((mailbox.reader.id(), mailbox.start))
    else panic("a starting point is kept while there's a later version")
  Span { reader: mailbox.reader, start, now, has_had_notice: mailbox.has_had_notice }
}

pub fn notices(state: State, after: Str, limit: Int) -> List<Notice> {
  mailboxes = state.mailboxes.all_by(it => it.unsent).after(after).limit(limit).values()
  mailboxes.map(mailbox => notice_of(state, mailbox))
}

fn notice_of(state: State, mailbox: Mailbox) -> Notice {
  notice = state.orders.read(mailbox.reader.order, order => {
    span_to(state, mailbox, mailbox.reader.snapshot(order)).notice(mailbox.version, order)
  })

  notice else panic("only a placed order has mailboxes")
}
