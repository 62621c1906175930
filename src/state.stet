// The stored data, and the rules that every change to it has to pass.
import error
import time { Date }
import server/saved_state { Tx }
import server/store
import ./gift { GiftNews }
import ./holder { Holder }
import ./message { Message }
import ./news { Change }
import ./order { Order }
import ./parcel { Parcel, Progress }
import ./reader { Reader, Snapshot }
import ./terms { Id, Words }
import ./units

// Only a key's hash is stored, in hex.
pub data IssuedKey { holder: Holder, hash: Text }

pub data KeyIndexes { hash: store.Index<Text> }

KeyIndexes is store.Indexes<Text, IssuedKey> {
  fn add_keys(edit self, _holder: Text, key: IssuedKey) { @hash.add_unique(key.hash) }
}

// One step of the trail. `sender` is the caller's id.
pub data Entry { sender: Text, received_at: Moment, deed: Deed }
pub type Deed = placed(Id) | posted(Message)

pub fn Entry.message(self) -> Message? {
  if @deed is :posted(message) { message } else { none }
}

pub data EntryIndexes {
  parcel: store.Index<Parcel>,
  message: store.Index<(Text, Text)>,       // by sender and the message's id
  order: store.Index<Text>,                 // by each order that it names
  canceled: store.Index<Text>,              // by the order whose units it cancels
  scan: store.Index<(Parcel, Moment)>,      // by what was scanned, and when
  delivery: store.Index<(Parcel, Moment)>,  // by what was delivered, and when

  // These have only the messages that move units.
  moves_of_order: store.Index<Text>,  // The amount is the order's lines in the message.
  moves_of_parcel: store.Index<Parcel>,  // into it or out of it
  one_order_moves_of_parcel: store.Index<(Parcel, Text)>,  // those that list just this order
}

EntryIndexes is store.Indexes<Int, Entry> {
  fn add_keys(edit self, _number: Int, entry: Entry) {
    match entry.deed {
      :placed(id) => @order.add(id)
      :posted(message) => {
        @message.add_unique((entry.sender, message.id))
        event = message.event.value
        for parcel in event.parcels() { @parcel.add(parcel) }
        if event is :scanned(it) { @scan.add((it.parcel, message.at)) }
        if event is :delivered(it) { @delivery.add((it.parcel, message.at)) }
        if event is :canceled(it) { @canceled.add(it.order) }
        (shares, orders) = (event.shares(), event.orders())
        if event.move() is not none {
          for parcel in event.parcels() {
            @moves_of_parcel.add(parcel)
            if orders is [only] { @one_order_moves_of_parcel.add((parcel, only)) }
          }
        }

        for id in orders {
          @order.add(id)
          if event.move() is not none {
            @moves_of_order.add_amount(id, shares.count(share => share.order == id))
          }
        }
      }
    }
  }
}

// `orders` are all those that a message has put in this parcel, whether or not they're still there.
pub data Tracked { progress: Progress = Progress {}, orders: List<Id> = [] }

// What a reader was told and when, and the entry of the trail that caused it.
pub data Told { entry: Int, at: Moment, text: Text }
pub data ItemUpdate { told: Told, item: Id, change: Change, reason: Words? = none }
pub data GiftUpdate { told: Told, news: GiftNews }

pub data ItemUpdateIndexes {
  cause: store.Index<(Text, Int)>,  // by order and entry

  // By order, item, the day that it gives, if any, and its reason, which is empty if it has none.
  new_day: store.Index<(Text, Text, Date, Text)>,
}

pub data GiftUpdateIndexes { cause: store.Index<(Text, Int)> }

ItemUpdateIndexes is store.Indexes<(Text, Int), ItemUpdate> {
  fn add_keys(edit self, key: (Text, Int), update: ItemUpdate) {
    @cause.add((key.0, update.told.entry))
    if update.change is :delayed(it) | :earlier(it) {
      @new_day.add((key.0, update.item, it.now, update.reason else ""))
    }
  }
}

GiftUpdateIndexes is store.Indexes<(Text, Text, Int), GiftUpdate> {
  fn add_keys(edit self, key: (Text, Text, Int), update: GiftUpdate) {
    @cause.add((key.0, update.told.entry))
  }
}

// A reader has none until their units first change. So version 0 is the order as it was placed, or
// as it stood when the outbox was added.
pub data Mailbox {
  reader: Reader,
  version: Int = 0,
  start: Int = 0,                // the version that their notice starts from
  has_had_notice: Bool = false,  // whether one has been confirmed
  has_notice: Bool = false,
}

pub data MailboxIndexes { unsent: store.Index<Text> }  // by holder, if there's a notice

MailboxIndexes is store.Indexes<Text, Mailbox> {
  fn add_keys(edit self, holder: Text, mailbox: Mailbox) {
    if mailbox.has_notice { @unsent.add(holder) }
  }
}

pub type State {
  pub orders: store.Table<Text, Order> = store.Table(),
  pub parcels: store.Table<Parcel, Tracked> = store.Table(),
  pub trail: store.Table<Int, Entry, store.InMemory, EntryIndexes> = store.Table(),  // from 1 up

  // By order, recipient if there is one, and number. Each reader's updates count from 1, so no gap
  // shows what the others were told.
  pub buyer_updates: store.Table<(Text, Int), ItemUpdate, store.InMemory, ItemUpdateIndexes> =
    store.Table(),
  pub gift_updates: store.Table<(Text, Text, Int), GiftUpdate, store.InMemory, GiftUpdateIndexes> =
    store.Table(),
  pub keys: store.Table<Text, IssuedKey, store.InMemory, KeyIndexes> = store.Table(),  // by holder

  // By holder, and for a snapshot by version too. A reader has one for each version from their
  // starting point on, except the latest, which is read from the order.
  pub mailboxes: store.Table<Text, Mailbox, store.InMemory, MailboxIndexes> = store.Table(),
  pub snapshots: store.Table<(Text, Int), Snapshot> = store.Table(),
}

pub State is store.Tables

pub const database = saved_state.Database<State>.new()

// The shop's `tx.user_id`. Every other caller's has a colon in it.
pub const shop_id = "shop"

// Any sender may be the first to mention a parcel, so one that has no row is just not yet heard of.
pub fn State.tracked(self, parcel: Parcel) -> Tracked { @parcels.get(parcel) else Tracked {} }

pub fn State.progress(self, parcel: Parcel) -> Progress {
  @parcels.read(parcel, tracked => tracked.progress) else Progress {}
}

pub fn State.key_holder(self, hash: Str) -> Holder? {
  (_, key) = try @keys.find(it => it.hash, hash)
  key.holder
}

// Every item has as many units as were ordered.
spec fn State.is_valid(self) -> Bool {
  every id: Text {
    if @orders.row(id) is some(order) { order.has_all_units() }
  }
}

pub proof fn new_state_is_valid() { claim State {}.is_valid() }

pub State is saved_state.Stored {
  fn rules(before: State, after: State, edit tx: Tx) {
    // A new table won't compile until it's listed here.
    State { orders, parcels: _, trail, buyer_updates, gift_updates, keys, mailboxes, snapshots } =
      after

    same_lines = orders.all_changes(before.orders, (_, was, now) => {
      was is none or was.map(order => order.lines()) == now.map(order => order.lines())
    })

    kept_same_lines = tx.keeps_rule("what was ordered never changes", same_lines)
    proved require kept_same_lines

    adds_up = orders.all_changes(before.orders, (_, _, now) => {
      order = now else return true
      order.items.all(item => item.units.ordered == item.line.quantity)
    })

    // Orders start out so, and every change keeps them so.
    tx.guard_rule("an item has as many units as were ordered", adds_up)
    if not tx.skips_proof {
      proved require if before.is_valid() { after.is_valid() }
    }

    stays_final = orders.all_changes(before.orders, (_, was, now) => {
      old_order = was else return true
      now is some(order) and keeps_final_units(old_order, order)
    })

    kept_stays_final = tx.keeps_rule("delivered and canceled units stay so", stays_final)
    proved require kept_stays_final

    trail_grows = trail.all_old_rows(before.trail, _ => false)
    kept_trail_grows = tx.keeps_rule("the trail only grows", trail_grows)
    proved require kept_trail_grows

    stays_told = buyer_updates.all_old_rows(before.buyer_updates, _ => false)
      and gift_updates.all_old_rows(before.gift_updates, _ => false)
    kept_stays_told = tx.keeps_rule("an update is never changed or taken back", stays_told)
    proved require kept_stays_told

    by_shop = keys.all_changes(before.keys, (_, _, _) => tx.user_id == shop_id)
    tx.guard_rule("only the shop issues and revokes keys", by_shop)

    moves_on = mailboxes.all_changes(before.mailboxes, (_, was, now) => {
      earlier = was else return true
      now is some(later) and later.version >= earlier.version and later.start >= earlier.start
    })

    kept_moves_on = tx.keeps_rule("a reader's version and starting point never fall", moves_on)
    proved require kept_moves_on

    confirmed_by_shop = mailboxes.all_changes(before.mailboxes, (_, was, now) => {
      tx.user_id == shop_id or now?.start == (was?.start else 0)
    })

    tx.guard_rule("only the shop confirms notices", confirmed_by_shop)

    stays_confirmable = snapshots.all_changes(before.snapshots, ((holder, version), was, _) => {
      was is none or (mailboxes.get(holder) is some(mailbox) and mailbox.start > version)
    })

    tx.guard_rule("a version is kept as it was until a later one is confirmed", stays_confirmable)
  }

  // A key may be revoked while a request that used it is still running.
  fn check_caller(self, user: saved_state.AppUser, _now: Moment) {
    hash = user.key_hash else return
    if @key_holder(hash) is none { fail error.new(401, code: "key_revoked") }
  }
}

// Units claims this of its own methods. Here it also covers code that replaces an item's Units.
fn keeps_final_units(was: Order, now: Order) -> Bool {
  claim result
    == (now.items.size == was.items.size
      and every at, item in was.items { now.items[at].keeps_final_units_of(item) })

  if now.items.size != was.items.size { return false }
  for at, item in was.items {
    (then, since) = (units.tally(item.units.lots), units.tally(now.items[at].units.lots))
    if since.delivered < then.delivered or since.canceled < then.canceled { return false }
  }

  true
}
