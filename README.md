# One Story per Order

This is an HTTP service for a shop that wants to tell people where their things are. One order may
ship in three parcels, and one parcel may carry parts of two orders. Warehouses and carriers post
messages about those parcels, which may come late, twice or in any order. The service traces each
thing that was ordered through them, and says only what has changed for the person who's reading.

Buyers get updates by item. Gift recipients get arrival news, without prices or contents. Support
agents see everything.

## The words that it uses
- A **unit** is one of an item, so an order for three mugs has three. Each is at one of four stages:
  waiting, shipped, delivered or canceled. It has shipped once its parcel has been scanned, and until
  then it's waiting, even if it's packed.
- A **move** puts units into a parcel, takes them out, or takes them from one parcel to another.
- A move is **held** if its units aren't yet known to be where it takes them from. The service keeps
  it, and makes it once they are.
- A unit is **disputed** if it was called delivered, and another message puts it somewhere that hasn't
  been delivered. It stays delivered, and only agents see the dispute.
- A **reader** is a buyer or a gift's recipient, and an **update** is one piece of news for them.
- A **notice** sums up what has changed for one reader since the shop last mailed them. The service
  mails and pushes nothing itself, so the shop collects notices from its **outbox**.
- The **trail** is the record of every order and message that was accepted, which agents can read.

## Running it

Build the service, and start it with a secret key for the shop, of 16 bytes or more:

    stet build
    SHOP_KEY=a-long-random-secret-of-your-own tmp/main

It listens on `HOST` and `PORT` (127.0.0.1:8080), and saves in the folder `DATA` (data/). All of its
data is also kept in memory.

Run this example in another shell. The shop orders three mugs as a gift, and two of them are shipped.

```sh
shop=a-long-random-secret-of-your-own
get() { curl -s -H "Authorization: Bearer $1" "127.0.0.1:8080$2"; echo; }
post() { curl -s -H "Authorization: Bearer $1" "127.0.0.1:8080$2" --json "$3"; echo; }
key() { post $shop /keys "$1" | sed 's/.*"key":"\([^"]*\)".*/\1/'; }

post $shop /orders '{"id":"1001","items":[{"item":"mug","name":"Blue mug","quantity":3,
  "unit_price_cents":1250,"promised":"2027-01-08","gift_for":"bo"}]}'
depot=$(key '{"role":"warehouse","name":"depot"}')
swift=$(key '{"role":"carrier","name":"swift"}')

# The carrier's scan comes before the warehouse has said what's in the parcel.
post $swift /messages '{"id":"s1","at":"2027-01-05T18:00:00Z","type":"scanned",
  "parcel":{"carrier":"swift","tracking":"A1"},"expected":"2027-01-11"}'
post $depot /messages '{"id":"d1","at":"2027-01-05T09:00:00Z","type":"packed",
  "parcel":{"carrier":"swift","tracking":"A1"},"expected":"2027-01-08",
  "contents":[{"order":"1001","item":"mug","quantity":2}]}'

# Read the buyer's updates, the recipient's, the agent's trail and the shop's outbox.
get $(key '{"role":"buyer","order":"1001"}') /order/updates
get $(key '{"role":"recipient","order":"1001","gift_for":"bo"}') /gift/updates
get $(key '{"role":"agent","name":"sam"}') /orders/1001/trail
get $shop /outbox
```

The buyer reads "Blue mug (2 of 3): shipped." and "Blue mug (2 of 3): delayed from Fri 8 Jan to Mon
11 Jan." The recipient reads "A gift is on its way to you." and "Part of your gift is delayed from
Fri 8 Jan to Mon 11 Jan." The trail has the order and both messages, and the outbox has a notice for
each of the two readers.

## Routes

Every route but `GET /healthz` takes a bearer key. The shop's is `SHOP_KEY`, and it issues the rest.

| Route | Caller | What it does |
|-|-|-|
| `POST /orders` | shop | Places an order. An item's `gift_for` is optional. |
| `POST /keys` | shop | Returns a `holder` and their `key`, which is shown once and replaces any they had. |
| `DELETE /keys/:holder` | shop | Revokes a key, as in `/keys/carrier:swift`. |
| `POST /messages` | see below | Takes one message. |
| `GET /outbox` | shop | The `notices` that are waiting to be mailed, one for each reader. |
| `POST /outbox/sent` | shop | Confirms the notice that has this `reader` and `version`. |
| `GET /order` | buyer | Each item, with its `units` at each stage and the days that they're `expected`. |
| `GET /order/updates` | buyer | `shipped`, `delivered`, `canceled`, `waiting_again`, `delayed` and `earlier`. |
| `GET /gift` | recipient | The gift's `status`, and the days that it's `expected`. |
| `GET /gift/updates` | recipient | `on_its_way`, `delayed`, `earlier`, `partly_arrived`, `arrived` and `canceled`. |
| `GET /orders/:id` | agent | Where each unit is, what's `held`, disputed or in `unknown_items`, and whose notice is `unsent`. |
| `GET /orders/:id/trail` | agent | Every message about the order or its parcels, and what each reader was `told`. |
| `GET /parcels/:carrier/:tracking/trail` | agent | Every message about one parcel. |

Updates and trails come oldest first, 100 at a time. Pass the last `number` that you saw as
`?after=`, and a `limit` of up to 200. When an order gains a parcel, its trail gains that parcel's
earlier messages too, so read a trail from the start. Errors have an `error` code and a `message`.

## Messages

Each has the sender's own `id`, the time `at` which it happened, and a `type`. A new one gets 201 and
a repeat 200, as an order does, and a different one under a used `id` gets 409. A parcel is a
`carrier` and a `tracking` number, and `contents` lists an `order`, an `item` and a `quantity` on each
line. All but `canceled` may have a `note`. Agents see every note, and **buyers may be shown the note
on a `delayed` or a `backordered`.**

| `type` | Sender | Fields | Meaning |
|-|-|-|-|
| `packed` | warehouse | `parcel`, `contents`, `expected` | These units went into the parcel. |
| `repacked` | warehouse | `from`, `to`, `contents`, `expected` | They changed parcels, and any others stayed. |
| `unpacked` | warehouse | `from`, `contents`, `expected` | They were taken out. `expected` is for all of those items' unpacked units. |
| `lost` | warehouse | `from`, `contents`, `expected` | The parcel has gone missing. These units count as `unpacked`, unless it [turns up](#when-a-lost-parcel-turns-up). |
| `backordered` | warehouse | `order`, `item`, `expected` | The item's unpacked units have a new day. |
| `scanned` | its carrier | `parcel`, and optionally `expected` | The parcel is on its way. |
| `delayed` | its carrier, or a warehouse | `parcel`, `expected` | The parcel has a new day. |
| `delivered` | its carrier | `parcel` | The parcel arrived. |
| `canceled` | shop | `order`, `item`, `quantity` | These won't be sent. It gets 409 unless that many are unpacked. |

A message about an order or a parcel that isn't known yet is kept, and counts once it is. Only a
cancellation never waits.

An `expected` day is impossible if `at` is at or after noon UTC on the following day, when it has
ended everywhere, or if it's more than 730 days after the UTC date of `at`. A `scanned` or `delayed`
with such a day is accepted, and is in the trail as it was posted, but counts as giving no day. Any
other message gets 400 `impossible_day`. An order's `promised` day isn't checked. A message that was
stored before days were checked keeps its effect, and its repeats get 200.

An `at` more than an hour in the future is refused. So is packing into a parcel over a day after it
was delivered, since a tracking number can only be used once. If that packing is posted first, it
stands, and its item's units in the parcel wait for a later delivery.

Ids have up to 64 letters, digits, dots, dashes and underscores, and names and notes up to 200
bytes. An order has up to 100 items of 9,999 units, and takes 2,000 lines of moves and, apart from
those, 2,000 cancellations. Past either, it gets 409 `order_full`. A message has up to 100 lines, and
a parcel takes 100 orders.

## Reasons

When a `delayed` or `backordered` message has a `note`, each `delayed` update that it causes for a
buyer as it's accepted has that note, word for word, as its `reason`. No other update has that field.
So there's none if the message's day only takes effect later, with a packing or with the order. A
recipient never gets one, since a note may say what the gift is, and there's no fixed list of causes.

A `delayed` for a shared parcel gives nobody a reason, though the delay is told and agents see the
note. A parcel is shared once accepted moves into or out of it have listed more than one order, even
if an order isn't placed yet, a move is held, or the units have left.

In a buyer's notice, a `delayed` update has a reason only if all of their own `delayed` and `earlier`
updates that gave that item that new day have that same reason. Otherwise it has none.

## The outbox

The shop fetches notices, mails them, and confirms each one that it has mailed.

A notice says what has changed for one reader since the last that the shop confirmed, or at first
since the order was placed. An order that was stored before the outbox existed starts from how it
stood then. A reader with nothing to be told isn't listed, and a fetch changes nothing.

| Field | Meaning |
|-|-|
| `reader` | The holder, as in `buyer:1001` or `recipient:1001:bo`, whether or not they have a key. |
| `version` | A whole number that stands for how their units are now. It never falls. |
| `updates` | As their own would be if one message had made the whole change, without `number` or `at`. |
| `expected` | The days on which any of their units are still to come, soonest first. |

A change of day is told only as far as the new day has gained units that are still to come, keeping
those from the soonest old days. So "delayed, then delivered" reads only "delivered". A reader whose
`expected` has changed has a notice, even if its `updates` is empty. Until a recipient's first notice
is confirmed, they have one only while some of their gift is shipped or delivered.

Notices come in byte order of `reader`. Pass the last that you saw as `?after=`, with a `limit` as
above. Mail each one, and then post `{"reader":"buyer:1001","version":1}` to `/outbox/sent`. The next
notice starts from that version, even if messages have come since. That version again, or an older
one, gets 200 and changes nothing. An unknown reader, or a version that they haven't reached, gets
404.

## When a lost parcel turns up

After a `lost`, its units are unpacked, so they can be canceled or sent again as a *replacement*.
They may also turn up, in one of three ways, and each lost unit does so only once.

**The parcel is delivered.** If its first delivery is dated at or after the `lost`, what was lost
counts as packed into it again at that moment. This is called a *recovery*. It takes the item's
unpacked units, which are then delivered. It uses none of the order's lines, and is never a reason to
refuse a delivery. A delivery that's dated before the `lost` counts as it does for `unpacked`: the
units stay delivered, and are disputed.

**A warehouse packs the same parcel again.** A `packed` into it, dated after the `lost` and no later
than the delivery, takes the place of that many units of the recovery.

**A warehouse repacks it.** A `repacked` out of it shows that it was found, if it's dated after the
`lost` and no later than any recovery. It takes what's still in the parcel first. The rest, up to what
the `lost` listed and nothing has yet put back, counts as a `packed` into the new parcel. This is
called a *reboxing*.

All three count whichever message is posted first, except that an announced delivery is never taken
back. If too few units are unpacked to go round, the move that goes without is held:
- A recovery goes by the order of posting. A replacement or a cancellation that was posted before the
  delivery keeps its units, even if it's dated later.
- Once an item has a `repacked` out of a parcel that's dated after its `lost`, all of its moves and
  recoveries go by `at` instead, and the earlier date has the units. So a replacement keeps its units
  just if it's dated no later than the reboxing. A cancellation always keeps its own.

## Limits

### Messages are believed
- **Senders' clocks are trusted against each other,** with no allowance but the hour and the day that
  are given under Messages. If a late move shows that a unit had left a parcel before its first scan,
  the unit is waiting again.
- **A placeholder `at` is believed.** A delivery that's dated 1970 delivers nothing. If it's posted
  before the packing, that gets 409 for good.
- **A day that has passed can be announced,** since `expected` is only checked against `at`.
- **A packing that's sent again under a new `id` counts twice.** Once its parcel is delivered, no
  message can put that right.
- **A bad `note` gets its whole message refused,** even a delivery. A note can't be empty, blank or
  over 200 bytes.
- **A note isn't screened, and a reason is never taken back.** A reason that was given before its
  parcel was known to be shared stays, and a notice may repeat it. One that an older build gave for a
  parcel that was already shared stays in the buyer's own updates, but is left out of notices.

### Deliveries and cancellations are final
- **After a wrong delivery, readers hear no more of that unit.** They aren't told that it's disputed,
  or that its replacement has shipped or is delayed.
- **A disputed delivery is always taken to be wrong.** If it was the `lost` that was wrong, the
  item's next real delivery goes untold, so a buyer who has both mugs is still shown one as waiting.
- **Something can arrive unannounced.** A unit that's canceled before its packing is posted stays
  canceled. Nobody is told if a lost parcel is delivered once its replacement is packed.

### Lost parcels
- **A `lost` loses only what it lists.** Anything else in the parcel goes on as before.
- **A replacement with no `lost` before it is held,** if nothing is unpacked. Its delivery is untold
  until the `lost` is posted.
- **A loss can undo a backorder,** since its `expected` is for all of the item's unpacked units. They
  keep that day even if the parcel turns up.
- **A lost parcel's scans are no news** for what was lost. Readers go on expecting the `lost`'s day.
- **A recipient isn't told of a loss that leaves the day as it was,** so their last update may still
  say that the gift is on its way.
- **A reboxed item may end waiting or shipped,** depending on the order of posting or on an upgrade,
  after a `lost` that lists too many and is dated before every packing.

### Reused tracking numbers
- **A tracking number never starts afresh.** If its first use was never reported delivered, a second
  is taken for the same parcel, and shares its scans and its delivery. So using a lost parcel's
  number for another order, even months later, delivers the lost units too.
- **A reused number can hide a dispute.** Agents see none if the unit's new parcel has any delivery,
  however old.
- **A move can take the wrong unit.** If a unit is repacked into a reused number and out again at the
  very same `at`, the move out may take the one that had already arrived. The new parcel's delay and
  delivery then go untold.

### Notices and gifts
- **A notice can leave something out,** since it only compares counts. It misses a mug's delay if
  another that was due on the new day is canceled, and a mug's shipping if another is delivered.
- **A notice can call a delay "brought forward".** That happens if one unit is delayed, and another
  that was due later still is brought forward and delivered.
- **A mailed notice whose confirmation is lost may never be corrected.** If the day goes back to what
  it was, the outbox has nothing for that reader until the shop confirms.
- **A recipient whose gift shipped before the outbox existed counts as having had no notice.** They
  get one for its delays and its arrival, but none if it's first lost and then canceled.
- **A recipient's news may depend on the sizes of a gift's parts,** since equal parts that trade days
  are no news. It never gives a count.

### Memory
- **Partners have no quota, and nothing expires,** so memory fills in the end. Each change of the
  fullest parcel's day keeps megabytes of updates.
- **A full server looks healthy.** Messages get 507, deliveries included, while `/healthz` answers 200.
- **One message can be large.** A delivery of the fullest parcel may make 400,000 updates, which
  takes about a gigabyte of memory and several seconds, while other writes wait. A message's memory
  isn't limited, but it gets 422 after a minute of CPU time.
- **Every version is kept in memory until a later one is confirmed,** since the shop may have
  fetched it. A page of notices for the largest orders can take hundreds of megabytes, and a
  lower `limit` takes less.

## What's proved, and what's only tested

A proof covers every input, and a test covers only those that it tries. In short, it's proved that
units add up to what was ordered, that a delivery is never taken back, and that the code which makes
updates gives a delay only for a real change of day. That each message reaches the right units is
only tested. These two commands check it all:

    stet prove --thorough
    stet test --thorough --scripts

**These are proved of every route's change to the data,** and checked again as it's saved
(src/state.stet):
- What was ordered never changes, and an item has as many units as were ordered.
- An item's delivered and canceled counts never fall.
- Nothing in the trail, and no update, is ever changed or removed.
- A reader's version never falls, and nor does the one that their notice starts from.

A server that refused every message would keep those too, and so would one that called everything
delivered. That good messages are accepted, and that the right units are delivered, is only tested.

**The next are proved of single functions, for every call that returns.** It's only tested that
the server calls them when it should, with the right message, units and reader, and that it saves
and shows their answers. So it isn't proved that an update or a notice reaches its reader.

*Units and parcels* (src/units.stet, src/buyer.stet, src/parcel.stet):
- No move, cancellation or news of a parcel makes or loses a unit, and the four counts that a buyer
  is shown add up to the item's units.
- A parcel's scan or new day changes no unit that's delivered or canceled. A disputed unit may trade
  places with one that really arrived, which changes none of the four counts.
- A parcel's day, whether it was scanned and when it was first delivered are the same in whichever
  order its messages come, and however often. What that means for its units is only tested.

*Updates and notices* (src/news.stet, src/gift.stet, src/notice.stet). A buyer's units are compared
item by item, and a recipient's as one gift. A day's count includes delivered and canceled units, on
the day that they were last expected.
- A delay is given only if the old day's count fell, and the new day's rose.
- A buyer is told of every delivery. A gift is said to have arrived just when some of it has, and
  nothing is left to come.
- In a reader's own updates:
  - If the count up to some day falls, a delay past that day is given.
  - A buyer's `delayed` and `earlier` quantities are positive, and add up to just what each day lost
    or gained. A recipient is told each day whose count changed, and no other.
- In a notice, compared with the last that was confirmed:
  - A new day is given just if both its count and its units still to come have risen. A buyer's
    quantities for that day add up to the smaller rise.
  - A buyer is told of every cancellation.
  - If a day had something still to come, and now has nothing of any of the reader's items, that
    calls for a notice. That other news calls for one is only tested.
  - There's one exception. A recipient who has had no notice is told nothing, unless some of their
    gift is shipped or delivered.

*Reasons in a buyer's own updates* (src/reason.stet):
- Only a delay has a reason. It's the note of a `delayed` or `backordered` that names the new day.
- The note of a parcel that was found to be shared is never given. Finding that out is only tested.
- Any other is given just if some of the item in that parcel is now due on that day, and none was
  before. For a backorder, that goes by the item's unpacked units.
- A notice's reasons are only tested.

*Privacy and senders* (src/privacy.stet, src/access.stet):
- Changing an order's item names, codes or prices, or what happens to other people's items, changes
  nothing in a recipient's two replies, their new updates, or the units that their notice is made
  from. Nor can it turn a reply into a refusal.
- It's only tested that a recipient sees nothing that's kept outside the order, such as a note or the
  buyer's updates, and that their notice adds nothing. The proof also leaves out how many items and
  units there are, how the units got where they are, and how long a reply takes.
- A carrier may report on its own parcels, and on nothing else. Only a carrier may report a delivery,
  only the shop may cancel, and no buyer, recipient or agent may post a message.

**Two rules are only checked as each change is saved.** Nobody but the shop changes keys or confirms
a notice, and a saved version is kept as it was until a later one is confirmed (src/state.stet).

**These are only tested:**
- Messages reach the right units, and leave the right ones waiting and shipped, in any order.
  Generated histories are run against a plain model of the world, both in order and shuffled
  (src/model.tests). A delivery can't be taken back, so a shuffled history's stages and days are
  compared exactly only when its deliveries come last, with a lost parcel's later ones last of all.
  For one item in any order, the last message must leave just the right number delivered, unless
  more had been announced already.
- A lost parcel that turns up is packed again once, by its delivery or by a warehouse, delivers
  just what's still unpacked, and is announced once (src/recovery.tests, src/books.tests). The same
  goes for one that's reboxed, in any order of posting (src/reboxing.tests).
- An order that an older build stored with a missed delivery is put right by its next message
  (src/upgrade.tests).
- When a tracking number is reused, a delivery counts for the right packings, and the right units
  then leave it (src/shipping.tests).
- A move that finds no units changes no stage (src/model.tests). Held moves take their units oldest
  first, at a cost that doesn't grow with their quantities (src/item.tests).
- An impossible day is refused or ignored, and any other is taken, for every type of message
  and on both sides of each bound (src/message.tests).
- An order's moves and its cancellations each stop at 2,000, and stop nothing else
  (src/limits.tests).
- In the generated histories, each buyer and recipient is told of every real change of day, and
  only for their own items. The words "your gift" and "part of your gift" are right.
- The outbox lists just the readers who have news, with just what has changed since the version
  that was last confirmed, and with the right old days. A shop fetches and confirms at generated
  moments, late and twice, against a plain model (src/mailing.tests). Confirmations are also tried
  with races, crashes and a full disk (src/outbox.tests).
- Just the right updates have a reason, in any order of messages. No buyer reads the note
  of a parcel that's known to be shared, and a note is never news (src/reason.tests).
  Which reason a notice gives is tested against the outbox's model.
- A reader whose `expected` had changed under an older build, with no notice, has one once the
  server starts (src/upgrade.tests).
- A generated journey reads the same to a recipient, notices included, when each unit is swapped
  for a bundle of other things, with other prices and notes. No route tells two such gifts
  apart (src/privacy.tests). They do learn that a gift comes in parts.
- Each key opens only its own routes and its own order, and saves nothing if it's revoked or
  replaced in the middle of a request.
- A message counts once, and is saved together with its updates, through races, crashes and a
  full disk.
- The wording and the agents' views are as the tests' examples expect.
- The largest parcel, the longest journey and the most held moves that the limits allow are accepted
  (test/largest.stet). So is a delivery that gives each item of that parcel many new days
  (test/fullest_disputed.stet, test/fullest_lost.stet). The commands above leave out the costliest
  lost parcels (slow/largest_loss.stet, which says how to run it), and a full page of the largest
  orders' notices (slow/largest_outbox.stet).
