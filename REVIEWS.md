# Reviews

## 8 January 2027, at ac5cb2e

### What I tried
All of it was run against the built server.
- About 125,000 possible histories of one item, mostly shuffled and some with the order placed late,
  against a model of my own. None ended with too few delivered, and where that count was right, so
  were the stages and days. Those that I examined with too many had a move posted after a delivery,
  which can't be taken back. None of them used a tracking number again after its delivery.
- 16,000 runs of arbitrary messages, with ties and miscounts. None got a 5xx, and units added up.
- Dates from year 0 to 9999, offsets, a leap second, odd and overlong notes, and unknown fields.
- Every route with every kind of key, and with none. Eight callers posting the same messages through
  a kill, a repeat after a restart, and an upgrade from the last build before the outbox.
- Data reached through a link, opened twice, and cut short. A journal that's cut after a clean stop
  is refused. After a kill, the server starts with what's left and logs the torn line.
- An order in 2,000 parcels, 100 orders through 2,000 parcels (0.8 s for a scan), and a 100-item order
  delayed 400 times.

### Bugs
**1. A mug that's moved out of a reused tracking number is never delivered.** It takes a rare input:
one number used twice for the same item, with the first delivery posted after the second packing.
Order two mugs as a gift, promised for 8 January, and post these in turn. Every move is of one mug,
expected on the 8th. Times are midnight UTC unless given.

| `at` | Message |
|-|-|
| 1 Jan | `packed` in A |
| 1 Jan, 01:00 | A `scanned` |
| 4 Jan | `packed` in A |
| 2 Jan | A `delivered` |
| 5 Jan | `repacked` from A to B |
| 5 Jan, 01:00 | B `scanned` |
| 6 Jan | B `delayed` to the 12th |
| 7 Jan | B `delivered` |

*Right:* a delay to the 12th, and then two delivered. README.md says that the second packing stands,
and after the fourth message the server rightly shows one delivered and one still to come. Only that
one can be repacked, and no message contradicts another.

*Seen:* all get 201, but nobody is told of B's delay or its delivery. It ends with one delivered, and
one shipped in A and expected on the 8th. The gift stays partly arrived, and agents see nothing held
or disputed. With A's delivery posted last, the delay is told, but it ends the same way. It also ends
so with an `unpacked` and a `packed` in place of the repacking.

### For the owner to decide
Each of these follows a written rule or limit. I saw each one, and it could hurt someone. Worst first:

1. **A buyer can read about another's order.** Two orders share a parcel that's delayed with "Ring in
   o24 held at customs". The other order's buyer gets that as their `reason`.
2. **A lost parcel's number, used again, delivers the lost mug.** A is lost in September, and its mug
   is still waiting. In January another order is packed in A and delivered. The first buyer reads
   "Mug: delivered."
3. **A found parcel that's reboxed never arrives.** A is `lost`, then `repacked` from A to B, and B is
   scanned and delivered. The repacking is held, the mug stays waiting, and the shop can still cancel
   it. Likewise, a replacement that's packed with no `lost` before it is held, and its delivery untold.
4. **After a wrong delivery, readers hear no more.** A is delivered, then `lost`, and its replacement
   is packed, scanned and delayed. "Delivered" is the last news. So it is if a late repacking shows
   that the mug was never in the parcel that arrived.
5. **Something can arrive unannounced.** If a cancellation is posted before an earlier packing, the
   mug stays canceled though its parcel is delivered. If a lost parcel is delivered once its
   replacement is packed, readers aren't told, and go on to hear of the replacement's delays.
6. **A notice can leave out a delay.** One mug is shipped for the 8th, another is backordered to the
   15th, a lamp is due on the 8th, and that's confirmed. The shipped mug is delayed to the 15th, and
   the other is canceled. The notice says only "Mug (1 of 2): canceled.", with `expected` unchanged,
   so the buyer can't tell that no mug comes on the 8th. A notice also leaves out that one mug has
   shipped, if another was delivered meanwhile.
7. **A notice can give another parcel's reason,** as the ticket asks, but against rule 12 of NOTES.md.
   Mugs in A and B are delayed to the 12th, A's by "Snow" and then B's by "Box damaged". B is
   delivered. The notice gives "Box damaged" for the mug in A.
8. **A `lost` loses only what it lists,** though it means the whole parcel. A holds a mug and a lamp,
   and the `lost` lists the mug. The lamp stays shipped for the 8th.
9. **A recipient can be left waiting.** A gift that shipped before the outbox existed is lost and
   canceled, and they get no notice. One that's lost with its day unchanged gives them no update,
   so their last is "A gift is on its way to you."
10. **A mailed notice whose confirmation is lost may never be corrected.** A delay to the 12th is
    fetched, and the day goes back to the 8th. The outbox is empty until that version is confirmed.
11. **A bad `note` refuses the whole message.** A delivery with `"note":""` gets 400, as does one with
    over 200 bytes. README.md gives only the upper limit.
12. **A placeholder `at` is believed.** A delivery dated 1970 gets 201 and delivers nothing. If it's
    posted before the packing, that gets 409 for good, even after the real delivery.

## 8 January 2027, a second review, at 3dca6b3

### What I tried
I looked where the review above didn't, again on the built server.
- About 68,000 possible histories of two orders of two items that share parcels, with losses, finds
  and cancellations, against a model of my own. Most were shuffled, and half had many equal times.
  None ended with too few delivered or a move held, and any excess of delivered units was shown as
  disputed. Where times were equal, I didn't compare days, and 610 of 73,000 items differed from my
  model. The three that I read were shipped because a scan comes first at a tie, as NOTES.md says.
- 72,000 runs of arbitrary messages. An outdated delay with a note, posted after them, never changed
  anything, and no move was held while its units were there. In 48, more were delivered than had been
  packed into delivered parcels. The eight that I shrank all had a `lost` that listed too many.
- Upgrades from four earlier builds, each killed partway through 600 histories. Keys, updates and
  repeats were kept, and the old builds then refused the data.
- A shop that fetches and confirms while four senders post, through 40 kills and 20 spells of failed
  writes. Each of 13,000 messages counted once, and each of 27,000 notices went on from the last.
- Full memory, a changed `SHOP_KEY`, `Idempotency-Key`, repeated JSON fields, odd ids in paths, the
  edges of paging, a reader with 12,000 unconfirmed versions, and agents' views of the largest orders.

### Bugs
I found none on input of an ordinary size.

**1. A delivery that's within every limit can be refused for good.** It takes a parcel that no shop is
likely to have. Place 100 orders of 100 items, each of 19 units, promised for 8 December 2026 and a
gift for a different person. Give the orders, items and recipients ids of 64 bytes, and the items
names of 200. Post the first three rows for each order, with a line for each item, and then the last.

| `at` | Message |
|-|-|
| 1 Dec | 19 `packed` in A, expected on the 8th |
| 3 Dec | 19 `lost` from A, expected on the 8th |
| 2 Dec | 1 `repacked` from A to each of B0 to B17, expected on the 10th to the 27th |
| 4 Dec | A `delivered` |

*Right:* 201, and one of each item delivered. Every earlier message got 201, and README.md says that
packing a lost parcel again "is never a reason to refuse a delivery".

*Seen:* 413 `over_memory`, and the same on a second try. Nothing is delivered.

It also happens with no `lost`, and no message that contradicts another. With 40 of each item, pack 11
in A and 10 in C on the 1st, and deliver A on the 3rd. Then post repackings, dated the 2nd, of one
unit from A to each of ten parcels with different days. C's delivery on the 4th gets that 413, after a
restart too, and isn't in the trail. With six parcels, or with short ids and names, it gets 201.

### For the owner to decide
These are besides the twelve above. Each follows a written rule or limit, and I saw each. Worst first:

1. **A buyer who has both mugs can be left waiting for one.** Of two mugs, one is shipped in A. Hearing
   nothing, the warehouse posts A as `lost` on the 4th, and A's real delivery of the 3rd is posted
   late. The other mug is packed in B, scanned, delayed and delivered, and nobody is told any of that.
   It ends with one delivered and one waiting, with nothing held or disputed, and the shop can cancel
   the second. A disputed delivery is always taken to be wrong, and here it was the `lost` that was.
2. **A notice can call a delay "brought forward".** A gift's mug is due on the 8th and its lamp on the
   15th, and that's confirmed. The mug is delayed to the 12th, and the lamp is brought forward to the
   6th and delivered. The recipient's notice says that part has arrived, and "Part of your gift is
   brought forward from Tue 15 Dec to Sat 12 Dec." With two mugs the buyer's does too, with no reason.
3. **A loss can undo a backorder.** One mug is shipped, and the other is backordered to the 30th. The
   first is `lost`, expecting the 12th, so the second is "brought forward" to the 12th. It stays so
   after the lost parcel is delivered.
4. **A lost parcel's scans are no news.** A is `lost`, expecting the 20th, and then scanned, expecting
   the 7th. Readers go on expecting the 20th.
5. **A packing that's sent again under a new `id` counts twice.** With one of two mugs in the parcel,
   its delivery reads "(2 of 2): delivered.", and no message can put that right.
6. **A day that has passed is announced.** On 8 January, a packing that's dated the 2nd gave "brought
   forward from Tue 12 Jan to Tue 5 Jan", in a notice too.
7. **A reused number hides a dispute.** A is delivered, and a late repacking shows that the mug was in
   B. If a delivery of B from three months before is then posted, agents see no dispute.
8. **A full server looks healthy.** Nothing expires, so memory fills in the end. Messages then get 507,
   deliveries included, while `/healthz` answers 200.
