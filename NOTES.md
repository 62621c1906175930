# Notes

README.md explains the words that are used here.

## Rules that must always hold
1. My waiting, shipped, delivered and canceled units add up to the quantity that I ordered.
2. What was delivered to me stays delivered, whatever message turns up later.
3. I'm told of a delay only when the expected day for one of my items has really changed. A notice
   gives a new day only for units that are still to come, and only if it differs from what I was last
   sent.
4. Whoever gets my gift hears when it's coming, and never what it is or what it cost, whether in
   their own updates or in a notice.
5. I see only my own order, and a carrier speaks only for its own parcels.
6. A message that was accepted is in the trail for good, and counts once, however early, late or
   often it's sent.
7. An impossible day in a new message never becomes the day that I expect.
8. If my lost units are delivered, in their own parcel or a new one, I'm told so once, unless a
   replacement or a cancellation had left none unpacked.
9. If the shop mails and confirms my notices, I'm never left with out-of-date news, even when a
   message comes between the fetch and the confirmation, and no confirmed change is offered again.
10. A note is never news by itself. I'm given one only as the reason for the new day that its own
    message gave me, and never if its parcel was by then known to be shared with another order.
11. A delivery that's within the limits is never refused for its size.

## Other rules

### Orders and messages
- An order can't be edited or removed, and there are no returns.
- Any warehouse may post about any order or parcel.
- A line for an item that the order doesn't have is ignored, and the rest of its message counts.
- A refused message isn't in the trail, and its `id` can be used again.

### Days and stages
- A unit is expected on its item's `promised` day until a message gives a day for the place where
  it is. The message with the latest `at` counts, and at a tie the later day does.
- Units of one item are alike, so two that trade days are no news.
- A shipped unit stays shipped when it's repacked, and is waiting again when it's unpacked.
- At the same `at`, a scan comes before a move, and a move before a delivery.
- When only some of an item's units leave a place, disputed ones go first, then shipped ones, and
  then waiting ones. But if a tracking number was used again, the units that were packed since leave
  before those that it delivered.
- A unit that leaves a parcel after its delivery is delivered and disputed, whichever message is
  posted first.
- A scan or a delay changes nothing for a delivered unit, even if it's dated after the delivery.
- If a unit was wrongly called delivered, the item's next real delivery makes up for it, in whichever
  parcel, and isn't announced a second time. Readers then hear of the unit that's really still to come.
- If one message releases several held moves, readers hear only where things ended up.

### Lost parcels
- A recovery is only of items that some message has packed into the lost parcel. Until one has, the
  `lost` is itself held.
- A delivery that's over a day older than the last move into the parcel before the `lost`, or than
  all such moves, was of an earlier use of the tracking number, and isn't the parcel's first.
- A recovery takes waiting units before disputed ones. So does a reboxing, unless some of what was
  lost was disputed.
- A held recovery has the `entry` of the `lost`, and a held reboxing has that of the `repacked`.
  Neither has a `from`, and each takes the next units to be unpacked.
- If a delivery that's dated before the `lost` is posted late, the recovery is undone, and its units
  are disputed.
- Only a `packed`, or a reboxing that counts as one, takes the place of a recovery. Each of its units
  does so once, for the latest loss before it. It doesn't until some move of the item into the parcel
  is dated at or before the `lost`. Till then it's taken for the packing that was lost, so that its
  units are delivered.
- A reboxing finds the units of the latest loss first, even if their packing isn't posted yet. What's
  still in the parcel goes by `at`, and leaves out what an earlier use of the tracking number
  delivered.

### Notices
- A reader's `version` starts at 0, and rises by one with each message that changes how many of their
  units have some stage and day, even if that's no news. Other readers' units don't move it.
- Confirming a version that had no notice moves the starting point, but isn't a recipient's first
  notice. A negative `version` gets 400.
- A recipient gets no update about canceled units, unless that leaves nothing to wait for.

### Data from older builds
- An order that was stored with both a recovery and the packing that takes its place, with a reboxing
  held, or with the wrong unit moved out of a reused tracking number, is put right by its next
  message. A cancellation is judged after that, and changes nothing if it's refused. A unit that was
  wrongly called delivered is then disputed.
- A reader whose `expected` had changed with no notice has one from the upgrade on.
