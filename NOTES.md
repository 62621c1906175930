# Notes

## Open questions
- **Should a replacement that's dated after a reboxing keep its units if it's posted first?** It
  doesn't: the earlier date has them, so that the order of posting never matters. A lost parcel's
  delivery goes the other way, as a rule below says. Either way the buyer is told of one delivery.

## Rules that must always hold
1. My waiting, shipped, delivered and canceled units add up to the quantity that I ordered.
2. What was delivered to me stays delivered, whatever message turns up later.
3. I'm told of a delay only when the expected day for one of my items has really changed.
4. Whoever gets my gift hears when it's coming, and never what it is or what it cost.
5. I see only my own order, and a carrier speaks only for its own parcels.
6. A message that was accepted is in the trail for good, and counts once, however early, late or
   often it's sent.
7. An impossible day in a new message never becomes the day that I expect.
8. If my lost parcel is reported delivered while its units are still unpacked, I'm told that it was
   delivered, once.
9. If the shop mails and confirms my notices, I'm never left with out-of-date news, even when a
   message comes between the fetch and the confirmation, and no confirmed change is offered again.
10. A notice tells me of a new day only for units that are still to come, and only if that differs
    from what I was last sent.
11. A recipient's notice gives away no more of the gift than their own updates may.
12. A reason that I'm given is the note of the message that gave me that new day.
13. A note by itself is never news: it makes no update and no notice.
14. I'm never given the note of a parcel that was by then known to be shared with another order.
15. If my mug is reboxed and delivered, I'm told once, unless it was already replaced or canceled.
16. A delivery that's within the limits is never refused for its size.

## Other rules
- A unit is expected on its item's `promised` day until a message gives a day for the place where
  it is. The message with the latest `at` counts, and at a tie the later day does.
- A message that was stored before impossible days were checked keeps its effect, and its repeats
  get 200.
- Units of one item are alike, so two that trade days are no news. The same goes for all the units
  of one gift.
- An earlier day is announced too, as `earlier`.
- A delay doesn't make a parcel shipped. Only a scan does.
- A shipped unit stays shipped when it's repacked, and is waiting again when it's unpacked. That
  goes by each message's `at`, whenever it arrives. At a tie, the scan comes before the move.
- When only some of an item's units leave a parcel, shipped ones go before waiting ones.
- A unit that leaves a parcel after its delivery is delivered, whichever message arrives first, and
  agents see it as disputed. At a tie, the move comes before the delivery. But if the tracking number
  was used again, the units that were packed since leave first.
- A scan or a delay changes nothing for a delivered unit, even if it's dated after the delivery.
- If one message releases several held ones, readers hear only where things ended up.
- A disputed unit is the first to be moved again. If it was wrongly called delivered, the item's
  next real delivery makes up for it, in whichever parcel, and isn't announced a second time.
  Readers then hear of the unit that's really still to come.
- A lost parcel that turns up is packed again only with items that some message has packed into it.
  Until one has, the `lost` is itself held. A delivery that's over a day older than the last such
  move before the `lost`, or than all of them, was of an earlier use of the tracking number, and
  isn't the parcel's first.
- That second packing takes waiting units before disputed ones. A replacement or a cancellation that
  was posted before the delivery keeps its units, even if it's dated later. What's held has the
  `entry` of the `lost`, and takes the next units to be unpacked.
- If a delivery that's dated before the `lost` is posted late, the second packing is undone. Its
  units stay delivered, and agents see them as disputed.
- Only a `packed`, or a reboxing that counts as one, stands in for that second packing, and each of
  its units does so once, for the latest loss before it. It doesn't until some move of the item into
  the parcel is dated at or before the `lost`. Till then it's taken for the packing that was lost,
  so that its units are delivered.
- A reboxing is the part of a `repacked` that finds lost units. It finds those of the latest loss
  first, even if their packing isn't posted yet. What's in the parcel goes by `at`, and leaves out
  what an earlier use of the tracking number delivered. What's held has the repacking's `entry`, and
  no `from`.
- A reboxing takes waiting units before disputed ones, unless some of what was lost was disputed.
- Once an item has a `repacked` out of a parcel that's dated after its `lost`, all of its moves and
  second packings take their units by `at`, and not in the order of posting. So a replacement keeps
  its units just if it's dated no later than the reboxing. A cancellation always keeps its own.
- An order that was stored with both packings, with a reboxing held, or with the wrong unit moved out
  of a reused tracking number, is put right by its next message. A cancellation is judged after that,
  and changes nothing if it's refused. A unit that was wrongly called delivered stays so, and agents
  see it as disputed.
- A reader's `version` starts at 0, and rises by one with each message that changes how many of their
  units have some stage and day, even if that's no news. Other readers' units don't move it.
- Confirming a version that had no notice moves the starting point, but isn't a recipient's first
  notice. A negative `version` gets 400.
- A recipient gets no update about canceled units, unless that leaves nothing to wait for. If it
  takes a day out of their `expected`, they have a notice, which may have no updates.
- A reader whose `expected` had changed under an older build, with no notice, has one from the
  upgrade on.
- A line for an item that the order doesn't have is ignored, and the rest of its message counts.
- A refused message isn't in the trail, and its `id` can be used again.
- Any warehouse may post about any order or parcel.
- An order can't be edited or removed. There are no returns, and nothing expires.
