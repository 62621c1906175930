// The messages that are posted to the service. The trail keeps them in this same form.
import format
import json { Json }
import time { Date }
import ./parcel { Estimate, Parcel, Progress }
import ./terms { Id, Quantity, Words }

// `id` is the sender's own, and tells a repeat from a new message. `at` is when the event happened.
pub data Message is Json { id: Id, at: Moment, event: format.Flat<Event> }

pub type Event =
  | packed(Packing)
  | repacked(Repacking)
  | unpacked(Unpacking)
  | backordered(Backorder)
  | scanned(Scan)
  | delayed(Delay)
  | delivered(Delivery)
  | canceled(Share)
  | lost(Unpacking)

pub Event is Json { tag = :member("type") }

// Some units of one item of one order.
pub data Share { order: Id, item: Id, quantity: Quantity }

pub type Contents = List<Share> where 1 <= it.size <= 100, "must have 1 to 100 lines"

// Agents see every note, and buyers those that reason.stet picks.
pub data Packing { parcel: Parcel, contents: Contents, expected: Date, note: Words? = none }

pub data Repacking {
  from: Parcel,
  to: Parcel,
  contents: Contents,
  expected: Date,
  note: Words? = none,
} where from != to, "can't be from a parcel to itself"

// In these two, `expected` is for all of each item's units that aren't in a parcel.
pub data Unpacking { from: Parcel, contents: Contents, expected: Date, note: Words? = none }
pub data Backorder { order: Id, item: Id, expected: Date, note: Words? = none }

pub data Scan { parcel: Parcel, expected: Date? = none, note: Words? = none }
pub data Delay { parcel: Parcel, expected: Date, note: Words? = none }
pub data Delivery { parcel: Parcel, note: Words? = none }

// The units that the event moves or cancels.
pub fn Event.shares(self) -> List<Share> {
  match self {
    :packed(it) => it.contents
    :repacked(it) => it.contents
    :unpacked(it) | :lost(it) => it.contents
    :canceled(share) => [share]
    :backordered(_) | :scanned(_) | :delayed(_) | :delivered(_) => []
  }
}

// Where the event takes units from, where it puts them, and which. None stands for the shelf.
pub fn Event.move(self) -> (Parcel?, Parcel?, [Share])? {
  match self {
    :packed(it) => (none, it.parcel, it.contents)
    :repacked(it) => (it.from, it.to, it.contents)
    :unpacked(it) | :lost(it) => (it.from, none, it.contents)
    :backordered(_) | :scanned(_) | :delayed(_) | :delivered(_) | :canceled(_) => none
  }
}

// The orders that the event names, once each.
pub fn Event.orders(self) -> List<Id> {
  if self is :backordered(it) { return [it.order] }
  Set.of(@shares().map(share => copy share.order)).keys()
}

// The items of one order that the event names.
pub fn Event.items_of(self, order: Id) -> List<Id> {
  if self is :backordered(it) and it.order == order { return [it.item] }
  @shares().filter(share => share.order == order).map(share => copy share.item)
}

pub fn Event.parcels(self) -> List<Parcel> {
  match self {
    :packed(it) => [it.parcel]
    :repacked(it) => [it.from, it.to]
    :unpacked(it) | :lost(it) => [it.from]
    :scanned(it) => [it.parcel]
    :delayed(it) => [it.parcel]
    :delivered(it) => [it.parcel]
    :backordered(_) | :canceled(_) => []
  }
}

// The parcel whose progress the message tells of, and what it says.
pub fn Message.report(self) -> (Parcel, Progress)? {
  match @event.value {
    :packed(it) => (it.parcel, Progress { estimate: @estimate(it.expected) })
    :repacked(it) => (it.to, Progress { estimate: @estimate(it.expected) })
    :scanned(it) => {
      (it.parcel, Progress { is_scanned: true, estimate: @estimate_if_possible(it.expected) })
    }
    :delayed(it) => (it.parcel, Progress { estimate: @estimate_if_possible(it.expected) })
    :delivered(it) => (it.parcel, Progress { delivered_at: @at })
    :unpacked(_) | :lost(_) | :backordered(_) | :canceled(_) => none
  }
}

pub fn Message.estimate(self, day: Date) -> Estimate { Estimate { day, at: @at } }

fn Message.estimate_if_possible(self, day: Date?) -> Estimate? {
  estimate = @estimate(try day)
  if estimate.is_possible() { estimate } else { none }
}

// The estimate that the message can't do without. A scan or a delay still counts if it loses its
// own.
pub fn Message.needed_estimate(self) -> Estimate? {
  match @event.value {
    :packed(it) => @estimate(it.expected)
    :repacked(it) => @estimate(it.expected)
    :unpacked(it) | :lost(it) => @estimate(it.expected)
    :backordered(it) => @estimate(it.expected)
    :scanned(_) | :delayed(_) | :delivered(_) | :canceled(_) => none
  }
}
