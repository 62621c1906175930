// The messages that are posted to the service. The trail keeps them in this same form.
import format
import json { Json }
import ./terms { Id, Quantity }

// `id` is the sender's own, and tells a repeat from a new message. `at` is when the event happened.
pub data Message is Json { id: Id, at: Moment, event: format.Flat<Event> }

pub type Event = canceled(Share)

pub Event is Json { tag = :member("type") }

// Some units of one item of one order.
pub data Share { order: Id, item: Id, quantity: Quantity }

// The orders that the event names.
pub fn Event.orders(self) -> List<Id> {
  match self {
    :canceled(share) => [share.order]
  }
}
