// What a new order or message does to the stored data. A failure here saves nothing.
import error
import server/saved_state { Tx }
import ./item { Line }
import ./message { Message }
import ./order { CancelRefusal, Order }
import ./state { Deed, Entry, State }
import ./terms { Id }

pub type Receipt = new | repeat

pub fn place(edit state: State, tx: Tx, id: Id, lines: [Line]) -> Receipt {
  codes = Set.of(lines.map(line => copy line.item))
  error.check(codes.size == lines.size, "an item is listed twice", code: "repeated_item")
  if state.orders.get(id) is some(known) { return repeat_if(known.lines() == lines) }

  _ = record(edit state, tx, :placed(id))
  state.orders.insert(id, Order(id, lines))
  :new
}

pub fn accept(edit state: State, tx: Tx, message: Message) -> Receipt {
  if state.trail.find(it => it.message, (tx.user_id, message.id)) is some((_, known)) {
    return repeat_if(known.deed == :posted(message))
  }

  event = message.event.value
  _ = record(edit state, tx, :posted(message))
  for id in event.orders() {
    var order = state.orders.get(id) else fail error.not_found("there's no such order")
    order.apply(event) catch refusal { fail error_for(refusal) }
    state.orders.put(id, order)
  }

  :new
}

fn repeat_if(is_same: Bool) -> Receipt {
  if not is_same {
    fail error.conflict("that id was used for something else", code: "id_reused")
  }

  :repeat
}

// Adds to the trail, and returns the entry's number.
fn record(edit state: State, tx: Tx, take deed: Deed) -> Int {
  number = state.trail.size() + 1
  state.trail.insert(number, Entry { sender: tx.user_id, received_at: tx.now, deed })
  number
}

fn error_for(refusal: CancelRefusal) -> error.Error {
  match refusal {
    :no_such_item => error.not_found("the order has no such item")
    :too_few_unpacked => error.conflict("too few units are unpacked", code: "too_few_unpacked")
  }
}
