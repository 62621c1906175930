// Counts which of an item's lost units have turned up, by going through its moves in the order in
// which they happened. recovery.stet explains the terms, and moves the units.
import ./moves { Leg, Move, in_order, legs_less, move_of }
import ./parcel { Parcel }
import ./terms { Quantity }

pub data TurnedUp {
  recoveries: List<Leg> = [],  // each of a whole loss, and with that loss's entry
  found_by_warehouse: List<Move> = [],  // the parts of the losses that were packed again or reboxed
  reboxings: List<Leg> = [],  // the parts of the repackings that took lost units
  is_repacked_after_loss: Bool = false,  // whether or not that took any
}

pub fn turned_up(posted: [Leg]) -> TurnedUp {
  if not posted.any(leg => leg.kind is :loss) { return TurnedUp {} }

  recoveries = recoveries_due(posted)
  var search = Search {}
  for legs in in_order(posted + recoveries).chunks_by(leg => leg.at) {
    // At a tie, units go into a parcel before any leave it, and it's lost after that.
    for leg in legs {
      if leg.kind is :plain { search.fill(leg) }
    }

    for leg in legs {
      if leg.kind is :plain { search.take_out(leg) }
    }

    for leg in legs {
      if leg.kind is :loss { search.lose(leg) }
    }

    for leg in legs {
      if leg.kind is :recovery { search.deliver(leg) }
    }
  }

  TurnedUp { ..search.turned_up, recoveries }
}

// The recoveries that one item's posted moves call for. A tracking number may have been used more
// than once, so a loss goes by the delivery that counts for the last move into its parcel, or if
// it's dated before them all, for the first.
pub fn recoveries_due(posted: [Leg]) -> List<Leg> {
  if not posted.any(leg => leg.kind is :loss) { return [] }

  legs = posted.sorted_by(leg => (leg.at, leg.kind is :loss))
  var delivery = Map<Parcel?, Moment?>(), recoveries = List<Leg>()
  for leg in reverse legs { delivery[leg.to] = leg.delivered_at }
  for leg in legs {
    delivery[leg.to] = leg.delivered_at
    if leg.kind is :loss and delivery.get(leg.from) is some(some(at)) and at >= leg.at {
      recoveries.push(Leg {
        ..leg,
        kind: :recovery,
        at,
        from: none,
        to: leg.from,
        delivered_at: at,
      })
    }
  }

  recoveries.sorted_by(leg => leg.entry)
}

// The moves that count. A reboxing is a packing into its new parcel, and a recovery leaves out what
// a warehouse found first.
pub fn TurnedUp.added_to(self, take posted: List<Leg>) -> List<Leg> {
  var legs = legs_less(posted, @reboxings.map(leg => move_of(leg)))
  legs.append(@reboxings.map(leg => Leg { ..leg, from: none }))
  legs.append(legs_less(@recoveries, @found_by_warehouse))
  legs
}

// Units that are still missing. An early loss is dated before every move into its parcel.
data Loss { entry: Int, units: Quantity, is_early: Bool }

// One use of a tracking number.
data Contents {
  inside: Int = 0,          // It's negative while more are said to have left than to have gone in.
  losses: List<Loss> = [],  // oldest first
  is_filled: Bool = false,
  delivered_at: Moment? = none,
}

data Search {
  parcels: Map<Parcel, Contents> = Map(),
  lost: Set<Parcel> = Set(),
  turned_up: TurnedUp = TurnedUp {},
}

fn Search.contents(edit self, parcel: Parcel) -> edit Contents {
  @parcels.get_or_insert(parcel, Contents {})
}

fn Search.fill(edit self, leg: Leg) {
  parcel = leg.to else return
  edit contents = @contents(parcel)
  if contents.is_filled and contents.delivered_at != leg.delivered_at { contents = Contents {} }
  contents.is_filled = true
  contents.delivered_at = leg.delivered_at
  contents.inside += leg.quantity
  if leg.from is none { @pack_again(parcel, leg.quantity) }
}

// An early loss takes the units of a later packing. If that counted as finding them too, the parcel
// would be delivered empty.
fn Search.pack_again(edit self, parcel: Parcel, packed: Size) {
  var left = packed
  while @contents(parcel).losses.last()?.is_early == false and Quantity.of(left) is some(wanted) {
    left -= @take_from_loss(parcel, wanted).quantity
  }
}

fn Search.take_out(edit self, leg: Leg) {
  from = leg.from else return
  var plain: Size = leg.quantity
  if leg.to is some(to) and @lost.has(from) {
    @turned_up.is_repacked_after_loss = true
    inside = max(@contents(from).inside, 0)
    while not @contents(from).losses.is_empty() and Quantity.of(plain - inside) is some(wanted) {
      Move { entry, quantity, .. } = @take_from_loss(from, wanted)
      @turned_up.reboxings.push(Leg { ..leg, kind: :reboxing(entry), quantity })
      @pack_again(to, quantity)
      plain -= quantity
    }
  }

  @contents(from).inside -= plain
}

// Takes up to `wanted` units off the parcel's latest loss.
fn Search.take_from_loss(edit self, parcel: Parcel, wanted: Quantity) -> Move {
  edit losses = @contents(parcel).losses
  loss = losses.pop() else panic("the parcel has a loss")
  quantity = min(wanted, loss.units)
  if quantity < loss.units { losses.push(Loss { ..loss, units: loss.units - quantity }) }

  move = Move { entry: loss.entry, from: none, to: parcel, quantity }
  @turned_up.found_by_warehouse.push(move)
  move
}

fn Search.lose(edit self, leg: Leg) {
  parcel = leg.from else panic("a loss is from a parcel")
  @lost.add(parcel)
  edit contents = @contents(parcel)
  contents.inside -= leg.quantity
  contents.losses.push(Loss {
    entry: leg.entry,
    units: leg.quantity,
    is_early: not contents.is_filled,
  })
}

fn Search.deliver(edit self, recovery: Leg) {
  edit contents = @contents(recovery.to else panic("a recovery is into a parcel"))
  contents.inside += replace(edit contents.losses, []).sum(loss => loss.units)
}
