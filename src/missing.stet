// Counts what's missing from each lost parcel, by going through an item's moves in the order in
// which they happened. Each lost unit turns up once: by a packing into its parcel, by a repacking
// out of it, which is called a reboxing, or else with the parcel's delivery.
import ./held
import ./item { Move, move_of }
import ./parcel { Parcel }
import ./replay { Leg }
import ./terms { Quantity }

// What warehouses have found of one item.
pub data Found {
  stood_in: List<Move> = [],  // the parts of the losses that a delivery isn't to pack again
  reboxings: List<Leg> = [],  // the parts of the repackings that took lost units
  is_repacked_after_loss: Bool = false,  // whether or not that took any
}

pub fn found_by(posted: [Leg], recoveries: [Leg]) -> Found {
  if not posted.any(leg => leg.kind is :loss) { return Found {} }

  var search = Search {}
  for legs in replay.in_order(posted + recoveries).chunks_by(leg => leg.at) {
    // At a tie, units go into a parcel before any leave it, and it's lost after that.
    for leg in legs {
      if leg.kind is :plain { search.fill(leg) }
    }

    for leg in legs {
      if leg.kind is :plain { search.take_out(leg) }
    }

    for leg in legs {
      if leg.kind is :loss { search.lose(leg) }
    }

    for leg in legs {
      if leg.kind is :recovery { search.deliver(leg) }
    }
  }

  search.found
}

// The moves that count, in which a reboxing is a packing into its new parcel.
pub fn Found.legs(self, take posted: List<Leg>, take recoveries: List<Leg>) -> List<Leg> {
  var legs = held.left_out_of(posted, @reboxings.map(leg => move_of(leg)))
  legs.append(@reboxings.map(leg => Leg { ..leg, from: none }))
  legs.append(held.left_out_of(recoveries, @stood_in))
  legs
}

// Units that are still missing. An early loss is dated before every move into its parcel.
data Loss { entry: Int, units: Quantity, is_early: Bool }

// One use of a tracking number.
data Contents {
  inside: Int = 0,          // It's negative while more are said to have left than to have gone in.
  losses: List<Loss> = [],  // oldest first
  is_filled: Bool = false,
  delivered_at: Moment? = none,
}

data Search {
  parcels: Map<Parcel, Contents> = Map(),
  lost: Set<Parcel> = Set(),
  found: Found = Found {},
}

fn Search.contents(edit self, parcel: Parcel) -> edit Contents {
  @parcels.get_or_insert(parcel, Contents {})
}

fn Search.fill(edit self, leg: Leg) {
  parcel = leg.to else return
  edit contents = @contents(parcel)
  if contents.is_filled and contents.delivered_at != leg.delivered_at { contents = Contents {} }
  contents.is_filled = true
  contents.delivered_at = leg.delivered_at
  contents.inside += leg.quantity
  if leg.from is none { @stand_in(parcel, leg.quantity) }
}

// An early loss takes the units of a later packing. If that stood in for it too, the parcel would
// be delivered empty.
fn Search.stand_in(edit self, parcel: Parcel, packed: Size) {
  var left = packed
  while @contents(parcel).losses.last()?.is_early == false and Quantity.of(left) is some(wanted) {
    left -= @turn_up(parcel, wanted).quantity
  }
}

fn Search.take_out(edit self, leg: Leg) {
  from = leg.from else return
  var plain: Size = leg.quantity
  if leg.to is some(to) and @lost.has(from) {
    @found.is_repacked_after_loss = true
    inside = max(@contents(from).inside, 0)
    while not @contents(from).losses.is_empty() and Quantity.of(plain - inside) is some(wanted) {
      Move { entry, quantity, .. } = @turn_up(from, wanted)
      @found.reboxings.push(Leg { ..leg, kind: :reboxing(entry), quantity })
      @stand_in(to, quantity)
      plain -= quantity
    }
  }

  @contents(from).inside -= plain
}

// Takes up to `wanted` units off the parcel's latest loss.
fn Search.turn_up(edit self, parcel: Parcel, wanted: Quantity) -> Move {
  edit losses = @contents(parcel).losses
  loss = losses.pop() else panic("the parcel has a loss")
  quantity = min(wanted, loss.units)
  if quantity < loss.units { losses.push(Loss { ..loss, units: loss.units - quantity }) }

  move = Move { entry: loss.entry, from: none, to: parcel, quantity }
  @found.stood_in.push(move)
  move
}

fn Search.lose(edit self, leg: Leg) {
  parcel = leg.from else panic("a loss is from a parcel")
  @lost.add(parcel)
  edit contents = @contents(parcel)
  contents.inside -= leg.quantity
  contents.losses.push(Loss {
    entry: leg.entry,
    units: leg.quantity,
    is_early: not contents.is_filled,
  })
}

fn Search.deliver(edit self, recovery: Leg) {
  edit contents = @contents(recovery.to else panic("a recovery is into a parcel"))
  contents.inside += replace(edit contents.losses, []).sum(loss => loss.units)
}
