// Where each ordered unit of one item is. Only this module can change that, so its claims hold
// whatever the rest of the program does.
import json { Json }
import time { Date }
import server/store
import ./parcel { Parcel, Progress }
import ./replay { Stock }
import ./terms { Quantity }

pub type Stage = waiting | shipped | delivered | canceled

pub fn Stage.is_final(self) -> Bool { self is :delivered | :canceled }

// Units that are alike. With no parcel they're on the warehouse's shelf. `day` is when they're
// expected, or once their stage is final, when they last were.
pub data Lot { units: Quantity, parcel: Parcel?, stage: Stage, day: Date }

pub spec fn at_stage(lots: [Lot], stage: Stage) -> Int {
  lots.sum(lot => if lot.stage == stage { lot.units } else { 0 })
}

pub spec fn on_day(lots: [Lot], day: Date) -> Int {
  lots.sum(lot => if lot.day == day { lot.units } else { 0 })
}

pub type Units { pub readonly ordered: Quantity, pub readonly lots: List<Lot> }
  // No unit is ever made or lost.
  claim @lots.sum(lot => lot.units) == @ordered
  claim every method { @ordered == old @ordered }

  // Nothing takes back a delivery or a cancellation.
  claim every method {
    at_stage(@lots, :delivered) >= at_stage(old @lots, :delivered)
  }
  claim every method { at_stage(@lots, :canceled) >= at_stage(old @lots, :canceled) }

pub Units is store.Row
pub Units is Equal

pub fn Units.new(ordered: Quantity, promised: Date) -> Units {
  claim result.ordered == ordered and at_stage(result.lots, :waiting) == ordered

  Units { ordered, lots: [Lot { units: ordered, parcel: none, stage: :waiting, day: promised }] }
}

pub data Tally is Json { waiting: Int, shipped: Int, delivered: Int, canceled: Int }

pub fn tally(lots: [Lot]) -> Tally {
  claim result.waiting == at_stage(lots, :waiting) and result.shipped == at_stage(lots, :shipped)
  claim result.delivered == at_stage(lots, :delivered)
  claim result.canceled == at_stage(lots, :canceled)
  claim result.waiting + result.shipped + result.delivered + result.canceled
    == lots.sum(lot => lot.units)

  var counts = Tally { waiting: 0, shipped: 0, delivered: 0, canceled: 0 }
  for lot in lots {
    match lot.stage {
      :waiting => counts.waiting += lot.units
      :shipped => counts.shipped += lot.units
      :delivered => counts.delivered += lot.units
      :canceled => counts.canceled += lot.units
    }
  }

  counts
}

pub data Due is Json { day: Date, quantity: Int }

// How many units are still to come on each day, soonest first.
pub fn schedule(lots: [Lot]) -> List<Due> {
  claim every day: Date {
    (any due in result { due.day == day })
      == any lot in lots { lot.day == day and lot.stage is :waiting | :shipped }
  }

  var days = Map<Date, Int>()
  for lot in lots {
    if not lot.stage.is_final() { days.get_or_insert(lot.day, 0) += lot.units }
  }

  days.map((day, quantity) => Due { day, quantity }).sorted_by(due => due.day)
}

// How many units a move out of this place could take.
pub fn Units.count_in(self, place: Parcel?) -> Size {
  @lots.sum(lot => if lot.parcel == place and lot.stage is not :canceled { lot.units } else { 0 })
}

// Moves as many of the `wanted` units as `from` has, and returns how many that was. They keep their
// stage and their day until the next `follow`.
pub fn Units.move(edit self, from: Parcel?, to: Parcel?, wanted: Size) -> Size {
  claim result <= wanted
  claim every stage: Stage { at_stage(@lots, stage) == at_stage(old @lots, stage) }
  claim every day: Date { on_day(@lots, day) == on_day(old @lots, day) }

  // Units that were wrongly called delivered go first. Then their real delivery sets the count
  // right, where it would otherwise add to it.
  var left = wanted
  left -= shift(edit @lots, (from, :delivered), (to, :delivered), left)
  left -= shift(edit @lots, (from, :shipped), (to, :shipped), left)
  left -= shift(edit @lots, (from, :waiting), (to, :waiting), left)
  wanted - left
}

// Returns false, and cancels nothing, unless that many units are waiting and not yet packed.
pub fn Units.cancel(edit self, units: Quantity) -> Bool {
  claim if result {
    at_stage(@lots, :canceled) == at_stage(old @lots, :canceled) + units
  }

  claim if not result { @lots == old @lots }
  claim at_stage(@lots, :shipped) == at_stage(old @lots, :shipped)
  claim every day: Date { on_day(@lots, day) == on_day(old @lots, day) }

  var lots = copy @lots
  if shift(edit lots, (none, :waiting), (none, :canceled), units) < units { return false }
  @lots = lots
  true
}

// Gives up to `wanted` units a new place and stage, and returns how many. It splits one lot at
// most.
fn shift(edit lots: List<Lot>, from: (Parcel?, Stage), to: (Parcel?, Stage), wanted: Size) -> Size {
  claim result <= wanted
  claim lots.sum(lot => lot.units) == (old lots).sum(lot => lot.units)
  claim every day: Date { on_day(lots, day) == on_day(old lots, day) }
  claim every stage: Stage {
    at_stage(lots, stage)
      == at_stage(old lots, stage)
        - (if stage == from.1 { result } else { 0 })
        + (if stage == to.1 { result } else { 0 })
  }

  var left = wanted
  for at in 0..lots.size {
    if left == 0 { break }

    // There may be thousands of lots, and stages are quicker to compare than parcels.
    if lots[at].stage != from.1 or lots[at].parcel != from.0 { continue }
    lot = lots[at]
    units = min(left, lot.units)
    lots[at] = Lot { units, parcel: to.0, stage: to.1, day: lot.day }
    if units < lot.units { lots.push(Lot { ..lot, units: lot.units - units }) }
    left -= units
  }

  wanted - left
}

// A delivery can't be taken back, so a unit that was wrongly called delivered trades places with
// one that `stocks` says has really arrived. Units are alike, so that sets both of them right.
pub fn Units.make_good(edit self, stocks: Map<Parcel?, Stock>) {
  claim every stage: Stage { at_stage(@lots, stage) == at_stage(old @lots, stage) }
  claim every day: Date { on_day(@lots, day) == on_day(old @lots, day) }

  var wrong = List<(Parcel?, Size)>(), untold = List<(Parcel?, Size)>()
  for (place, stage), units in excess_over(stocks, @lots) {
    if stage is :delivered and units > 0 { wrong.push((place, units)) }
    if stage is :delivered and units < 0 { untold.push((place, -units)) }
  }

  for (place, units) in untold {
    var left = units
    while left > 0 and wrong.pop() is some((other, spare)) {
      wanted = min(left, spare)
      traded = @trade(coming_in: place, delivered_in: other, wanted: wanted)
      if traded < spare { wrong.push((other, spare - traded)) }
      if traded < wanted { break }
      left -= traded
    }
  }
}

// Swaps up to `wanted` units that are still to come for delivered ones, and returns how many.
fn Units.trade(edit self, coming_in: Parcel?, delivered_in: Parcel?, wanted: Size) -> Size {
  claim result <= wanted
  claim every stage: Stage { at_stage(@lots, stage) == at_stage(old @lots, stage) }
  claim every day: Date { on_day(@lots, day) == on_day(old @lots, day) }

  shipped = shift(edit @lots, (coming_in, :shipped), (delivered_in, :shipped), wanted)
  waiting = shift(edit @lots, (coming_in, :waiting), (delivered_in, :waiting), wanted - shipped)
  shift(edit @lots, (delivered_in, :delivered), (coming_in, :delivered), shipped + waiting)
}

// Delivers the units that `stocks` says have arrived, even if they've since been moved elsewhere.
pub fn Units.deliver(edit self, stocks: Map<Parcel?, Stock>) {
  claim at_stage(@lots, :canceled) == at_stage(old @lots, :canceled)
  claim every day: Date { on_day(@lots, day) == on_day(old @lots, day) }

  for (place, stage), units in excess_over(stocks, @lots) {
    if stage is not :delivered or units >= 0 { continue }
    shipped = shift(edit @lots, (place, :shipped), (place, :delivered), -units)
    _ = shift(edit @lots, (place, :waiting), (place, :delivered), -units - shipped)
  }
}

// Brings every lot up to date with what's known of the place where it is.
pub fn Units.follow(edit self, progress_of: fn(Parcel?) -> Progress) {
  // No unit that has arrived or was canceled changes at all, not even its day.
  claim @lots.size == (old @lots).size
  claim every at, lot in old @lots {
    if lot.stage is :delivered | :canceled { @lots[at] == lot }
  }

  for edit lot in @lots { lot = lot.following(progress_of(lot.parcel)) }
}

fn Lot.following(self, progress: Progress) -> Lot {
  claim result.units == @units and result.parcel == @parcel

  // No message changes a unit that has arrived or was canceled.
  claim if @stage is :delivered | :canceled { result == self }

  // A unit arrives only with its parcel, and is never called late as it does.
  claim if result.stage is :delivered and @stage is not :delivered {
    progress.delivered_at is not none and result.day == @day
  }

  if @stage.is_final() { return self }
  if progress.delivered_at is not none { return Lot { ..self, stage: :delivered } }

  // A unit that's repacked on its way is still shipped, though its new parcel has had no scan.
  stage: Stage = if @parcel is none {
    :waiting
  } else if progress.is_scanned {
    :shipped
  } else {
    @stage
  }

  Lot { ..self, stage, day: progress.estimate?.day else @day }
}

// Turns waiting units into shipped ones, or back, where a parcel has more of the one than `stocks`
// says and fewer of the other. It takes both, since a stock also counts any disputed units.
pub fn Units.restage(edit self, stocks: Map<Parcel?, Stock>) {
  claim every day: Date { on_day(@lots, day) == on_day(old @lots, day) }
  claim at_stage(@lots, :delivered) == at_stage(old @lots, :delivered)
  claim at_stage(@lots, :canceled) == at_stage(old @lots, :canceled)
  claim @lots.size >= (old @lots).size
  claim every at, lot in old @lots {
    if lot.stage is :delivered | :canceled { @lots[at] == lot }
  }

  var excess = excess_over(stocks, @lots)
  for at in 0..@lots.size {
    lot = @lots[at]
    parcel = lot.parcel else continue
    if lot.stage.is_final() { continue }
    other: Stage = if lot.stage is :waiting { :shipped } else { :waiting }
    too_many = excess.get((parcel, lot.stage)) else continue
    too_few = -(excess.get((parcel, other)) else continue)
    units = min(lot.units, min(too_many, too_few))
    if units <= 0 { continue }

    excess[(parcel, lot.stage)] = too_many - units
    excess[(parcel, other)] = units - too_few
    @lots[at] = Lot { ..lot, units, stage: other }
    if units < lot.units { @lots.push(Lot { ..lot, units: lot.units - units }) }
  }
}

// How many more units the lots have than the stocks, for each place and stage.
fn excess_over(stocks: Map<Parcel?, Stock>, lots: [Lot]) -> Map<(Parcel?, Stage), Int> {
  var excess = Map<(Parcel?, Stage), Int>()
  for place, stock in stocks {
    if stock.waiting > 0 { excess[(place, :waiting)] = -stock.waiting }
    if stock.shipped > 0 { excess[(place, :shipped)] = -stock.shipped }
    if stock.delivered > 0 { excess[(place, :delivered)] = -stock.delivered }
  }

  for lot in lots {
    excess.get_or_insert((lot.parcel, lot.stage), 0) += lot.units
  }

  excess
}
