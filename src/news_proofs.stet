// The sums and lemmas that the proofs about days need.
part of news

spec fn due_on(dues: [Due], day: Date) -> Int {
  dues.sum(due => if due.day == day { due.quantity } else { 0 })
}

spec fn shifted_from(found: [Shift], day: Date) -> Int {
  found.sum(shift => if shift.was == day { shift.quantity } else { 0 })
}

spec fn shifted_to(found: [Shift], day: Date) -> Int {
  found.sum(shift => if shift.now == day { shift.quantity } else { 0 })
}

spec fn balances(before: [Lot], after: [Lot], lost: [Due], gained: [Due]) -> Bool {
  every day: Date {
    on_day(before, day) - on_day(after, day) == due_on(lost, day) - due_on(gained, day)
  }
}

spec fn on_days(lots: [Lot], days: [Date]) -> Int {
  lots.sum(lot => if days.has(lot.day) { lot.units } else { 0 })
}

spec fn due_on_days(dues: [Due], days: [Date]) -> Int {
  dues.sum(due => if days.has(due.day) { due.quantity } else { 0 })
}

// What balances on each day does so over any set of days.
proof fn days_balance(before: [Lot], after: [Lot], lost: [Due], gained: [Due], days: [Date]) {
  require balances(before, after, lost, gained)
  claim on_days(before, days) - on_days(after, days)
    == due_on_days(lost, days) - due_on_days(gained, days)

  if days.size > 0 {
    days_balance(before, after, lost, gained, days[1..])
    first_day_adds(before, lost, days)
    first_day_adds(after, gained, days)
  }
}

proof fn first_day_adds(lots: [Lot], dues: [Due], days: [Date]) {
  require days.size > 0
  claim on_days(lots, days)
    == on_days(lots, days[1..]) + if days[1..].has(days[0]) { 0 } else { on_day(lots, days[0]) }
  claim due_on_days(dues, days)
    == due_on_days(dues, days[1..]) + if days[1..].has(days[0]) { 0 } else { due_on(dues, days[0]) }
}

proof fn totals_balance(before: [Lot], after: [Lot], lost: [Due], gained: [Due]) {
  require balances(before, after, lost, gained)
  claim before.sum(lot => lot.units) - after.sum(lot => lot.units)
    == lost.sum(due => due.quantity) - gained.sum(due => due.quantity)

  spec days = before.map(lot => lot.day)
    + after.map(lot => lot.day)
    + lost.map(due => due.day)
    + gained.map(due => due.day)
  days_balance(before, after, lost, gained, days)
  prove every lot in before { days.has(lot.day) }
  prove every lot in after { days.has(lot.day) }
  prove every due in lost { days.has(due.day) }
  prove every due in gained { days.has(due.day) }
}
