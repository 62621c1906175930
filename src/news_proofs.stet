// The sums and lemmas that the proofs about days need.
part of news

spec fn due_on(dues: [Due], day: Date) -> Int {
  dues.sum(due => if due.day == day { due.quantity } else { 0 })
}

spec fn shifted_from(found: [Shift], day: Date) -> Int {
  found.sum(shift => if shift.was == day { shift.quantity } else { 0 })
}

spec fn shifted_to(found: [Shift], day: Date) -> Int {
  found.sum(shift => if shift.now == day { shift.quantity } else { 0 })
}

spec fn balances(before: [Lot], after: [Lot], lost: [Due], gained: [Due]) -> Bool {
  every day: Date {
    on_day(before, day) - on_day(after, day) == due_on(lost, day) - due_on(gained, day)
  }
}

spec fn on_days(lots: [Lot], days: [Date]) -> Int {
  lots.sum(lot => if days.has(lot.day) { lot.units } else { 0 })
}

spec fn due_on_days(dues: [Due], days: [Date]) -> Int {
  dues.sum(due => if days.has(due.day) { due.quantity } else { 0 })
}

// What balances on each day does so over any set of days.
proof fn days_balance(before: [Lot], after: [Lot], lost: [Due], gained: [Due], days: [Date]) {
  require balances(before, after, lost, gained)
  claim on_days(before, days) - on_days(after, days)
    == due_on_days(lost, days) - due_on_days(gained, days)

  if days.size > 0 {
    days_balance(before, after, lost, gained, days[1..])
    first_day_adds(before, lost, days)
    first_day_adds(after, gained, days)
  }
}

proof fn first_day_adds(lots: [Lot], dues: [Due], days: [Date]) {
  require days.size > 0
  claim on_days(lots, days)
    == on_days(lots, days[1..]) + if days[1..].has(days[0]) { 0 } else { on_day(lots, days[0]) }
  claim due_on_days(dues, days)
    == due_on_days(dues, days[1..]) + if days[1..].has(days[0]) { 0 } else { due_on(dues, days[0]) }
}

spec fn days_of(lots: [Lot], dues: [Due]) -> [Date] {
  claim every lot in lots { result.has(lot.day) }
  claim every due in dues { result.has(due.day) }

  lots.map(lot => lot.day) + dues.map(due => due.day)
}

proof fn totals_balance(before: [Lot], after: [Lot], lost: [Due], gained: [Due]) {
  require balances(before, after, lost, gained)
  claim before.sum(lot => lot.units) - after.sum(lot => lot.units)
    == lost.sum(due => due.quantity) - gained.sum(due => due.quantity)

  spec days = days_of(before, lost) + days_of(after, gained)
  days_balance(before, after, lost, gained, days)

  // Those days leave nothing out, so the sums over them are the totals.
  prove every lot in before { days.has(lot.day) }
  prove every lot in after { days.has(lot.day) }
  prove every due in lost { days.has(due.day) }
  prove every due in gained { days.has(due.day) }
}

proof fn balances_by(before: [Lot], after: [Lot], lost: [Due], gained: [Due], last: Date) {
  require balances(before, after, lost, gained)
  claim due_by(before, last) - due_by(after, last)
    == lost.sum(due => if due.day <= last { due.quantity } else { 0 })
      - gained.sum(due => if due.day <= last { due.quantity } else { 0 })

  spec named = days_of(before, lost) + days_of(after, gained)
  spec days = named.filter(day => day <= last)
  days_balance(before, after, lost, gained, days)
  prove every lot in before { days.has(lot.day) == (lot.day <= last) }
  prove every lot in after { days.has(lot.day) == (lot.day <= last) }
  prove every due in lost { days.has(due.day) == (due.day <= last) }
  prove every due in gained { days.has(due.day) == (due.day <= last) }
}

// If fewer units are due by a day, then one of the shifts took some past it.
proof fn shortfall_is_a_delay(before: [Lot], after: [Lot], found: [Shift], last: Date) {
  require every day: Date {
    on_day(before, day) - on_day(after, day) == shifted_from(found, day) - shifted_to(found, day)
  }

  require every shift in found { shift.quantity > 0 }
  require due_by(after, last) < due_by(before, last)
  claim any shift in found { shift.was <= last < shift.now }

  spec lost = found.map(shift => Due { day: shift.was, quantity: shift.quantity })
  spec gained = found.map(shift => Due { day: shift.now, quantity: shift.quantity })
  balances_by(before, after, lost, gained, last)
}
