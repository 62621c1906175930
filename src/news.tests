import ./samples { box, march }
import ./units { Stage }

fn lot(units: Int, stage: Stage, day: Int, tracking: Str = "A") -> Lot {
  Lot { units, parcel: box(tracking), stage, day: march(day) }
}

fn shift(quantity: Int, was: Int, now: Int) -> Shift {
  Shift { quantity, was: march(was), now: march(now) }
}

test "a new parcel with the same day is no news, and nor are two units that trade days" {
  expect between([lot(2, :shipped, 5)], [lot(1, :shipped, 5, "B"), lot(1, :shipped, 5)]).is_empty()
  before = [lot(1, :shipped, 5), lot(1, :shipped, 9, "B")]
  expect between(before, [lot(1, :shipped, 9, "B"), lot(1, :shipped, 5)]).is_empty()
}

test "a delay counts only the units that moved, even if others are later still" {
  before = [lot(2, :shipped, 5), lot(1, :waiting, 20), lot(1, :delivered, 5)]
  after = [lot(2, :shipped, 7), lot(1, :waiting, 20), lot(1, :delivered, 5)]
  expect between(before, after) == [:delayed(shift(2, was: 5, now: 7))]
}

test "units that come together on one day may be late and early at once" {
  expect between([lot(1, :waiting, 9), lot(2, :waiting, 5)], [lot(3, :waiting, 7)])
    == [:delayed(shift(2, was: 5, now: 7)), :earlier(shift(1, was: 9, now: 7))]
}

test "units that skip a stage are told of once" {
  expect between([lot(2, :waiting, 5)], [lot(2, :delivered, 5)])
    == [:delivered(Count { quantity: 2 })]
}

type Day = Int where 1 <= it <= 4

test "the shifts turn the old days into the new ones" (moves: List<(Day, Day)>) {
  var days = moves.map(move => march(move.0))
  (before, after) =
    (moves.map(it => lot(1, :shipped, it.0)), moves.map(it => lot(1, :shipped, it.1)))
  for found in shifts(before, after) {
    expect found.quantity > 0
    for _ in 0..found.quantity {
      days[days.find(found.was) else panic("no unit had that day")] = found.now
    }
  }

  expect days.sorted() == moves.map(move => march(move.1)).sorted()
}

test "a delay is never an accident of which units were paired" (moves: List<(Day, Day)>) {
  (before, after) =
    (moves.map(it => lot(1, :shipped, it.0)), moves.map(it => lot(1, :shipped, it.1)))
  for change in between(before, after) {
    :delayed(it) = change else continue
    expect after.count(unit => unit.day <= it.was) < before.count(unit => unit.day <= it.was)
  }
}

test "a notice leaves out a new day whose units have been delivered or canceled" {
  stage = each(Stage.delivered, Stage.canceled)
  expect coming_shifts([lot(1, :shipped, 5)], [lot(1, stage, 9)]).is_empty()

  // Nor does it help that another unit had that day all along.
  start = [lot(1, :shipped, 5), lot(1, :shipped, 9)]
  expect coming_shifts(start, [lot(1, stage, 9), lot(1, :shipped, 9)]).is_empty()
}

test "a notice's quantities are cut to what's still to come, and the soonest old days are kept" {
  start = [lot(2, :shipped, 12), lot(2, :shipped, 6), lot(2, :shipped, 5)]
  expect since(start, [lot(3, :delivered, 9), lot(3, :shipped, 9)]) == [
    :delivered(Count { quantity: 3 }),
    :delayed(shift(2, was: 5, now: 9)),
    :delayed(shift(1, was: 6, now: 9)),
  ]
}

test "while every unit is still to come, a notice says what one message would" (
  moves: List<(Day, Day)>,
) {
  (start, now) = (moves.map(it => lot(1, :waiting, it.0)), moves.map(it => lot(1, :shipped, it.1)))
  expect since(start, now) == between(start, now)
}
