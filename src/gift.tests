import ./samples { march }
import ./units { Stage }

fn lot(units: Int, stage: Stage, day: Int) -> Lot {
  Lot { units, parcel: none, stage, day: march(day) }
}

test "a gift's backorder or cancellation is only for someone who has had a notice" {
  (start, now) = ([lot(1, :waiting, 5)], [lot(1, each(Stage.waiting, Stage.canceled), 9)])
  expect since(start, now, has_had_notice: false).is_empty()
  expect since(start, now, has_had_notice: true).size == 1
}

test "a notice is of the whole gift only if that much is left once it's cut" {
  start = [lot(2, :shipped, 5)]
  day = NewDay { was: march(5), now: march(9), is_whole_gift: true }
  expect since(start, [lot(1, :shipped, 9), lot(1, :canceled, 9)], true) == [:delayed(day)]
  expect since(start, [lot(1, :shipped, 9), lot(1, :delivered, 9)], true)
    == [:partly_arrived, :delayed(NewDay { ..day, is_whole_gift: false })]
}
