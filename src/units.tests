import ./samples { box, expected, hour, march }

const scanned = Progress { is_scanned: true }

// Waiting, shipped, delivered and canceled.
fn Units.counts(self) -> (Int, Int, Int, Int) {
  counts = tally(@lots)
  (counts.waiting, counts.shipped, counts.delivered, counts.canceled)
}

fn Units.hear(edit self, tracking: Str, progress: Progress) {
  @follow(place => if place == box(tracking) { progress } else { Progress {} })
}

// Three units, of which two are packed in A.
fn partly_packed() -> Units {
  var units = Units(3, march(5))
  expect units.move(none, box("A"), 2) == 2
  units
}

test "packed units wait until their parcel is scanned, and arrive with it" {
  var units = partly_packed()
  units.hear("A", expected(8, at: 0))
  expect units.counts() == (3, 0, 0, 0)
  expect units.lots.map(lot => (lot.units, lot.day)) == [(2, march(8)), (1, march(5))]
  units.hear("A", scanned)
  expect units.counts() == (1, 2, 0, 0)
  units.hear("A", Progress { delivered_at: hour(9) })
  units.hear("A", scanned)
  expect units.counts() == (1, 0, 2, 0)
}

test "a move takes no more than is there" {
  var units = partly_packed()
  expect units.move(none, box("B"), 2) == 1 and units.move(box("C"), box("B"), 1) == 0
}

test "a shipped unit stays shipped in a new parcel, and waits again on the shelf" {
  var units = partly_packed()
  units.hear("A", scanned)
  expect units.move(box("A"), box("B"), 1) == 1 and units.move(box("A"), none, 1) == 1
  units.hear("A", scanned)
  expect units.counts() == (2, 1, 0, 0)
}

test "only unpacked units can be canceled, and they can't be packed afterward" {
  var units = partly_packed()
  expect not units.cancel(2) and units.cancel(1)
  expect units.move(none, box("B"), 1) == 0 and units.counts() == (2, 0, 0, 1)
}

test "a unit that was wrongly called delivered isn't counted again when it really is" {
  var units = partly_packed()
  units.hear("A", Progress { delivered_at: hour(9) })
  expect units.move(box("A"), none, 1) == 1 and units.move(none, box("B"), 1) == 1
  units.hear("B", Progress { delivered_at: hour(20) })
  expect units.counts() == (1, 0, 2, 0)
}
