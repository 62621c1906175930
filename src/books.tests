// A second plain model, which only keeps count of mugs. Unlike the world in world.tests, it takes
// reports that can't all be true, so it tests that each lost unit is found once whatever is posted.
import format
import random
import ./direct { item_of, place, post, units_of }
import ./message { Delivery, Message }
import ./samples { Few, Place, box, hour }
import ./state { State }
import ./world { World, places }

// What may be said of Ann's three mugs, true or not.
type Report = move(Place, Place, Few) | loss(Place, Few) | delivery(Place)

fn Report.message(self, number: Int, at: Few) -> Message? {
  var world = World {}
  match self {
    :move(from, to, count) => world.allege(:anns_mugs, from, to, count)
    :loss(from, count) => world.allege(:anns_mugs, from, :shelf, count)
    :delivery(place) => if place is not :shelf {
      world.report(:delivered(Delivery { parcel: box(place.name) }))
    }
  }

  var event = copy (try world.messages.first()).event.value
  if self is :loss(_, _) and event is :unpacked(it) { event = :lost(copy it) }
  Message { id: "m{number}", at: hour(at), event: format.Flat(event) }
}

// The mugs that reports have left in a place, which is negative if they take too many out, and
// those that are missing from it. The `early` ones were lost before any were put in.
data Books { mugs: Int = 0, was_filled: Bool = false, missing: Int = 0, early: Int = 0 }

fn Books.put_back(edit self, count: Int) { @missing = max(@missing - count, 0) }

// Returns how many of these mugs aren't in the parcel, and so are lost ones that were found.
fn Books.find(edit self, count: Int) -> Int {
  found = (count - max(@mugs, 0)).clamp(0, @missing + @early)
  @early -= max(found - @missing, 0)
  @put_back(found)
  found
}

// How many mugs the reports leave in each place.
fn balances(reports: [(Report, Few)]) -> List<Int> {
  var books = List.filled(4, Books {}), unpacked = 3
  for now in 1..=3 {
    current = reports.filter(it => it.1 == now).map(it => it.0)
    moves = current.filter_map(it => {
      if it is :move(from, to, count) and from != to { (Int(from), Int(to), count) } else { none }
    })

    for (from, to, count) in moves {
      books[to].mugs += count
      books[to].was_filled = true
      if from == 0 { books[to].put_back(count) }
    }

    for (from, to, count) in moves.sorted() {
      found = if from == 0 or to == 0 { 0 } else { books[from].find(count) }
      books[from].mugs -= count - found
      books[to].put_back(found)
      unpacked -= found
    }

    for place in [Place.a, Place.b, Place.c] {
      edit parcel = books[Int(place)]
      lost = current.sum(it => if it is :loss(from, count) and from == place { count } else { 0 })
      if parcel.was_filled { parcel.missing += lost } else { parcel.early += lost }
      parcel.mugs -= lost
      unpacked += lost

      arrival = reports.filter(it => it.0 == :delivery(place)).map(it => it.1).min()
      is_packed = reports.any(it => it.0 is :move(from, to, _) and to == place and from != to)
      if is_packed and arrival == now {
        again = replace(edit parcel.missing, 0) + replace(edit parcel.early, 0)
        parcel.mugs += again
        unpacked -= again
      }
    }
  }

  books[0].mugs += unpacked
  books.map(it => it.mugs)
}

// The same, once the held moves are added to where the service has the mugs.
pub fn balances_in(state: State) -> List<Int> {
  item = item_of(state, :anns_mugs)
  Place.all.map(place => {
    parcel = place.parcel()
    item.units.count_in(parcel)
      + item.held.sum(move => if move.to == parcel { move.quantity } else { 0 })
      - item.held.sum(move => if move.from == parcel { move.quantity } else { 0 })
  })
}

// Returns the state once they've all been posted.
fn expect_balances(reports: [(Report, Few)]) -> State {
  var state = State {}, placed_last = State {}
  place(edit state, "1")
  for number, (report, at) in reports {
    message = report.message(number, at) else continue
    expect post(edit state, message) and post(edit placed_last, message)
    expect balances_in(state) == balances(reports[..number + 1])
  }

  place(edit placed_last, "1")
  expect balances_in(placed_last) == balances(reports)
  state
}

test "a loss is packed again once, just while no delivery of its parcel is dated before it" (
  reports: List<(Report, Few)>,
) {
  _ = expect_balances(reports)
}

test "a packing stands in for what was lost before it, among any other reports and in any order" (
  counts: [Few; 3],
  others: List<(Report, Few)>,
  seed: u64,
) {
  var rng = random.new(seed)
  var reports: List<(Report, Few)> = [
    (:move(:shelf, :a, counts[0]), 1),
    (:loss(:a, counts[1]), 1),
    (:move(:shelf, :a, counts[2]), 2 + rng.below(2)),
    (:delivery(:a), 3),
  ]

  reports.extend(others.first_items(6))
  rng.shuffle(edit reports)
  _ = expect_balances(reports)
}

test "each lost mug that's reboxed is found once, among any other reports and in any order" (
  counts: [Few; 3],
  others: List<(Report, Few)>,
  seed: u64,
) {
  var rng = random.new(seed)
  var reports: List<(Report, Few)> = [
    (:move(:shelf, :a, counts[0]), 1),
    (:loss(:a, counts[1]), 1),
    (:move(:a, :b, counts[2]), 2 + rng.below(2)),
  ]

  reports.extend(others.first_items(6))
  var endings = Set<List<Int>>()
  for _ in 0..3 {
    rng.shuffle(edit reports)
    endings.add(places(units_of(expect_balances(reports), :anns_mugs)))
  }

  expect endings.size == 1
}
