// Works out which of an item's units have shipped, in the parcels that have had no scan of their
// own. That depends on whether they left an earlier parcel before or after its scan, so the moves
// are played again in the order in which they happened, whichever order they were posted in.
import ./parcel { Parcel }
import ./terms { Quantity }

// A move of some of an item's units, and when it was made. A missing parcel stands for the shelf.
pub data Leg { at: Moment, from: Parcel?, to: Parcel?, quantity: Quantity }

// This compares every field, so that not even a tie depends on which was posted first.
fn Leg.is_before(self, other: Leg) -> Bool {
  (@at, name_of(@from), name_of(@to), @quantity)
    < (other.at, name_of(other.from), name_of(other.to), other.quantity)
}

fn name_of(place: Parcel?) -> (Str, Str) {
  if place is some(parcel) { (parcel.carrier[..], parcel.tracking[..]) } else { ("", "") }
}

pub data Stock { waiting: Size = 0, shipped: Size = 0 }

fn Stock.total(self) -> Int { @waiting + @shipped }

// A leg whose places are numbered, since thousands may be searched for the next one to make.
data Step { from: Size, to: Size, quantity: Quantity, is_after_scan: Bool }

const shelf = 0

// Returns what ends up in each parcel that has had no scan. A scan counts for the units that leave
// at that same moment.
pub fn unscanned_stocks(
  ordered: Quantity,
  take legs: List<Leg>,
  first_scan: fn(Parcel) -> Moment?,
) -> Map<Parcel, Stock> {
  legs.sort_with((a, b) => a.is_before(b))
  var numbers = Map<Parcel?, Size>()
  numbers[none] = shelf
  ends = legs.map(leg => {
    from = copy numbers.get_or_insert(leg.from, numbers.size)
    (from, numbers.get_or_insert(leg.to, numbers.size))
  })

  scans = numbers.map((place, _) => first_scan(try place))
  var steps = List<Step>()
  for at, leg in legs {
    (from, to) = ends[at]
    is_after_scan = scans[from] is some(scanned_at) and scanned_at <= leg.at
    steps.push(Step { from, to, quantity: leg.quantity, is_after_scan })
  }

  var stocks = List.filled(numbers.size, Stock {})
  stocks[shelf].waiting = ordered
  while next_step(steps, stocks) is some(at) { make(steps.remove(at), edit stocks) }

  var found = Map<Parcel, Stock>()
  for place, number in numbers {
    if place is some(parcel) and scans[number] is none { found[parcel] = stocks[number] }
  }

  found
}

// Moves may share a time, and senders' clocks differ, so a move waits for its units. It only makes
// do with fewer once no other can be made in full.
fn next_step(steps: [Step], stocks: [Stock]) -> Int? {
  steps.find_where(step => stocks[step.from].total() >= step.quantity)
    else steps.find_where(step => stocks[step.from].total() > 0)
}

// As in `Units.move`, shipped units go before waiting ones.
fn make(step: Step, edit stocks: [Stock]) {
  shipped = min(step.quantity, stocks[step.from].shipped)
  waiting = min(step.quantity - shipped, stocks[step.from].waiting)
  stocks[step.from].shipped -= shipped
  stocks[step.from].waiting -= waiting

  now_shipped = if step.to == shelf {
    0
  } else if step.is_after_scan {
    shipped + waiting
  } else {
    shipped
  }

  stocks[step.to].shipped += now_shipped
  stocks[step.to].waiting += shipped + waiting - now_shipped
}
