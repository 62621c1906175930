// Works out where units end up once they reach a place that moves are held for. Each unit leaves
// each place by its oldest move. Moves may form a loop that a unit goes round thousands of times,
// so whole routes are taken at once, and each uses up a move or the last of the units.
import ./moves { Move, Places }
import ./parcel { Parcel }
import ./terms { Quantity }

pub data Arrival { place: Parcel?, units: Size }

// Takes out of `moves` all that these units make of them, and any loop. Units that stay in `from`
// aren't listed.
pub fn release(edit moves: List<Move>, from: Parcel?, units: Size) -> List<Arrival> {
  var walk = Walk(moves, from), arrivals = List<Arrival>(), left = units
  while left > 0 and walk.go_to_end(walk.start) is some(last) {
    going = min(left, walk.room_from(0))
    walk.use_up_from(0, going)
    arrivals.push(Arrival { place: moves[last].to, units: going })
    left -= going
  }

  // There may be loops down other routes.
  for place in 0..walk.exits.size {
    while walk.go_to_end(place) is not none { walk.close_last_hop() }
  }

  var still_held = List<Move>()
  for at, move in take replace(edit moves, []) {
    quantity = Quantity.of(walk.hops[at].room) else continue
    still_held.push(Move { ..move, quantity })
  }

  moves = still_held
  arrivals
}

// Merges the arrivals at each place into one.
pub fn by_place(arrivals: [Arrival]) -> List<Arrival> {
  var totals = Map<Parcel?, Size>()
  for arrival in arrivals { totals.get_or_insert(arrival.place, 0) += arrival.units }
  totals.map((place, units) => Arrival { place, units })
}

// A move whose places are numbered, and how many more units may make it.
data Hop { from: Size, to: Size, room: Size }

// A route through the moves.
type Walk {
  start: Size,  // the place that was given to `new`
  hops: List<Hop>,
  exits: List<List<Size>>,  // for each place, the hops out of it that are open, oldest last
  route: List<Size> = [],
  left_at: List<Size?>,  // for each place, the position in `route` of the hop that leaves it
}

fn Walk.new(moves: [Move], first: Parcel?) -> Walk {
  var places = Places()
  start = places.number(first)
  hops = moves.map(move => {
    Hop { from: places.number(move.from), to: places.number(move.to), room: move.quantity }
  })

  var exits = List.filled(places.numbers.size, List<Size>())
  for at, hop in reverse hops { exits[hop.from].push(at) }
  Walk { start, hops, exits, left_at: List.filled(places.numbers.size, none) }
}

// Extends the route from `origin` to a place that has no way out, and returns its last hop.
fn Walk.go_to_end(edit self, origin: Size) -> Size? {
  var place: Size = if @route.last() is some(hop) { @hops[hop].to } else { origin }
  while @exits[place].last() is some(hop) {
    @left_at[place] = @route.size
    @route.push(hop)
    place = @hops[hop].to

    // Between them, a loop's moves change nothing, so they needn't wait for a unit. None would ever
    // come if it was packed, unpacked and packed again, and the last message was posted first.
    if @left_at[place] is some(position) { @use_up_from(position, @room_from(position)) }
  }

  @route.last()
}

fn Walk.room_from(self, position: Size) -> Size {
  @route[position..].map(hop => @hops[hop].room).min() else panic("the route goes on from there")
}

// Sends units along the route from this position on, and cuts that part off.
fn Walk.use_up_from(edit self, position: Size, units: Size) {
  for at in @route.split_off(position) {
    edit hop = @hops[at]
    hop.room -= units
    if hop.room == 0 { _ = @exits[hop.from].pop() }
    @left_at[hop.from] = none
  }
}

fn Walk.close_last_hop(edit self) {
  place = @hops[@route.pop() else panic("the route has a hop")].from
  _ = @exits[place].pop()
  @left_at[place] = none
}
