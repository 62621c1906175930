// Works out where units end up once they reach a place that moves are held for. Each unit leaves
// each place by its oldest move. Moves may form a loop that a unit goes round thousands of times,
// so whole routes are taken at once, and each uses up a move or the last of the units.
import ./moves { Move }
import ./parcel { Parcel }
import ./terms { Quantity }

pub data Arrival { place: Parcel?, units: Size }

// Takes out of `moves` all that these units make of them, and any loop. Units that stay in `from`
// aren't listed.
pub fn release(edit moves: List<Move>, from: Parcel?, units: Size) -> List<Arrival> {
  var walk = Walk(moves, from), arrivals = List<Arrival>(), left = units
  while left > 0 and walk.go_to_end(start) is some(last) {
    going = min(left, walk.room_from(0))
    walk.use_up_from(0, going)
    arrivals.push(Arrival { place: moves[last].to, units: going })
    left -= going
  }

  // There may be loops down other routes.
  for place in 0..walk.exits.size {
    while walk.go_to_end(place) is not none { walk.close_last_hop() }
  }

  var still_held = List<Move>()
  for at, move in take replace(edit moves, []) {
    quantity = Quantity.of(walk.hops[at].room) else continue
    still_held.push(Move { ..move, quantity })
  }

  moves = still_held
  arrivals
}

// A move whose places are numbered, and how many more units may make it.
data Hop { from: Size, to: Size, room: Size }

// A route through the moves. The place that's given to `new` is numbered `start`.
type Walk {
  hops: List<Hop>,
  exits: List<List<Size>>,  // for each place, the hops out of it that are open, oldest last
  route: List<Size> = [],
  left_at: List<Size?>,  // for each place, the position in `route` of the hop that leaves it
}

const start = 0

fn Walk.new(moves: [Move], first: Parcel?) -> Walk {
  var numbers = Map<Parcel?, Size>()
  numbers[first] = start
  hops = moves.map(move => {
    from = copy numbers.get_or_insert(move.from, numbers.size)
    Hop { from, to: numbers.get_or_insert(move.to, numbers.size), room: move.quantity }
  })

  var exits = List.filled(numbers.size, List<Size>())
  for at, hop in reverse hops { exits[hop.from].push(at) }
  Walk { hops, exits, left_at: List.filled(numbers.size, none) }
}

// Extends the route from `origin` to a place that has no way out, and returns its last hop.
fn Walk.go_to_end(edit self, origin: Size) -> Size? {
  var place: Size = if @route.last() is some(hop) { @hops[hop].to } else { origin }
  while @exits[place].last() is some(hop) {
    @left_at[place] = @route.size
    @route.push(hop)
    place = @hops[hop].to

    // Between them, a loop's moves change nothing, so they needn't wait for a unit. None would ever
    // come if it was packed, unpacked and packed again, and the last message was posted first.
    if @left_at[place] is some(position) { @use_up_from(position, @room_from(position)) }
  }

  @route.last()
}

fn Walk.room_from(self, position: Size) -> Size {
  @route[position..].map(hop => @hops[hop].room).min() else panic("the route goes on from there")
}

// Sends units along the route from this position on, and cuts that part off.
fn Walk.use_up_from(edit self, position: Size, units: Size) {
  for at in @route.split_off(position) {
    edit hop = @hops[at]
    hop.room -= units
    if hop.room == 0 { _ = @exits[hop.from].pop() }
    @left_at[hop.from] = none
  }
}

fn Walk.close_last_hop(edit self) {
  place = @hops[@route.pop() else panic("the route has a hop")].from
  _ = @exits[place].pop()
  @left_at[place] = none
}
