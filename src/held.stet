// Works out where units end up once they reach a place that moves are held for. Each unit leaves
// each place by its oldest move. Moves may form a loop that a unit goes round thousands of times,
// so whole routes are taken at once, and each uses up a move or the last of the units.
import ./item { Move }
import ./parcel { Parcel }
import ./terms { Quantity }

pub data Arrival { place: Parcel?, units: Size }

// Takes out of `moves` all that these units make of them. Those that stay in `from` aren't listed.
pub fn release(edit moves: List<Move>, from: Parcel?, units: Size) -> List<Arrival> {
  if units == 0 { return [] }

  var network = Network(moves, from), arrivals = List<Arrival>(), left = units
  while left > 0 {
    (route, is_loop) = network.next_route()
    room = route.map(at => network.hops[at].room).min() else break
    if is_loop {
      network.use_up(route, room)
    } else {
      going = min(left, room)
      network.use_up(route, going)
      arrivals.push(Arrival { place: moves[route[route.size - 1]].to, units: going })
      left -= going
    }
  }

  var still_held = List<Move>()
  for at, move in moves {
    quantity = Quantity.of(network.hops[at].room) else continue
    still_held.push(Move { ..move, quantity })
  }

  moves = still_held
  arrivals
}

// A move whose places are numbered, and how many more units may make it.
data Hop { from: Size, to: Size, room: Size }

// For each place, `exits` has the hops out of it that still have room, with the oldest last.
type Network { hops: List<Hop>, exits: List<List<Size>> }

const start = 0

fn Network.new(moves: [Move], first: Parcel?) -> Network {
  var numbers = Map<Parcel?, Size>()
  numbers[first] = start
  hops = moves.map(move => {
    from = copy numbers.get_or_insert(move.from, numbers.size)
    Hop { from, to: numbers.get_or_insert(move.to, numbers.size), room: move.quantity }
  })

  var exits = List.filled(numbers.size, List<Size>())
  for at, hop in reverse hops { exits[hop.from].push(at) }
  Network { hops, exits }
}

// The hops that the next unit would make. If they lead into a loop, it's just that loop, and true.
fn Network.next_route(self) -> (List<Size>, Bool) {
  var route = List<Size>(), place: Size = start
  var left_at: List<Size?> = List.filled(@exits.size, none)
  while @exits[place].last() is some(hop) {
    if left_at[place] is some(at) { return (route.split_off(at), true) }
    left_at[place] = route.size
    route.push(hop)
    place = @hops[hop].to
  }

  (route, false)
}

fn Network.use_up(edit self, route: [Size], units: Size) {
  for at in route {
    @hops[at].room -= units
    if @hops[at].room == 0 { _ = @exits[@hops[at].from].pop() }
  }
}
