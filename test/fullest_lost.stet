// Delivers the fullest parcel on the built server after it was lost, which releases 18 held moves
// of each item.
import ./fullest { deliver, ids, move_all, pack_all, place_all, scatter }
import ./rig { as_agent, as_depot, as_swift, expect_units, message, parcel, start, stop }

fn main() {
  server = start()
  depot = as_depot()
  swift = as_swift()
  agent = as_agent()

  orders = ids()
  pack_all(depot, orders, "A", 19)
  move_all(depot, orders, "loss", 19, 8, id => message(id, "lost", day: 3).put("from", parcel("A")))
  scatter(depot, orders, "A", parcels: 18)
  place_all(orders, 19)
  deliver(swift, "A", day: 4)
  for order in orders { expect_units(agent, order, [18, 0, 1]) }
  stop(server)
}
