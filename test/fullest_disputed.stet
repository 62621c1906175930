// Delivers the fullest parcel on the built server, which makes up for ten disputed units of each
// item.
import ./fullest { deliver, ids, pack_all, place_all, scatter }
import ./rig { as_agent, as_depot, as_swift, expect_units, start, stop }

fn main() {
  server = start()
  depot = as_depot()
  swift = as_swift()
  agent = as_agent()

  orders = ids()
  pack_all(depot, orders, "A", 11)
  pack_all(depot, orders, "C", 10)
  deliver(swift, "A", day: 3)
  place_all(orders, 40)
  scatter(depot, orders, "A", parcels: 10)
  deliver(swift, "C", day: 4)
  for order in orders { expect_units(agent, order, [29, 0, 11]) }
  stop(server)
}
