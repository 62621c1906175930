// Delivers the fullest parcel on the built server, which makes up for ten disputed units of each
// item.
import exec
import json
import ./fullest { deliver, ids, pack_all, place_all, scatter }
import ./rig { expect_units, long, start, with_key }

fn main() {
  server = start()
  depot = with_key(`{"role":"warehouse","name":"depot"}`)
  swift = with_key(json.object().put("role", "carrier").put("name", long("swift")).finish())
  agent = with_key(`{"role":"agent","name":"sam"}`)

  orders = ids()
  pack_all(depot, orders, "A", 11)
  pack_all(depot, orders, "C", 10)
  deliver(swift, "A", day: 3)
  place_all(orders, 40)
  scatter(depot, orders, "A", parcels: 10)
  deliver(swift, "C", day: 4)
  for order in orders { expect_units(agent, order, [29, 0, 11]) }
  if exec.stop(server, :term, 30s) is not :exited(0) { panic("the server didn't stop cleanly") }
}
