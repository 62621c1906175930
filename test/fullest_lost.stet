// Delivers the fullest parcel on the built server after it was lost, which releases 18 held moves
// of each item.
import exec
import json
import ./fullest { deliver, ids, move_all, pack_all, place_all, scatter }
import ./rig { expect_units, long, message, parcel, start, with_key }

fn main() {
  server = start()
  depot = with_key(`{"role":"warehouse","name":"depot"}`)
  swift = with_key(json.object().put("role", "carrier").put("name", long("swift")).finish())
  agent = with_key(`{"role":"agent","name":"sam"}`)

  orders = ids()
  pack_all(depot, orders, "A", 19)
  move_all(depot, orders, "loss", 19, 8, id => message(id, "lost", day: 3).put("from", parcel("A")))
  scatter(depot, orders, "A", parcels: 18)
  place_all(orders, 19)
  deliver(swift, "A", day: 4)
  for order in orders { expect_units(agent, order, [18, 0, 1]) }
  if exec.stop(server, :term, 30s) is not :exited(0) { panic("the server didn't stop cleanly") }
}
