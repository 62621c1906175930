// The stored data, and the rules that every change to it has to pass.
import server/saved_state { Tx }
import server/store
import ./order { Order }

pub type State { pub orders: store.Table<Text, Order> = store.Table() }
pub State is store.Tables

pub const database = saved_state.Database<State>.new()

pub State is saved_state.Stored {
  fn rules(before: State, after: State, edit tx: Tx) {
    // A new table won't compile until it's listed here.
    State { orders } = after

    tx.guard_rule("what was ordered never changes", orders.all_old_rows(before.orders, _ => false))
  }
}
