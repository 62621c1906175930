// The stored data, and the rules that every change to it has to pass.
import error
import server/saved_state { Tx }
import server/store
import ./holder { Holder }
import ./order { Order }

// Only a key's hash is stored, in hex.
pub data IssuedKey { holder: Holder, hash: Text }

pub data KeyIndexes { hash: store.Index<Text> }

KeyIndexes is store.Indexes<Text, IssuedKey> {
  fn add_keys(edit self, _holder: Text, key: IssuedKey) { @hash.add_unique(key.hash) }
}

pub type State {
  pub orders: store.Table<Text, Order> = store.Table(),
  pub keys: store.Table<Text, IssuedKey, store.InMemory, KeyIndexes> = store.Table(),  // by holder
}

pub State is store.Tables

pub const database = saved_state.Database<State>.new()

// The shop's `tx.user_id`. Every other caller's has a colon in it.
pub const shop_id = "shop"

pub fn State.key_holder(self, hash: Str) -> Holder? {
  (_, key) = try @keys.find(it => it.hash, hash)
  key.holder
}

pub State is saved_state.Stored {
  fn rules(before: State, after: State, edit tx: Tx) {
    // A new table won't compile until it's listed here.
    State { orders, keys } = after

    tx.guard_rule("what was ordered never changes", orders.all_old_rows(before.orders, _ => false))

    by_shop = keys.all_changes(before.keys, (_, _, _) => tx.user_id == shop_id)
    tx.guard_rule("only the shop issues and revokes keys", by_shop)
  }

  // A key may be revoked while a request that used it is still running.
  fn check_caller(self, user: saved_state.AppUser, _now: Moment) {
    hash = user.key_hash else return
    if @key_holder(hash) is none { fail error.new(401, code: "key_revoked") }
  }
}
