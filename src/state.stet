// The stored data, and the rules that every change to it has to pass.
import error
import server/saved_state { Tx }
import server/store
import ./directory { Directory }

pub data KeyIndexes { hash: store.Index<Text> }

pub KeyIndexes is store.Indexes<Text, Text> {
  fn add_keys(edit self, _holder: Text, hash: Text) { @hash.add_unique(hash) }
}

pub type State {
  pub directory: Directory = Directory {},
  // The hash of each engineer's and each gate's key, by the id that it signs in as.
  pub keys: store.Table<Text, Text, store.InMemory, KeyIndexes> = store.Table(),
}

pub State is store.Tables

pub const database = saved_state.Database<State>.new()

pub fn State.key_holder(self, hash: Str) -> Text? {
  (holder, _) = try @keys.find(it => it.hash, hash)
  holder
}

pub State is saved_state.Stored {
  // A key may be revoked while a request that it signed is still waiting.
  fn check_caller(self, user: saved_state.AppUser, _now: Moment) {
    hash = user.key_hash else return
    if @keys.get(user.id) != hash { fail error.new(401, code: "key_revoked") }
  }

  fn rules(_before: State, _after: State, edit _tx: Tx) {}
}
