// The stored data, and the rules that every change to it has to pass.
import server/saved_state { Tx }
import server/store

pub data Workstation { token_hash: Text }

pub type State {
  pub workstations: store.Table<Text, Workstation> = store.Table(),  // by name
}

pub State is store.Tables

pub const database = saved_state.Database<State>.new()

pub State is saved_state.Stored {
  fn rules(_before: State, _after: State, edit _tx: Tx) {}
}
