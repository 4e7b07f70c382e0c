// The stored data, and the rules that every change to it has to pass.
import error
import server/saved_state { Tx }
import server/store
import ./contest { Contest }
import ./machine { Workstation }
import ./papers { Papers }

pub type State {
  // By name.
  pub workstations: store.Table<Text, Workstation, store.InMemory, WorkstationIndexes> =
    store.Table(),
  pub contests: store.Table<Int, Contest> = store.Table(),
  pub papers: store.Table<Int, Papers> = store.Table(),  // by contest
  // The latest contest, which is the one that the workstations follow. It's 0 before the first.
  pub current_id: Int = 0,
}

pub State is store.Tables

pub const database = saved_state.Database<State>.new()

pub fn State.contest(self, id: Int) -> Contest { error.found(@contests.get(id)) }

pub data WorkstationIndexes { token_hash: store.Index<Text> }

WorkstationIndexes is store.Indexes<Text, Workstation> {
  fn add_keys(edit self, _name: Text, workstation: Workstation) {
    @token_hash.add_unique(workstation.token_hash)
  }
}

pub State is saved_state.Stored {
  // A workstation's token may be replaced while a request that used it is waiting for its turn.
  fn check_caller(self, user: saved_state.AppUser, _now: Moment) {
    hash = user.key_hash else return
    if @workstations.get(user.id)?.token_hash != hash {
      fail error.new(401, code: "token_replaced")
    }
  }

  fn rules(_before: State, _after: State, edit _tx: Tx) {}
}
