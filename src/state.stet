// The stored data, and the rules that every change to it has to follow.
import server/saved_state { Tx }
import server/store

pub type State {
  pub floors: store.Table<Int, Moment> = store.Table(),  // when each was opened
}

pub State is store.Tables

pub const database = saved_state.Database<State>.new()

pub State is saved_state.Stored {
  keeps_members = true

  fn rules(before: State, after: State, edit tx: Tx) {
    // A new table won't compile until it's listed here.
    State { floors } = after

    tx.guard_rule("an open floor stays open", floors.all_old_rows(before.floors, _ => false))
  }
}
