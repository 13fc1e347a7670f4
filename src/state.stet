// The saved data, and the rules that every change to it has to follow.
import server/saved_state
import server/store
import ./details { Details, Name }

// One buyer's right to one bundle.
pub data Purchase { details: Details }

pub type State {
  // The key is the buyer and the bundle.
  pub readonly purchases: store.Table<(Name, Name), Purchase> = store.Table(),
}

pub State is store.Tables

pub const database = saved_state.Database<State>.new()

pub State is saved_state.Stored {
  fn rules(_before: State, _after: State, edit _tx: saved_state.Tx) {}
}

pub fn State.set_details(edit self, buyer: Name, bundle: Name, take details: Details) {
  @purchases.put((buyer, bundle), Purchase { details })
}
