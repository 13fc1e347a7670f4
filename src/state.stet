// The saved data, and the rules that every change to it has to follow.
import server/saved_state
import server/store
import ./details { Details, Name }
import ./editions { Edition }

// A bundle, and the number of one of its editions. They count from 1.
pub type EditionKey = (Name, Int)

// One buyer's right to one bundle.
pub data Purchase { details: Details }

pub type State {
  pub readonly editions: store.Table<EditionKey, Edition> = store.Table(),
  // The key is the buyer and the bundle.
  pub readonly purchases: store.Table<(Name, Name), Purchase> = store.Table(),
}

pub State is store.Tables

pub const database = saved_state.Database<State>.new()

pub State is saved_state.Stored {
  // This runs after every change, and nothing is saved if a rule is broken.
  fn rules(before: State, after: State, edit tx: saved_state.Tx) {
    editions_are_fixed = after.editions.all_old_rows(before.editions, _ => false)
    tx.guard_rule("an edition is never changed or removed", editions_are_fixed)
  }
}

// Adds an edition of the bundle, and returns its number.
pub fn State.publish(edit self, bundle: Name, take edition: Edition) -> Int {
  number = @editions.count_under(bundle) + 1
  @editions.insert((bundle, number), edition)
  number
}

pub fn State.set_details(edit self, buyer: Name, bundle: Name, take details: Details) {
  @purchases.put((buyer, bundle), Purchase { details })
}
