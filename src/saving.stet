// Saves changes to the store, even when it has too little memory for its own upkeep.
import tasks
import server/rules
import server/saved_state
import ./desk { Desk }
import ./state { database, State }

// The store rewrites its journal a little at a time, before it begins each change. A full server
// can't read a large row for that, so the change is stopped, and the store only puts the rewrite
// off once that has happened twice.
const max_tries = 3

// Saves one change. Running out of memory is a failure, so that the caller can still tidy up.
pub fn save<T: Copy + Owned, E: Copy + Owned>(
  change: pure fn(edit State, edit saved_state.Tx) -> T fails E,
) -> T {
  // The desk is then shown the state that followed the change.
  claim if succeeds { Desk.show called }
  claim before saved_state.Database<State>.state(_) { saved_state.Database.change returned _ }
  claim before Desk.show(saved) {
    last saved_state.Database<State>.state returned latest and identical(latest, saved)
  }

  var tries = 0
  loop {
    tries += 1
    (value, freed) = tasks.isolated(() => database.change(rules.no_caller(), (state, tx) => {
      before = copy state
      (change(edit state, edit tx), state.freed_since(before))
    })) catch tasks.StopReport(stop) {
      if stop.reason is not :memory or stop.had_side_effect or tries == max_tries { fail stop }
      continue
    }

    // This frees any rows that were removed. desk.stet says why `Desk.finish` isn't enough.
    Desk.show(database.state())
    Desk.add_freed(freed)
    return value
  }
}
