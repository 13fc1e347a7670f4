// Frees the room of what has been ended. A command only marks it, since a full server has too
// little memory to remove thousands of rows in one change. Nothing here changes what's served, so
// a failure is only logged, and the next command of that kind or the next start finishes the job.
import tasks
import server/rules
import ./descriptions { Descriptions }
import ./state { database, State }

const max_batch_size = 512

// Finishes whatever a crash or a failure left undone.
pub fn finish() {
  if database.state().revoked.size() > 0 { clear_revoked() }
}

pub fn clear_revoked() {
  loop {
    batch = save_batch((state, limit) => state.clear_revoked(limit)) catch e {
      Log.line("can't clear away revoked downloads: {e}")
      return
    }

    for id in batch.ids { Descriptions.remove(id) }
    if batch.is_last { return }
  }
}

// Saves one change of about `limit` rows, with as high a limit as there's memory for.
fn save_batch<T: Copy + Owned>(clear: pure fn(edit State, Size) -> T) -> T {
  var limit: Size = max_batch_size
  loop {
    return tasks.isolated(() => database.change(rules.no_caller(), (state, tx) => {
      tx.allow_when_full()
      clear(edit state, limit)
    })) catch tasks.StopReport(stop) {
      if stop.reason is not :memory or limit == 1 { fail stop }
      limit /= 8
      continue
    }
  }
}
