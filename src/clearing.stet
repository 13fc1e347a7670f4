// Frees the room of what has been ended or removed. A command only marks it, since a full server
// has too little memory to remove thousands of rows in one change. Nothing here changes what's
// served, so a failure is only logged, and the next command of that kind or the next start finishes
// the job.
import io
import tasks
import server/rules
import ./descriptions { Descriptions }
import ./details { Name }
import ./packs
import ./state { database, DownloadId, EditionKey, State }

const max_batch_size = 512

// Finishes whatever a crash or a failure left undone.
pub fn finish(pack_folder: Path) {
  if database.state().revoked.size() > 0 { clear_revoked() }
  for bundle in database.state().bundles_to_clear() { clear_removed(bundle, pack_folder) }
}

pub fn clear_revoked() {
  loop {
    batch = save_batch((state, limit) => state.clear_revoked(limit)) catch e {
      Log.line("can't clear away revoked downloads: {e}")
      return
    }

    for id in batch.ids { Descriptions.remove(id) }
    if batch.is_last { return }
  }
}

// Clears away the bundle's removed editions. Their own rows go last, since those say what's left
// to do.
pub fn clear_removed(bundle: Name, pack_folder: Path) {
  numbers = database.state().editions_to_clear(bundle)
  if numbers.is_empty() { return }
  deleted = numbers.filter(number => delete_pack((bundle, number), pack_folder))
  {
    clear_withdrawn()
    io.sync(pack_folder)
    clear_editions(bundle, deleted)
  } catch e {
    Log.line("can't clear away removed editions of {bundle}: {e}")
  }
}

// Returns whether the pack is gone.
fn delete_pack(key: EditionKey, pack_folder: Path) -> Bool {
  claim before packs.delete(_, deleted) {
    last State.pack_to_clear(_, key) returned name and name == deleted
  }

  name = database.state().pack_to_clear(key) else return false
  packs.delete(pack_folder, name) catch e {
    Log.line("can't delete the pack of a removed edition: {e}")
    return false
  }

  true
}

fn clear_withdrawn() {
  var from = DownloadId("")
  loop {
    batch = save_batch((state, limit) => state.clear_withdrawn(from, limit))
    for id in batch.ids { Descriptions.remove(id) }
    if batch.is_last { return }
    from = batch.ids[batch.ids.size - 1]
  }
}

fn clear_editions(bundle: Name, numbers: [Int]) {
  var done: Size = 0
  while done < numbers.size {
    done += save_batch((state, limit) => {
      batch = numbers[done..].first_items(limit)
      state.clear_editions(bundle, batch)
      batch.size
    })
  }
}

// Saves one change of about `limit` rows, with as high a limit as there's memory for.
fn save_batch<T: Copy + Owned>(clear: pure fn(edit State, Size) -> T) -> T {
  var limit: Size = max_batch_size
  loop {
    return tasks.isolated(() => database.change(rules.no_caller(), (state, tx) => {
      tx.allow_when_full()
      clear(edit state, limit)
    })) catch tasks.StopReport(stop) {
      if stop.reason is not :memory or limit == 1 { fail stop }
      limit /= 8
      continue
    }
  }
}
