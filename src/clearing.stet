// Frees the room of what has been ended or removed. REVOKE and WITHDRAW leave their downloads' rows
// to this, since a full server has too little memory to remove thousands of them in one change.
// Nothing here changes what's served, so a failure is only logged, and the next command of that
// kind or the next start finishes the job.
import io
import tasks
import server/saved_state
import ./descriptions { Descriptions }
import ./details { Name }
import ./packs
import ./saving
import ./state { database, DownloadId, State }

const max_batch_size = 512

// Finishes whatever a crash or a failure left undone.
pub fn finish(pack_folder: Path) {
  claim never uses saved_state.Database.change except [save_batch]

  if database.state().revoked.size() > 0 { clear_revoked() }
  for bundle in database.state().bundles_to_clear() { clear_removed(bundle, pack_folder) }
}

pub fn clear_revoked() {
  loop {
    batch = save_batch((state, limit) => state.clear_revoked(limit)) catch e {
      Log.line("can't clear away revoked downloads: {e}")
      return
    }

    for id in batch.ids { Descriptions.remove(id) }
    if batch.is_last { return }
  }
}

// Clears away the packs and the downloads of the bundle's removed editions. The packs are forgotten
// last, since their names are what says that there's work left.
pub fn clear_removed(bundle: Name, pack_folder: Path) {
  // Only a removed edition's pack is deleted.
  claim before packs.delete(_, name) {
    any State.packs_to_clear returned names { names.has(name) }
  }

  // A pack is forgotten only once no power failure can bring it back.
  claim before forget_packs(_, forgotten) {
    every name in forgotten { packs.delete(pack_folder, name) returned _ }
      and after packs.delete returned _ { io.sync(pack_folder) returned _ }
  }

  names = database.state().packs_to_clear(bundle)
  if names.is_empty() { return }
  var deleted = Set<Text>()
  for name in names {
    packs.delete(pack_folder, name) catch e {
      Log.line("can't delete the pack of a removed edition: {e}")
      continue
    }

    _ = deleted.add(name)
  }

  {
    clear_withdrawn()
    io.sync(pack_folder)
    forget_packs(bundle, deleted)
  } catch e {
    Log.line("can't clear away removed editions of {bundle}: {e}")
  }
}

fn clear_withdrawn() {
  var from = DownloadId("")
  loop {
    batch = save_batch((state, limit) => state.clear_withdrawn(from, limit))
    for id in batch.ids { Descriptions.remove(id) }
    if batch.is_last { return }
    from = batch.ids[batch.ids.size - 1]
  }
}

fn forget_packs(bundle: Name, names: Set<Text>) {
  save_batch((state, _) => state.forget_packs(bundle, names))
}

// Saves one change of about `limit` rows, with as high a limit as there's memory for.
fn save_batch<T: Copy + Owned>(clear: pure fn(edit State, Size) -> T) -> T {
  var limit: Size = max_batch_size
  loop {
    return saving.save((state, tx) => {
      tx.allow_when_full()
      apply(clear, edit state, limit)
    }) catch tasks.StopReport(stop) {
      if stop.reason is not :memory or limit == 1 { fail stop }
      limit /= 8
      continue
    }
  }
}

fn apply<T: Copy + Owned>(
  clear: pure fn(edit State, Size) -> T,
  edit state: State,
  limit: Size,
) -> T {
  // Clearing away changes nothing that a client could see.
  claim state.serves_same(old state)
  claim identical(state.editions, old state.editions)
    and identical(state.purchases, old state.purchases)

  clear(edit state, limit)
}
