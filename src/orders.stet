// Carries out what the marketplace orders. Each reply comes only once its change is safely on disk.
import codec
import error
import tasks
import server/saved_state
import ./clearing
import ./descriptions { Descriptions }
import ./details { Details, Name }
import ./editions { Edition }
import ./packs
import ./protocol { Order }
import ./rejection { Rejection }
import ./saving
import ./state { DownloadId, State }

// Returns the reply.
pub fn carry_out(order: Order, pack_folder: Path) -> Text {
  // Each change is the one that was ordered.
  claim before State.publish(_, bundle, edition) { order == :publish(bundle, edition) }
  claim before State.set_details(_, buyer, bundle, details) {
    identical(order, :set_details(buyer, bundle, details))
  }

  claim before State.begin(_, buyer, bundle, _) { order == :begin(buyer, bundle) }
  claim before State.cancel(_, id) { order == :cancel(id) }
  claim before State.revoke(_, buyer, bundle) { order == :revoke(buyer, bundle) }
  claim before State.withdraw(_, key) { order == :withdraw(key.0, key.1) }
  claim before State.prune(_, bundle) { order == :prune(bundle) }

  // Each order is left to its own function below, so that one's claims cover it.
  claim never uses State.begin except [begin]
  claim if succeeds {
    match order {
      :publish(_, _) => publish returned result
      :set_details(_, _, _) => set_details returned result
      :begin(_, _) => begin returned result
      :cancel(_) => cancel returned result
      :revoke(_, _) => revoke returned result
      :withdraw(_, _) => withdraw returned result
      :prune(_) => prune returned result
    }
  }

  match order {
    :publish(bundle, edition) => publish(bundle, edition, pack_folder)
    :set_details(buyer, bundle, details) => set_details(buyer, bundle, details)
    :begin(buyer, bundle) => begin(buyer, bundle)
    :cancel(id) => cancel(id)
    :revoke(buyer, bundle) => revoke(buyer, bundle)
    :withdraw(bundle, number) => withdraw(bundle, number, pack_folder)
    :prune(bundle) => prune(bundle, pack_folder)
  }
}

// ## Adding data

fn publish(bundle: Name, edition: Edition, pack_folder: Path) -> Text {
  // An edition that may have been saved keeps its pack.
  claim before packs.Pack.discard(pack, _) {
    any save_edition(_, unsaved) failed e {
      pack == unsaved.pack.value and match e {
        error.Error(failure) => failure.had_no_effect()
        tasks.StopReport(stop) => not stop.had_side_effect
      }
    }
  }

  number = save_edition(bundle, edition) catch e {
    saved_nothing = match e {
      error.Error(failure) => failure.had_no_effect()
      tasks.StopReport(stop) => not stop.had_side_effect
    }

    if saved_nothing { edition.pack.discard(pack_folder) }
    fail e
  }

  "OK {number}"
}

// Returns the edition's number.
fn save_edition(bundle: Name, edition: Edition) -> Int {
  saving.save((state, _) => state.publish(bundle, edition))
}

fn set_details(buyer: Name, bundle: Name, details: Details) -> Text {
  saving.save((state, _) => state.set_details(buyer, bundle, details))
  "OK"
}

fn begin(buyer: Name, bundle: Name) -> Text {
  claim before State.begin(_, whose, which, _) { whose == buyer and which == bundle }

  // Nobody can guess an id, since all of it is random.
  claim before State.begin(_, _, _, new_id) {
    any Random.bytes(count) returned random { count >= 16 and Text(new_id) == codec.hex(random) }
  }

  claim if succeeds {
    any State.begin returned id {
      any State.download(_, asked) returned download {
        asked == id and result == "OK {id} {download.size} {download.crc.hex(8)}"
      }
    }
  }

  new_id = DownloadId(codec.hex(Random.bytes(16)))
  saving.save((state, _) => {
    id = state.begin(buyer, bundle, new_id)
    download = state.download(id)
    "OK {id} {download.size} {download.crc.hex(8)}"
  })
}

// ## Endings
// The marketplace is told that something has ended only once that's saved, as each of these claims.

fn cancel(id: DownloadId) -> Text {
  claim if succeeds { save_ending returned _ and State.cancel returned _ }

  save_ending(state => state.cancel(id))
  Descriptions.remove(id)
  "OK"
}

fn revoke(buyer: Name, bundle: Name) -> Text {
  claim if succeeds { save_ending returned _ and State.revoke returned _ }

  count = save_ending(state => state.revoke(buyer, bundle))
  clearing.clear_revoked()
  "OK {count}"
}

fn withdraw(bundle: Name, number: Int, pack_folder: Path) -> Text {
  claim if succeeds { save_ending returned _ and State.withdraw returned _ }

  count = save_ending(state => state.withdraw((bundle, number)))
  clearing.clear_removed(bundle, pack_folder)
  "OK {count}"
}

fn prune(bundle: Name, pack_folder: Path) -> Text {
  claim if succeeds { save_ending returned _ and State.prune returned _ }

  count = save_ending(state => state.prune(bundle))
  clearing.clear_removed(bundle, pack_folder)
  "OK {count}"
}

// Saves a change that's allowed even when the server is too full for new sales.
fn save_ending<T: Copy + Owned>(end: pure fn(edit State) -> T fails Rejection) -> T {
  claim if succeeds { saved_state.Database.change returned _ }

  saving.save((state, tx) => {
    tx.allow_when_full()
    end(edit state)
  })
}
