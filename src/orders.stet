// Carries out what the marketplace orders. Each reply comes only once its change is safely on disk.
import codec
import error
import tasks
import server/saved_state
import ./clearing
import ./descriptions { Descriptions }
import ./details { Name }
import ./editions { Edition }
import ./packs
import ./protocol { Order }
import ./rejection { Rejection }
import ./saving
import ./state { DownloadId, State }

// Returns the reply.
pub fn carry_out(order: Order, pack_folder: Path) -> Text {
  // Each change is the one that was ordered.
  claim before State.publish(_, bundle, edition) { order == :publish(bundle, edition) }
  claim before State.set_details(_, buyer, bundle, details) {
    identical(order, :set_details(buyer, bundle, details))
  }

  claim before State.cancel(_, id) { order == :cancel(id) }
  claim before State.revoke(_, buyer, bundle) { order == :revoke(buyer, bundle) }
  claim before State.withdraw(_, key) { order == :withdraw(key.0, key.1) }
  claim before State.prune(_, bundle) { order == :prune(bundle) }

  // The marketplace is told that something has ended only once that's saved.
  claim if succeeds {
    match order {
      :cancel(_) => save_ending returned _ and State.cancel returned _
      :revoke(_, _) => save_ending returned _ and State.revoke returned _
      :withdraw(_, _) => save_ending returned _ and State.withdraw returned _
      :prune(_) => save_ending returned _ and State.prune returned _
      :publish(_, _) | :set_details(_, _, _) | :begin(_, _) => true
    }
  }

  // An edition that may have been saved keeps its pack.
  claim before packs.Pack.discard(pack, _) {
    any save_edition(_, edition) failed e {
      pack == edition.pack.value and match e {
        error.Error(failure) => failure.had_no_effect()
        tasks.StopReport(stop) => not stop.had_side_effect
      }
    }
  }

  // Nobody can guess an id, since all of it is random.
  claim before State.begin(_, buyer, bundle, new_id) {
    order == :begin(buyer, bundle)
      and any Random.bytes(count) returned random {
        count >= 16 and Text(new_id) == codec.hex(random)
      }
  }

  claim if succeeds and order is :begin(_, _) {
    any State.begin returned id {
      any State.download(_, asked) returned download {
        asked == id and result == "OK {id} {download.size} {download.crc.hex(8)}"
      }
    }
  }

  match order {
    :publish(bundle, edition) => {
      number = save_edition(bundle, edition) catch e {
        saved_nothing = match e {
          error.Error(failure) => failure.had_no_effect()
          tasks.StopReport(stop) => not stop.had_side_effect
        }

        if saved_nothing { edition.pack.discard(pack_folder) }
        fail e
      }

      "OK {number}"
    }
    :set_details(buyer, bundle, details) => {
      saving.save((state, _) => state.set_details(buyer, bundle, details))
      "OK"
    }
    :begin(buyer, bundle) => {
      new_id = DownloadId(codec.hex(Random.bytes(16)))
      saving.save((state, _) => {
        id = state.begin(buyer, bundle, new_id)
        download = state.download(id)
        "OK {id} {download.size} {download.crc.hex(8)}"
      })
    }
    :cancel(id) => {
      save_ending(state => state.cancel(id))
      Descriptions.remove(id)
      "OK"
    }
    :revoke(buyer, bundle) => {
      count = save_ending(state => state.revoke(buyer, bundle))
      clearing.clear_revoked()
      "OK {count}"
    }
    :withdraw(bundle, number) => {
      count = save_ending(state => state.withdraw((bundle, number)))
      clearing.clear_removed(bundle, pack_folder)
      "OK {count}"
    }
    :prune(bundle) => {
      count = save_ending(state => state.prune(bundle))
      clearing.clear_removed(bundle, pack_folder)
      "OK {count}"
    }
  }
}

// Saves a change that's allowed even when the server is too full for new sales.
fn save_ending<T: Copy + Owned>(end: pure fn(edit State) -> T fails Rejection) -> T {
  claim if succeeds { saved_state.Database.change returned _ }

  saving.save((state, tx) => {
    tx.allow_when_full()
    end(edit state)
  })
}

// Returns the edition's number.
fn save_edition(bundle: Name, edition: Edition) -> Int {
  saving.save((state, _) => state.publish(bundle, edition))
}
