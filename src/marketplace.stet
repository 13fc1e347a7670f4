// The marketplace's commands. Each gets its reply only once its change is safely on disk.
import codec
import error
import tasks
import server/listener
import server/saved_state
import ./clearing
import ./copies
import ./descriptions { Descriptions }
import ./details { Details, Name }
import ./editions { Draft, Edition, files_suit, unpacks_whole }
import ./layout { Extent }
import ./memory
import ./packs
import ./protocol { Command }
import ./rejection { Rejection }
import ./saving
import ./state { DownloadId, State }

// About how much memory a file or a part takes, beyond its name.
const bytes_per_part = 64

// Reads the rest of the command, carries it out, and returns the reply.
pub fn run(edit connection: listener.Connection, command: Command, pack_folder: Path) -> Text {
  // Each change is for the names in the command, and saves what was read.
  claim before State.publish(_, bundle, edition) {
    command == :publish(bundle) and any read_edition returned received { received == edition }
  }

  claim before State.set_details(_, buyer, bundle, details) {
    command == :set_details(buyer, bundle)
      and any read_details returned received { identical(received, details) }
  }

  claim before State.cancel(_, id) { command == :cancel(id) }
  claim before State.revoke(_, buyer, bundle) { command == :revoke(buyer, bundle) }
  claim before State.withdraw(_, key) { command == :withdraw(key.0, key.1) }
  claim before State.prune(_, bundle) { command == :prune(bundle) }

  // The marketplace is told that something has ended only once that's saved.
  claim if succeeds {
    match command {
      :cancel(_) => save_ending returned _ and State.cancel returned _
      :revoke(_, _) => save_ending returned _ and State.revoke returned _
      :withdraw(_, _) => save_ending returned _ and State.withdraw returned _
      :prune(_) => save_ending returned _ and State.prune returned _
      :publish(_) | :set_details(_, _) | :begin(_, _) => true
    }
  }

  // No buyer loses a file by unpacking a newly published edition.
  claim before State.publish(_, _, edition) {
    any read_edition returned received { received == edition and unpacks_whole(received.files) }
  }

  // An edition that may have been saved keeps its pack.
  claim before packs.Pack.discard(pack, _) {
    any save_edition(_, edition) failed e {
      pack == edition.pack.value and match e {
        error.Error(failure) => failure.had_no_effect()
        tasks.StopReport(stop) => not stop.had_side_effect
      }
    }
  }

  // Nobody can guess an id, since all of it is random.
  claim before State.begin(_, buyer, bundle, new_id) {
    command == :begin(buyer, bundle)
      and any Random.bytes(count) returned random {
        count >= 16 and Text(new_id) == codec.hex(random)
      }
  }

  claim if succeeds and command is :begin(_, _) {
    any State.begin returned id {
      any State.download(_, asked) returned download {
        asked == id and result == "OK {id} {download.size} {download.crc.hex(8)}"
      }
    }
  }

  memory.make_room()
  match command {
    :publish(bundle) => {
      edition = read_edition(edit connection, pack_folder)
      number = save_edition(bundle, edition) catch e {
        saved_nothing = match e {
          error.Error(failure) => failure.had_no_effect()
          tasks.StopReport(stop) => not stop.had_side_effect
        }

        if saved_nothing { edition.pack.discard(pack_folder) }
        fail e
      }

      "OK {number}"
    }
    :set_details(buyer, bundle) => {
      details = read_details(edit connection)
      saving.save((state, _) => state.set_details(buyer, bundle, details))
      "OK"
    }
    :begin(buyer, bundle) => {
      new_id = DownloadId(codec.hex(Random.bytes(16)))
      saving.save((state, _) => {
        id = state.begin(buyer, bundle, new_id)
        download = state.download(id)
        "OK {id} {download.size} {download.crc.hex(8)}"
      })
    }
    :cancel(id) => {
      save_ending(state => state.cancel(id))
      Descriptions.remove(id)
      "OK"
    }
    :revoke(buyer, bundle) => {
      count = save_ending(state => state.revoke(buyer, bundle))
      clearing.clear_revoked()
      "OK {count}"
    }
    :withdraw(bundle, number) => {
      count = save_ending(state => state.withdraw((bundle, number)))
      clearing.clear_removed(bundle, pack_folder)
      "OK {count}"
    }
    :prune(bundle) => {
      count = save_ending(state => state.prune(bundle))
      clearing.clear_removed(bundle, pack_folder)
      "OK {count}"
    }
  }
}

// Saves a change that's allowed even when the server is too full for new sales.
fn save_ending<T: Copy + Owned>(end: pure fn(edit State) -> T fails Rejection) -> T {
  claim if succeeds { saved_state.Database.change returned _ }

  saving.save((state, tx) => {
    tx.allow_when_full()
    end(edit state)
  })
}

// Returns the edition's number.
fn save_edition(bundle: Name, edition: Edition) -> Int {
  saving.save((state, _) => state.publish(bundle, edition))
}

// The shared bytes go to a new pack as they arrive, so only a block of them is ever in memory.
fn read_edition(edit connection: listener.Connection, pack_folder: Path) -> Edition {
  claim if succeeds {
    any packs.Writer.finish(finished) returned _ { result.suits(finished.added) }
  }

  claim if succeeds { unpacks_whole(result.files) }

  // Each line before END adds the file or the part that it gives, and the edition has just those.
  claim before Draft.add_file(_, path) {
    last protocol.parse_bundle_line returned line and line == :file(path)
  }

  claim before read_shared_bytes(_, size, _) {
    last protocol.parse_bundle_line returned line and line == :bytes(size)
  }

  claim before Draft.add_part(_, part) {
    last protocol.parse_bundle_line returned line and match part {
      :insert(field) => line == :insert(field)
      :shared(extent) => line is :bytes(_) and last read_shared_bytes returned extent
    }
  }

  claim if succeeds {
    Draft.add_file.calls.size + Draft.add_part.calls.size + 1
        == protocol.parse_bundle_line.calls.size
      and any Draft.finish returned files { result.files.value == files }
  }

  var draft = Draft(), writer = packs.Writer(pack_folder), kept: Size = 0
  loop {
    // Every part so far has the true checksums for the pack so far.
    invariant files_suit(draft.files, writer.added)

    text = connection.read_line(protocol.max_line_size)
    kept += text.size + bytes_per_part
    memory.make_room(kept)
    match protocol.parse_bundle_line(text) {
      :file(path) => draft.add_file(path)
      :bytes(size) => {
        spec before = writer.added
        extent = read_shared_bytes(edit connection, size, edit writer)

        // The pack only grew, so the earlier parts' checksums are still true.
        proof editions.files_still_suit(draft.files, before, writer.added)
        draft.add_part(:shared(extent))
        read_end_of_bytes(edit connection)
      }
      :insert(field) => draft.add_part(:insert(field))
      :end => break
    }
  }

  files = Frozen.of(draft.finish())
  copies.check_possible(files)
  Edition { pack: Frozen.of(writer.finish()), files }
}

// Passes the connection's next `size` bytes to the pack, and returns where they are.
fn read_shared_bytes(
  edit connection: listener.Connection,
  size: Size,
  edit writer: packs.Writer,
) -> Extent {
  claim if succeeds {
    result.suits(writer.added)
      and result.size == size
      and writer.added[..result.at] == old writer.added
      and connection.consumed == old connection.consumed + writer.added[result.at..]
      and writer.added.size == result.at + size
  }

  writer.add(size, most => connection.read_some(most))
}

fn read_details(edit connection: listener.Connection) -> Details {
  // Each line before END adds a field, whose value is the bytes that were read for it.
  claim before Details.add(_, name, value) {
    last protocol.parse_details_line returned line
      and line == :field(name, value.size)
      and last listener.Connection.read_exact returned value
  }

  claim if succeeds {
    result.fields.size + 1 == protocol.parse_details_line.calls.size
      and every Details.add(_, name, value) returned _ { result.fields.get(name)?.value == value }
  }

  var details = Details()
  loop {
    text = connection.read_line(protocol.max_line_size)
    memory.make_room()
    match protocol.parse_details_line(text) {
      :field(name, size) => {
        details.check_room(name, size)
        details.add(name, connection.read_exact(size))
        read_end_of_bytes(edit connection)
      }
      :end => return details
    }
  }
}

// Raw bytes are followed by a line ending, which catches most sizes that were miscounted.
fn read_end_of_bytes(edit connection: listener.Connection) {
  if not connection.read_line(protocol.max_line_size).is_empty() { fail Rejection.bad }
}
