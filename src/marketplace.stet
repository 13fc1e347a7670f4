// Reads the marketplace's commands, and hands them in to be carried out.
import server/listener
import ./copies
import ./desk
import ./details { Details }
import ./editions { Draft, Edition, files_suit, unpacks_whole }
import ./estimates
import ./layout { Extent }
import ./memory
import ./packs
import ./protocol { FirstLine, Order }
import ./rejection { Rejection }

// Reads the rest of the command, has it carried out, and returns the reply.
pub fn run(edit connection: listener.Connection, first: FirstLine, pack_folder: Path) -> Text {
  // The order is for the names in the command, and has what was read.
  claim before desk.submit(order) {
    match order {
      :publish(bundle, edition) => first == :publish(bundle)
        and any read_edition returned received { received == edition }
      :set_details(buyer, bundle, details) => first == :set_details(buyer, bundle)
        and any read_details returned received { identical(received, details) }
      else => first is :whole(given) and identical(given, order)
    }
  }

  claim desk.submit.calls.size <= 1
  claim if succeeds { desk.submit returned result }

  // No buyer loses a file by unpacking a newly published edition.
  claim before desk.submit(order) {
    if order is :publish(_, edition) {
      any read_edition returned received { received == edition and unpacks_whole(received.files) }
    }
  }

  // The other endings need next to no memory, so they don't wait for any.
  if first.adds_data() or first is :whole(:prune(_)) { memory.free_for_command() }
  if first.adds_data() { memory.admit_new_data() }

  order: Order = match first {
    :publish(bundle) => :publish(bundle, read_edition(edit connection, pack_folder))
    :set_details(buyer, bundle) => :set_details(buyer, bundle, read_details(edit connection))
    :whole(whole) => whole
  }

  desk.submit(order)
}

// The shared bytes go to a new pack as they arrive, so only a block of them is ever in memory.
fn read_edition(edit connection: listener.Connection, pack_folder: Path) -> Edition {
  claim if succeeds {
    any packs.Writer.finish(finished) returned _ { result.suits(finished.added) }
  }

  claim if succeeds { unpacks_whole(result.files) }

  // Each line before END adds the file or the part that it gives, and the edition has just those.
  claim before Draft.add_file(_, path) {
    last protocol.parse_bundle_line returned line and line == :file(path)
  }

  claim before read_shared_bytes(_, size, _) {
    last protocol.parse_bundle_line returned line and line == :bytes(size)
  }

  claim before Draft.add_part(_, part) {
    last protocol.parse_bundle_line returned line and match part {
      :insert(field) => line == :insert(field)
      :shared(extent) => line is :bytes(_) and last read_shared_bytes returned extent
    }
  }

  claim if succeeds {
    Draft.add_file.calls.size + Draft.add_part.calls.size + 1
        == protocol.parse_bundle_line.calls.size
      and any Draft.finish returned files { result.files.value == files }
  }

  var draft = Draft(), writer = packs.Writer(pack_folder), draft_size: Size = 0
  loop {
    // Every part so far has the true checksums for the pack so far.
    invariant files_suit(draft.files, writer.added)

    text = connection.read_line(protocol.max_line_size)
    draft_size += estimates.of_upload_line(text)
    memory.free_for_command(draft_size)
    match protocol.parse_bundle_line(text) {
      :file(path) => draft.add_file(path)
      :bytes(size) => {
        spec before = writer.added
        extent = read_shared_bytes(edit connection, size, edit writer)

        // The pack only grew, so the earlier parts' checksums are still true.
        proof editions.files_still_suit(draft.files, before, writer.added)
        draft.add_part(:shared(extent))
        read_end_of_bytes(edit connection)
      }
      :insert(field) => draft.add_part(:insert(field))
      :end => break
    }
  }

  files = Frozen.of(draft.finish())
  copies.check_possible(files)
  Edition { pack: Frozen.of(writer.finish()), files }
}

// Passes the connection's next `size` bytes to the pack, and returns where they are.
fn read_shared_bytes(
  edit connection: listener.Connection,
  size: Size,
  edit writer: packs.Writer,
) -> Extent {
  claim if succeeds {
    result.suits(writer.added)
      and result.size == size
      and writer.added[..result.at] == old writer.added
      and connection.consumed == old connection.consumed + writer.added[result.at..]
      and writer.added.size == result.at + size
  }

  writer.add(size, most => connection.read_some(most))
}

fn read_details(edit connection: listener.Connection) -> Details {
  // Each line before END adds a field, whose value is the bytes that were read for it.
  claim before Details.add(_, name, value) {
    last protocol.parse_details_line returned line
      and line == :field(name, value.size)
      and last listener.Connection.read_exact returned value
  }

  claim if succeeds {
    result.fields.size + 1 == protocol.parse_details_line.calls.size
      and every Details.add(_, name, value) returned _ { result.fields.get(name)?.value == value }
  }

  var details = Details()
  loop {
    text = connection.read_line(protocol.max_line_size)
    memory.free_for_command()
    match protocol.parse_details_line(text) {
      :field(name, size) => {
        details.check_room(name, size)
        details.add(name, connection.read_exact(size))
        read_end_of_bytes(edit connection)
      }
      :end => return details
    }
  }
}

// Raw bytes are followed by a line ending, which catches most sizes that were miscounted.
fn read_end_of_bytes(edit connection: listener.Connection) {
  if not connection.read_line(protocol.max_line_size).is_empty() { fail Rejection.bad }
}
