// The marketplace's commands. Each gets its reply only once its change is safely on disk.
import server/listener
import server/rules
import ./details { Details }
import ./protocol { Command }
import ./rejection { Rejection }
import ./state { database }

// Reads the rest of the command, carries it out, and returns the reply.
pub fn run(edit connection: listener.Connection, command: Command) -> Text {
  match command {
    :set_details(buyer, bundle) => {
      details = read_details(edit connection)
      database.change(rules.no_caller(), (state, _) => state.set_details(buyer, bundle, details))
      "OK"
    }
  }
}

fn read_details(edit connection: listener.Connection) -> Details {
  var details = Details()
  loop {
    match protocol.parse_details_line(connection.read_line(protocol.max_line_size)) {
      :field(name, size) => {
        details.check_room(name, size)
        details.add(name, connection.read_exact(size))
        read_end_of_bytes(edit connection)
      }
      :end => return details
    }
  }
}

// Raw bytes are followed by a line ending, which catches most sizes that were miscounted.
fn read_end_of_bytes(edit connection: listener.Connection) {
  if not connection.read_line(protocol.max_line_size).is_empty() { fail Rejection.bad }
}
