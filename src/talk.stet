// Handles one connection: it reads each request, decides whether the client may make it, and
// passes it on.
import io
import net
import tasks
import server/auth_throttle
import server/config
import server/listener
import ./downloads
import ./estimates
import ./marketplace
import ./memory
import ./packs
import ./protocol
import ./rejection { log_as_down, Rejection }
import ./replies
import ./seats { Ticket }

pub const options: listener.Options = listener.Options {
  shutdown_timeout: 4s,
  memory_per_connection: estimates.per_transfer,
  behind_proxy: true,  // Its limit for one address would count the marketplace's connections too.
}

// What all connections have in common.
pub data Server { tokens: config.Tokens, pack_folder: Path }

// Any error closes the connection, since what follows a rejected line may be the bytes of a file,
// which mustn't run as commands.
pub fn handle_connection(edit connection: listener.Connection, server: Server) {
  ticket = Ticket(connection)
  serve_requests(edit connection, ticket, server) catch e {
    reason = match e {
      listener.EndReason(:too_long) => Rejection.large
      listener.EndReason(reason) => fail reason
      Rejection(reason) => reason
      io.Error(failure) => log_as_down("can't use a pack: {failure}")
      packs.Damaged(failure) => log_as_down("can't read a pack: {failure}")
    }

    replies.send(edit connection, "ERR {reason.name}\n")
    _ = replies.end(connection.socket)

    // The listener would wait for the client too, but in a connection that has no seat.
    if ticket.seat_other() { wait_for_close(connection.socket) }
    Net.close(connection.socket)
  }
}

fn serve_requests(edit connection: listener.Connection, ticket: Ticket, server: Server) {
  claim before marketplace.run(_, _, _) { check_token returned _ }

  // No query is answered in a connection that's kept for the marketplace.
  claim before downloads.answer(_, _, _, _) { last Ticket.seat_other returned true }
  claim before Ticket.seat_marketplace(_) { check_token returned _ }

  var is_marketplace = false, sent: downloads.Sent = proof_only([])
  loop {
    connection.mark_idle()  // A shutdown doesn't wait for a connection that is between requests.
    match protocol.parse_request(connection.read_line(protocol.max_line_size)) {
      :auth(token) => {
        check_token(connection.socket, token, server.tokens)
        is_marketplace = true
        ticket.seat_marketplace()
        replies.send(edit connection, "OK\n")
      }
      :manage(first_line) => {
        if not is_marketplace { fail Rejection.denied }
        reply = marketplace.run(edit connection, first_line, server.pack_folder)
        replies.send(edit connection, "{reply}\n")
      }
      :query(query) => {
        if not ticket.seat_other() { fail Rejection.down }
        if query is not :stat(_) { memory.admit_transfer() }
        downloads.answer(edit connection, query, server.pack_folder, edit sent)
      }
    }

    _ = replies.end(connection.socket)
  }
}

fn check_token(socket: net.Conn, token: Str, tokens: config.Tokens) {
  claim if succeeds { auth_throttle.verify_token_text returned :valid(_) }

  match auth_throttle.verify_token_text(socket, token, tokens) {
    :valid(_) => {}
    :invalid => fail Rejection.denied
    :try_later => fail Rejection.down
  }
}

pub fn send_goodbye(socket: net.Conn, reason: listener.EndReason) {
  // A line never follows part of a reply, where it would be taken for the file's bytes.
  claim before Net.write(_, _) { replies.end(socket) returned false }

  // Otherwise, a client that there's no room for is told so.
  claim if reason is :full | :stopped(:memory) {
    replies.end(socket) returned true or Net.write(socket, "ERR down\n") called
  }

  was_replying = replies.end(socket)
  if was_replying { return }
  match reason {
    :full => _ = Net.write(socket, "ERR down\n")
    :stopped(:memory) => {
      _ = Net.write(socket, "ERR down\n")
      wait_for_close(socket)
    }
    :too_long | :draining | :idle | :stopped(_) | :closed | :aborted => {}
  }
}

// A client that's still sending would miss its error line, if the connection were closed at once.
fn wait_for_close(socket: net.Conn) {
  Net.shutdown(socket)
  tasks.limit_waits(options.close_wait * 4, () => {
    var unread = List<u8>()
    while tasks.limit_waits(options.close_wait, () => Net.read(socket, edit unread, 16 << 10))
        is :ok(_) {
      unread.clear()
    }
  })
}
