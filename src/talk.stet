// Handles one connection: it reads each request, decides whether the client may make it, and
// passes it on.
import error
import io
import net
import server/auth_throttle
import server/config
import server/listener
import ./downloads
import ./marketplace
import ./packs
import ./protocol
import ./rejection { Rejection }

pub const options: listener.Options = listener.Options {
  shutdown_timeout: 4s,
  memory_per_connection: 512 << 10,  // A copy's outline, a window of it, and a block of the pack.
}

// What all connections have in common.
pub data Server { tokens: config.Tokens, pack_folder: Path }

// Any error closes the connection, since what follows a rejected line may be the bytes of a file,
// which mustn't run as commands.
pub fn handle_connection(edit connection: listener.Connection, server: Server) {
  serve_requests(edit connection, server) catch e {
    reason = match e {
      listener.EndReason(reason) => fail reason
      Rejection(reason) => reason
      io.Error(failure) => log_as_down("can't use a pack: {failure}")
      packs.Damaged(failure) => log_as_down("can't read a pack: {failure}")
      error.Error(failure) => log_as_down("can't save a change: {failure}")
    }

    connection.send("ERR {reason.name}\n")
  }
}

fn log_as_down(line: LogLine) -> Rejection {
  Log.line(line)
  :down
}

fn serve_requests(edit connection: listener.Connection, server: Server) {
  claim before marketplace.run(_, _, _) { check_token returned _ }

  var is_marketplace = false, sent: downloads.Sent = proof_only([])
  loop {
    connection.mark_idle()  // A shutdown doesn't wait for a connection that is between requests.
    match protocol.parse_request(connection.read_line(protocol.max_line_size)) {
      :auth(token) => {
        check_token(connection.socket, token, server.tokens)
        is_marketplace = true
        connection.send("OK\n")
      }
      :manage(command) => {
        if not is_marketplace { fail Rejection.denied }
        reply = marketplace.run(edit connection, command, server.pack_folder)
        connection.send("{reply}\n")
      }
      :query(query) => downloads.answer(edit connection, query, server.pack_folder, edit sent)
    }
  }
}

fn check_token(socket: net.Conn, token: Str, tokens: config.Tokens) {
  claim if succeeds { auth_throttle.verify_token_text returned :valid(_) }

  match auth_throttle.verify_token_text(socket, token, tokens) {
    :valid(_) => {}
    :invalid => fail Rejection.denied
    :try_later => fail Rejection.down
  }
}

pub fn send_goodbye(socket: net.Conn, reason: listener.EndReason) {
  match reason {
    :full => _ = Net.write(socket, "ERR down\n")
    :too_long => _ = Net.write(socket, "ERR large\n")
    :draining | :idle | :stopped(_) | :closed | :aborted => {}
  }
}
