// copies --listen HOST:PORT [--data DIR]
//
// Serves any range of a bundle that's personalized for a buyer. README.md has the protocol. The
// variable TOKENS holds the marketplace's tokens, as comma-separated `name:token` pairs.

import cli
import io
import net
import system
import tasks
import server/config
import server/listener
import server/saved_state
import ./clearing
import ./descriptions { Descriptions }
import ./marketplace
import ./packs
import ./replies { Replies }
import ./saving
import ./seats { Seats }
import ./state { database, State }
import ./talk

// Nothing is saved, and no pack is written, except by a command that has passed the token check, or
// to finish clearing away what one has ended.
claim never uses saved_state.Database.change except [marketplace.run, clearing.finish]
claim never uses saved_state.Database.change except [saving.save]
claim never uses packs.Writer.new except [marketplace.run]
claim never uses marketplace.run except [talk.serve_requests]

// A finished pack is only ever removed when its own edition couldn't be saved, or has been removed.
claim never uses packs.Pack.discard except [marketplace.run]
claim never uses packs.delete except [clearing.clear_removed]

// No reply begins without a record of it.
claim never uses listener.Connection.send except [replies.send]

// The sweep runs only before any upload can begin, and is given the packs that are in use.
claim before packs.sweep(_, used) {
  run_listener never called and any State.pack_names returned names { identical(names, used) }
}

data Options is cli.Cli {
  listen: net.Address,  // where clients connect
  data: cli.File?,      // the folder for everything that's saved (data by default)
}

fn run_listener(address: net.Address, server: talk.Server) {
  has_listened = listener.serve(
    address.host,
    address.port,
    talk.options,
    port => Console.line("listening on {address.line_with_port(port)}"),
    connection => talk.handle_connection(edit connection, server),
    talk.send_goodbye,
  )
  if not has_listened { tasks.quit(1) }
}

fn main() {
  system.private_file_modes()  // so that this machine's other users can't read buyers' details
  options = cli.read<Options>("copies")
  data: Path = options.data?.path() else "data"
  server = talk.Server { tokens: config.tokens_from_env("TOKENS"), pack_folder: "{data}/packs" }
  with saved_state.Store = database.open_in(data),
      Descriptions = descriptions.Cache(),
      Replies = replies.Unfinished(),
      Seats = seats.Room(talk.options.effective_max_connections()) {
    io.make_folders(server.pack_folder)
    database.upkeep().run(() => {
      clearing.finish(server.pack_folder)
      packs.sweep(server.pack_folder, database.state().pack_names())
      run_listener(options.listen, server)
    })
  }
}
