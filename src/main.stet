// copies --listen HOST:PORT [--data DIR]
//
// Serves any range of a bundle that's personalized for a buyer. README.md has the protocol. The
// variable TOKENS holds the marketplace's tokens, as comma-separated `name:token` pairs.

import cli
import net
import system
import tasks
import server/config
import server/listener
import server/saved_state
import ./clearing
import ./descriptions { Descriptions }
import ./desk { Desk }
import ./keeper
import ./marketplace
import ./orders
import ./packs
import ./pins { Pins }
import ./replies { Replies }
import ./saving
import ./seats { Seats }
import ./talk

// Nothing is saved, and no pack is written, except by a command that has passed the token check, or
// to finish clearing away what one has ended.
claim never uses saved_state.Database.change except [orders.carry_out, clearing.finish]
claim never uses saved_state.Database.change except [saving.save]
claim never uses orders.carry_out except [keeper.work]
claim never uses Desk.add except [marketplace.run]
claim never uses packs.Writer.new except [marketplace.run]
claim never uses marketplace.run except [talk.serve_requests]

// An order leaves the desk only as a job, and only the store's own state is shown there.
claim never uses Desk.take_job except [desk.next_job]
claim never uses desk.next_job except [keeper.serve_jobs]
claim never uses keeper.work except [keeper.serve_jobs]
claim never uses Desk.open except [keeper.open_desk]
claim never uses Desk.show except [saving.save, Desk.finish]
claim never uses Desk.finish except [keeper.work]

// A finished pack is only ever removed when its own edition couldn't be saved, or has been removed.
claim never uses packs.Pack.discard except [orders.publish]
claim never uses packs.delete except [clearing.clear_removed]

// No reply begins without a record of it.
claim never uses listener.Connection.send except [replies.send]

// No client is served until the keeper has swept away unfinished uploads.
claim never uses packs.sweep except [keeper.run]
claim before run_listener(_, _) { desk.saved returned _ }

data Options is cli.Cli {
  listen: net.Address,  // where clients connect
  data: cli.File?,      // the folder for everything that's saved (data by default)
}

fn run_listener(address: net.Address, server: talk.Server) {
  has_listened = listener.serve(
    address.host,
    address.port,
    talk.options,
    port => Console.line("listening on {address.line_with_port(port)}"),
    connection => talk.handle_connection(edit connection, server),
    talk.send_goodbye,
  )
  if not has_listened { tasks.quit(1) }
}

fn main() {
  system.private_file_modes()  // so that this machine's other users can't read buyers' details
  options = cli.read<Options>("copies")
  data: Path = options.data?.path() else "data"
  server = talk.Server { tokens: config.tokens_from_env("TOKENS"), pack_folder: "{data}/packs" }
  with Desk = desk.Contents(),
      Descriptions = descriptions.Cache(),
      Pins = pins.Held(),
      Replies = replies.Unfinished(),
      Seats = seats.Room(talk.options.effective_max_connections()) {
    _ = tasks.all(
      () => keeper.run(data, server.pack_folder),
      () => {
        _ = desk.saved() catch _ { return }
        run_listener(options.listen, server)
        Desk.close()
      },
    )
  }
}
