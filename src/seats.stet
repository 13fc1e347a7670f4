// Shares out the listener's connections, so that buyers always leave some for the marketplace. A
// connection needs a seat once the listener would no longer drop it for a newcomer.
import net
import server/listener

// Four are for the marketplace. The rest are for clients that haven't said who they are yet, since
// the listener only drops one of those at once if there are more than three.
const spare_count = 8

pub shared port Seats = Room<net.ConnKey> { take_any, take_unreserved, leave }

// Where a client on the Internet is. One on this machine or a private network may be a proxy.
type Source = u64

pub type Room<K: Key + Copy + Owned> { size: Int, taken: Map<K, Source?> = Map() }

// `size` is the number of connections that the listener allows.
pub fn Room.new<K: Key + Copy + Owned>(size: Int) -> Room<K> { Room { size } }

pub fn Room.take_any(edit self, socket: K) { @taken[socket] = none }

// Returns whether the connection has a seat now.
pub fn Room.take_unreserved(edit self, socket: K, source: Source?) -> Bool {
  claim result == @taken.has(socket)
  claim @taken.size == old @taken.size or @taken.size + 4 <= @size

  if @taken.has(socket) { return true }
  if @taken.size + spare_count >= @size or @has_its_share(source) { return false }
  @taken[socket] = source
  true
}

// Once three quarters of the seats are taken, one address on the Internet gets no more than half.
fn Room.has_its_share(self, source: Source?) -> Bool {
  source is not none
    and @taken.size >= @size / 4 * 3
    and @taken.count((_, other) => other == source) >= @size / 2
}

pub fn Room.leave(edit self, socket: K) { _ = @taken.swap_remove(socket) }

// One connection's claim to a seat, which it gives up when this is dropped.
pub unique type Ticket { socket: net.ConnKey, source: Source? } cleanup Seats.leave(socket)

pub fn Ticket.new(connection: listener.Connection) -> Ticket {
  is_on_internet = connection.address()?.unmapped().scope() is some(:public)
  Ticket {
    socket: connection.socket.key(),
    source: if is_on_internet { connection.source() } else { none },
  }
}

pub fn Ticket.seat_marketplace(self) { Seats.take_any(@socket) }

// Returns false if the client would take room that's kept for the marketplace.
pub fn Ticket.seat_other(self) -> Bool { Seats.take_unreserved(@socket, @source) }
