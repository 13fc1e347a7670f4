// Sends replies, and keeps track of which connections are partway through one. That's kept outside
// of a connection's task, so that it's still known if the task is stopped for lack of memory.
import net
import server/listener

pub shared port Replies = Unfinished { begin, end, count }

pub type Unfinished { sockets: Set<net.ConnKey> = Set() }

pub fn Unfinished.new() -> Unfinished { Unfinished {} }

pub fn Unfinished.begin(edit self, socket: net.ConnKey) { _ = @sockets.add(socket) }

// Returns whether a reply had begun.
pub fn Unfinished.end(edit self, socket: net.ConnKey) -> Bool { @sockets.swap_remove(socket) }

pub fn Unfinished.count(self) -> Size { @sockets.size }

// Sends a reply, or the next part of one. Nothing is held back, since a stop would lose it, and the
// goodbye would then take its place.
pub fn send(edit connection: listener.Connection, bytes: [u8]) {
  claim before listener.Connection.send(_, data) {
    data == bytes and Replies.begin(old connection.socket.key()) called
  }

  claim listener.Connection.send.calls.size == 1
  claim if succeeds { listener.Connection.send never failed }
  claim if succeeds {
    after listener.Connection.send returned _ { listener.Connection.flush returned _ }
  }

  Replies.begin(connection.socket.key())
  connection.send(bytes)
  connection.flush()
}

// Call it when a reply is whole, and when a connection ends. Returns whether a reply had begun.
pub fn end(socket: net.Conn) -> Bool { Replies.end(socket.id().key()) }
