// The buyers' queries, which need nothing but a download's id.
import server/listener
import ./descriptions
import ./layout { Layout }
import ./packs
import ./protocol { Query, Range }
import ./rejection { Rejection }
import ./state { database }

// A connection has this much of a range in memory at a time.
const window_size = 128 << 10

pub fn answer(edit connection: listener.Connection, query: Query, pack_folder: Path) {
  match query {
    :stat(id) => {
      download = database.state().download(id)
      connection.send("OK {download.size} {download.crc.hex(8)}\n")
    }
    :get(id, range) => {
      description = descriptions.of(id)
      var reader = packs.Reader(pack_folder, description.pack)
      connection.send(range_header(description.layout, range, edit reader))
      send_bytes(edit connection, description.layout, range, edit reader)
    }
    :crc(id, range) => {
      description = descriptions.of(id)
      var reader = packs.Reader(pack_folder, description.pack)
      connection.send(range_header(description.layout, range, edit reader))
    }
  }
}

// Fails unless all of the range is inside the copy.
fn range_header(layout: Layout, range: Range, edit reader: packs.Reader) -> Text {
  if range.size > layout.size - range.offset { fail Rejection.range }
  (from, to) = (range.offset, range.offset + range.size)
  pack_crc_from = reader.crc_of_prefix(layout.pack_prefix_at(from))
  pack_crc_to = reader.crc_of_prefix(layout.pack_prefix_at(to))
  "OK {range.size} {layout.crc_of_range(from, to, pack_crc_from, pack_crc_to).hex(8)}\n"
}

fn send_bytes(
  edit connection: listener.Connection,
  layout: Layout,
  range: Range,
  edit reader: packs.Reader,
) fails listener.EndReason {
  end = range.offset + range.size
  var window = List<u8>()
  for from in range.offset..end by window_size {
    window.clear()
    for piece in layout.pieces(from, min(from + window_size, end)) {
      match piece {
        :in_memory(bytes) => window.extend(bytes)
        :in_pack(at, size) => reader.copy_to(edit window, at, size) catch e {
          // The client would take an error message for the file's next bytes.
          Log.line("can't read a pack: {e}")
          fail listener.EndReason.aborted
        }
      }
    }

    connection.send(window)
  }
}
