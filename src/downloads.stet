// The buyers' queries, which need nothing but a download's id.
import crc { crc32_of }
import io
import server/listener
import ./checksum
import ./copies { Outline }
import ./descriptions { Description }
import ./desk
import ./layout { joined, Layout, Piece, totals_are_right }
import ./packs
import ./pins
import ./protocol { Query, Range }
import ./rejection { Rejection }
import ./replies
import ./state { DownloadId, State }

// A connection has this much of a range in memory at a time. It's also the most that's sent after
// a download has ended.
const window_size = 128 << 10

// For proofs, all that has been sent in reply to queries.
pub type Sent = ProofOnly<List<u8>>

pub fn answer(
  edit connection: listener.Connection,
  query: Query,
  pack_folder: Path,
  edit sent: Sent,
) {
  // A copy is never stored, and `sent` misses nothing.
  claim never uses files except [files.read]
  claim never uses listener.Connection.send except [send]
  claim if succeeds { send never failed }

  // A reply counts as unfinished until this has returned.
  claim replies.Replies.end never called

  // An id that has ended or never existed gets the same refusal, whatever else is saved. If its
  // reply has begun, that's cut short.
  claim every desk.saved returned saved {
    if not saved.has_download(id_in(query)) {
      if sent == old sent { fails Rejection.missing } else { fails listener.EndReason.aborted }
    }
  }

  // The store is asked again before each part of a reply.
  claim before send(_, _, _) {
    send.calls.size < desk.saved.calls.size
      and last desk.saved returned saved
      and saved.has_download(id_in(query))
  }

  // Nothing is sent until a download has been found.
  claim before send(_, _, _) { State.download returned _ or descriptions.of returned _ }

  claim if succeeds and query is :stat(id) {
    any desk.saved returned saved {
      saved.served(id) is some(download) and sent == old sent + header(download.size, download.crc)
    }
  }

  claim if succeeds and query is :get(id, _) | :crc(id, _) {
    any descriptions.of returned description { description.id == id }
  }

  // A range is refused just when it goes past the end, unless the pack's file can't be used.
  claim every descriptions.of returned description {
    if query is :get(_, range) | :crc(_, range) {
      (fails Rejection.range) == (range.offset + range.size > description.download.size)
        or fails io.Error
    }
  }

  // A reply that's cut short is still right as far as it goes.
  claim every descriptions.of returned description {
    every pack: [u8] {
      if is_intact(description, pack_folder, pack) {
        whole = old sent + reply_to(query, description.in_full(pack))
        if succeeds { sent == whole } else { sent.is_prefix_of(whole) }
      }
    }
  }

  // An error message never follows part of a reply, where it would be taken for the file's bytes.
  claim succeeds or fails listener.EndReason or sent == old sent

  match query {
    :stat(id) => {
      download = desk.saved().download(id)
      send(edit connection, header(download.size, download.crc), edit sent)
    }
    :get(id, range) | :crc(id, range) => {
      description = descriptions.of(id)
      _pin = pins.Pin(description)
      var reader = packs.Reader(pack_folder, description.pack)
      send(edit connection, range_header(description.outline, range, edit reader), edit sent)
      if query is :get(_, _) {
        send_range(edit connection, id, description.outline, range, edit reader, edit sent)
      }
    }
  }
}

fn send(edit connection: listener.Connection, bytes: [u8], edit sent: Sent) {
  claim before listener.Connection.send(_, data) { data == bytes }
  claim listener.Connection.send.calls.size == 1
  claim if succeeds { listener.Connection.send never failed }
  claim sent == old sent + bytes

  sent = proof_only(sent + bytes)
  replies.send(edit connection, bytes)
}

fn header(size: Size, crc: u32) -> Text { "OK {size} {crc.hex(8)}\n" }

// The bytes that a range asks for, if it's inside the file.
spec fn bytes_in(range: Range, file: [u8]) -> [u8] {
  end = range.offset + range.size
  if end <= file.size { file[range.offset..end] } else { [] }
}

spec fn id_in(query: Query) -> DownloadId {
  match query {
    :stat(id) | :get(id, _) | :crc(id, _) => id
  }
}

// What a buyer is owed for a range of this file.
spec fn reply_to(query: Query, file: [u8]) -> [u8] {
  match query {
    :get(_, range) => header_for(range, file) + bytes_in(range, file)
    :crc(_, range) => header_for(range, file)
    :stat(_) => []
  }
}

spec fn header_for(range: Range, file: [u8]) -> [u8] {
  header(range.size, crc32_of(0, bytes_in(range, file)))
}

// Whether the edition has the true checksums of `pack`, and its file has agreed with `pack` at
// every read.
spec fn is_intact(description: Description, folder: Path, pack: [u8]) -> Bool {
  description.edition.suits(pack) and io.holds(description.pack.path_in(folder).display(), pack)
}

// Whether the reader was given the true checksums of `pack`, and its file has agreed with `pack` at
// every read.
spec fn reads(reader: packs.Reader, pack: [u8]) -> Bool {
  reader.suits(pack) and io.holds(reader.file.name, pack)
}

// Fails unless all of the range is inside the copy.
fn range_header(outline: Outline, range: Range, edit reader: packs.Reader) -> Text {
  claim (fails Rejection) == (range.offset + range.size > outline.size)
  claim reader.file.name == old reader.file.name
  claim every pack: [u8] {
    if succeeds and outline.suits(pack) and reads(old reader, pack) {
      reader.suits(pack)
        and result == header(range.size, crc32_of(0, bytes_in(range, outline.in_full(pack))))
    }
  } by {
    layout.checksum_of_run(outline.in_full(pack), range.offset, range.size)
  }

  if range.size > outline.size - range.offset { fail Rejection.range }
  crc_before = crc_up_to(outline, range.offset, edit reader)
  crc_after = crc_up_to(outline, range.offset + range.size, edit reader)
  header(range.size, checksum.of_suffix(crc_before, crc_after, range.size))
}

// Returns the CRC-32 of the copy's bytes before `end`. It reads one block of the pack at most.
fn crc_up_to(outline: Outline, end: Size, edit reader: packs.Reader) -> u32 {
  require end <= outline.size
  claim reader.file.name == old reader.file.name
  claim every pack: [u8] {
    if succeeds and outline.suits(pack) and reads(old reader, pack) {
      reader.suits(pack) and result == crc32_of(0, outline.in_full(pack)[..end])
    }
  }

  if end == outline.size { return outline.crc }
  (start, spans) = outline.stretch_at(end)
  size = end - start.offset
  pack_crc = reader.crc_of_prefix(spans.pack_prefix_at(size))
  prove every pack: [u8] {
    if outline.suits(pack) {
      part = spans.in_full(pack)[..size]
      crc32_of(0, outline.in_full(pack)[..end])
        == checksum.carried(start.crc, size) ^ crc32_of(0, part)
    }
  } by {
    spec whole = outline.in_full(pack)
    checksum.checksum_of_join(whole[..start.offset], spans.in_full(pack)[..size])
  }

  checksum.combine(start.crc, spans.crc_up_to(size, pack_crc), size)
}

// Only one stretch of the range is laid out at a time.
fn send_range(
  edit connection: listener.Connection,
  id: DownloadId,
  outline: Outline,
  range: Range,
  edit reader: packs.Reader,
  edit sent: Sent,
) fails listener.EndReason {
  require range.offset + range.size <= outline.size

  claim every desk.saved returned saved {
    saved.has_download(id) or fails listener.EndReason.aborted
  }

  // A transfer that's cut short has sent only the right bytes.
  claim every pack: [u8] {
    if outline.suits(pack) and reads(old reader, pack) {
      whole = old sent + bytes_in(range, outline.in_full(pack))
      if succeeds { sent == whole } else { sent.is_prefix_of(whole) }
    }
  }

  end = range.offset + range.size
  var from: Size = range.offset
  while from < end {
    invariant range.offset <= from <= end and reader.file.name == old reader.file.name
    invariant every pack: [u8] {
      if outline.suits(pack) and reads(old reader, pack) {
        reader.suits(pack) and sent == old sent + outline.in_full(pack)[range.offset..from]
      }
    }

    (start, spans) = outline.stretch_at(from)
    part = Range { offset: from - start.offset, size: min(start.offset + spans.size, end) - from }
    send_bytes(edit connection, id, spans, part, edit reader, edit sent)
    from += part.size
  }
}

fn send_bytes(
  edit connection: listener.Connection,
  id: DownloadId,
  layout: Layout,
  range: Range,
  edit reader: packs.Reader,
  edit sent: Sent,
) fails listener.EndReason {
  require range.offset + range.size <= layout.size
  claim reader.file.name == old reader.file.name
  claim every desk.saved returned saved {
    saved.has_download(id) or fails listener.EndReason.aborted
  }

  claim every pack: [u8] {
    if layout.suits(pack) and reads(old reader, pack) {
      whole = old sent + bytes_in(range, layout.in_full(pack))
      if succeeds { sent == whole and reader.suits(pack) } else { sent.is_prefix_of(whole) }
    }
  }

  end = range.offset + range.size
  prove every pack: [u8] {
    if layout.suits(pack) { layout.in_full(pack).size == layout.size }
  } by {
    totals_are_right(layout, pack)
  }

  var window = List<u8>(), from: Size = range.offset
  while from < end {
    invariant range.offset <= from <= end and reader.file.name == old reader.file.name
    invariant every pack: [u8] {
      if layout.suits(pack) and reads(old reader, pack) {
        reader.suits(pack)
          and end <= layout.in_full(pack).size
          and sent == old sent + layout.in_full(pack)[range.offset..from]
      }
    }

    // The download may have ended while the last window was being sent.
    if not desk.saved().has_download(id) { fail listener.EndReason.aborted }

    to = min(from + window_size, end)
    fill(edit window, layout.pieces(from, to), edit reader) catch e {
      // The client would take an error message for the file's next bytes.
      Log.line("can't read a pack: {e}")
      fail listener.EndReason.aborted
    }

    send(edit connection, window, edit sent)
    from = to
  }
}

// Replaces the window's bytes with those of the pieces.
fn fill(edit window: List<u8>, pieces: [Piece], edit reader: packs.Reader) {
  claim reader.file.name == old reader.file.name
  claim every pack: [u8] {
    if succeeds and (old reader).suits(pack) and io.holds(reader.file.name, pack) {
      reader.suits(pack) and window == joined(pieces, pack)
    }
  }

  window.clear()
  for piece in pieces {
    match piece {
      :in_memory(bytes) => window.extend(bytes)
      :in_pack(at, size) => reader.copy_to(edit window, at, size)
    }
  }
}
