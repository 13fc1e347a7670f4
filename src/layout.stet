// Describes a file as a list of spans, and finds the bytes and the checksum of any range of it.
// A span is either shared, which means that it's in the pack file that all buyers' copies draw on,
// or generated for this copy.
part proofs/layout

import crc { crc32_of }
import ./checksum { carried }

// A run of a pack's bytes, with the CRC-32 of the pack up to each end of it.
pub data Extent { at: Size, size: Size, crc_before: u32, crc_after: u32 }

// Whether the extent is within this pack, and was given the pack's true checksums.
pub spec fn Extent.suits(self, pack: [u8]) -> Bool {
  @at + @size <= pack.size
    and @crc_before == crc32_of(0, pack[..@at])
    and @crc_after == crc32_of(0, pack[..@at + @size])
}

pub fn Extent.crc(self) -> u32 {
  claim result == carried(@crc_before, @size) ^ @crc_after

  checksum.of_suffix(@crc_before, @crc_after, @size)
}

// Bytes that are made for one copy. A value that's inserted in many places is held only once.
pub type Generated { pub readonly bytes: Frozen<List<u8>>, pub readonly crc: u32 }
  claim @crc == crc32_of(0, @bytes.value)

pub fn Generated.new(take bytes: List<u8>) -> Generated {
  claim result.bytes.value == old bytes

  Generated.sharing(Frozen.of(bytes))
}

pub fn Generated.sharing(bytes: Frozen<List<u8>>) -> Generated {
  claim result.bytes.value == bytes.value

  Generated { bytes, crc: crc.crc32(0, bytes.value) }
}

pub type Span = shared(Extent) | generated(Generated)

pub spec fn Span.suits(self, pack: [u8]) -> Bool {
  match self {
    :shared(extent) => extent.suits(pack)
    :generated(_) => true
  }
}

pub spec fn Span.bytes(self, pack: [u8]) -> [u8] {
  match self {
    :shared(extent) => run_of(pack, extent.at, extent.size)
    :generated(generated) => generated.bytes.value
  }
}

spec fn run_of(pack: [u8], at: Int, size: Int) -> [u8] {
  if 0 <= at <= at + size <= pack.size { pack[at..at + size] } else { [] }
}

pub fn Span.size(self) -> Size {
  match self {
    :shared(extent) => extent.size
    :generated(generated) => generated.bytes.size
  }
}

pub fn Span.crc(self) -> u32 {
  claim result == crc_of_span(self)

  match self {
    :shared(extent) => extent.crc()
    :generated(generated) => generated.crc
  }
}

// Where to get some of a range's bytes.
pub type Piece = in_pack(at: Size, size: Size) | in_memory(List<u8>)

pub spec fn Piece.bytes(self, pack: [u8]) -> [u8] {
  match self {
    :in_pack(at, size) => run_of(pack, at, size)
    :in_memory(bytes) => bytes
  }
}

pub spec fn joined(pieces: [Piece], pack: [u8]) -> [u8] {
  last = pieces.last() else return []
  joined(pieces[..pieces.size - 1], pack) + last.bytes(pack)
}

fn Span.piece(self, from: Size, to: Size) -> Piece {
  require from <= to <= @size()
  claim every pack: [u8] {
    if @suits(pack) { result.bytes(pack) == @bytes(pack)[from..to] }
  }

  match self {
    :shared(extent) => :in_pack(extent.at + from, to - from)
    :generated(generated) => :in_memory(copy generated.bytes.value[from..to])
  }
}

// A span, with the size and the CRC-32 of everything before it.
type PlacedSpan { start: Size, crc_before: u32, span: Span }

pub type Layout {
  spans: List<PlacedSpan> = [],
  pub readonly size: Size = 0,
  pub readonly crc: u32 = 0,
}
  claim is_chain(@spans)
  claim @size == size_after(@spans, @spans.size) and @crc == crc_after(@spans, @spans.size)

pub spec fn Layout.suits(self, pack: [u8]) -> Bool { all_suit(@spans, pack) }

// The file that the layout describes: each span's bytes in turn. The server never builds this.
pub spec fn Layout.in_full(self, pack: [u8]) -> [u8] { built(@spans, @spans.size, pack) }

pub fn Layout.new() -> Layout {
  claim result.size == 0
  claim every pack: [u8] { result.suits(pack) and result.in_full(pack) == [] }

  Layout {}
}

pub fn Layout.add(edit self, take span: Span) {
  claim @size == old @size + (old span).size()
  claim every pack: [u8] {
    @suits(pack) == ((old self).suits(pack) and (old span).suits(pack))
      and @in_full(pack) == (old self).in_full(pack) + (old span).bytes(pack)
  }

  start = @size
  crc_before = @crc
  @size += span.size()
  @crc = checksum.combine(crc_before, span.crc(), span.size())
  @spans.push(PlacedSpan { start, crc_before, span })
}

// The size and the checksum that a layout reports are those of the file built in full.
pub proof fn totals_are_right(layout: Layout, pack: [u8]) {
  require layout.suits(pack)
  claim layout.size == layout.in_full(pack).size
  claim layout.crc == crc32_of(0, layout.in_full(pack))

  chain_is_right(layout.spans, layout.spans.size, pack)
}

// Returns the index of the span that holds this byte.
fn Layout.index_at(self, offset: Size) -> Size {
  require offset < @size
  claim result < @spans.size
  claim @spans[result].start <= offset < @spans[result].start + @spans[result].span.size()

  @spans.partition_point(placed => placed.start <= offset) - 1
}

// Returns the pieces that join into the bytes in `from..to`.
pub fn Layout.pieces(self, from: Size, to: Size) -> List<Piece> {
  require from <= to <= @size
  claim every pack: [u8] {
    if @suits(pack) {
      joined(result, pack) == run_of(@in_full(pack), from, to - from)
    }
  }

  var pieces = List<Piece>(), at: Size = from
  while at < to {
    // The pieces so far join into the part of the range that's done.
    invariant every pack: [u8] {
      if @suits(pack) {
        joined(pieces, pack) == run_of(@in_full(pack), from, at - from)
      }
    }

    (piece, end) = @piece_at(at, to)
    pieces.push(piece)
    prove every pack: [u8] {
      if @suits(pack) {
        joined(pieces, pack) == run_of(@in_full(pack), from, end - from)
      }
    } by {
      totals_are_right(self, pack)
    }

    at = end
  }

  pieces
}

// Returns the first piece of `from..to`, and where it ends.
fn Layout.piece_at(self, from: Size, to: Size) -> (Piece, Size) {
  require from < to <= @size
  claim from < result.1 <= to
  claim every pack: [u8] {
    if @suits(pack) {
      result.0.bytes(pack) == run_of(@in_full(pack), from, result.1 - from)
    }
  } by {
    span_is_in_place(@spans, @index_at(from), @spans.size, pack)
  }

  placed = @spans[@index_at(from)]
  end = min(to, placed.start + placed.span.size())
  (placed.span.piece(from - placed.start, end - placed.start), end)
}

// A checksum that starts or ends inside a shared span depends on the CRC-32 of the pack's first n
// bytes. This returns n, which is 0 if the pack isn't needed.
pub fn Layout.pack_prefix_at(self, offset: Size) -> Size {
  require offset <= @size

  if offset == @size { return 0 }
  placed = @spans[@index_at(offset)]
  match placed.span {
    :shared(extent) => extent.at + offset - placed.start
    :generated(_) => 0
  }
}

// Whether `pack_crc` is the checksum that `pack_prefix_at` asks for.
pub spec fn Layout.answers(self, offset: Size, pack: [u8], pack_crc: u32) -> Bool {
  offset <= @size and pack_crc == crc32_of(0, run_of(pack, 0, @pack_prefix_at(offset)))
}

// Returns the CRC-32 of the bytes before `end`, without looking at any but those in their last
// span. Pass the checksum that `pack_prefix_at` asks for.
pub fn Layout.crc_up_to(self, end: Size, pack_crc: u32) -> u32 {
  require end <= @size
  claim every pack: [u8] {
    if @suits(pack) and @answers(end, pack, pack_crc) {
      result == crc32_of(0, run_of(@in_full(pack), 0, end))
    }
  } by {
    totals_are_right(self, pack)
    if end < @size {
      spec index = @index_at(end)
      checksum_inside_span(@spans, index, end - @spans[index].start, pack)
    }
  }

  if end == @size { return @crc }
  placed = @spans[@index_at(end)]
  size = end - placed.start
  part_crc = match placed.span {
    :shared(extent) => checksum.of_suffix(extent.crc_before, pack_crc, size)
    :generated(generated) => crc.crc32(0, generated.bytes.value[..size])
  }

  checksum.combine(placed.crc_before, part_crc, size)
}
