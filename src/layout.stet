// Describes a file as a list of spans, and finds the bytes and the checksum of any range of it.
// A span is either shared, which means that it's in the pack file that all buyers' copies draw on,
// or generated for this copy.
import crc { crc32_of }
import ./checksum

// A run of a pack's bytes, with the CRC-32 of the pack up to each end of it.
pub data Extent { at: Size, size: Size, crc_before: u32, crc_after: u32 }

// Bytes that are made for one copy. A value that's inserted in many places is held only once.
pub type Generated { pub readonly bytes: Frozen<List<u8>>, pub readonly crc: u32 }

pub fn Generated.new(take bytes: List<u8>) -> Generated {
  sum = crc.crc32(0, bytes)
  Generated { bytes: Frozen.of(bytes), crc: sum }
}

pub type Span = shared(Extent) | generated(Generated)

pub fn Span.size(self) -> Size {
  match self {
    :shared(extent) => extent.size
    :generated(generated) => generated.bytes.size
  }
}

pub fn Span.crc(self) -> u32 {
  match self {
    :shared(extent) => checksum.of_suffix(extent.crc_before, extent.crc_after, extent.size)
    :generated(generated) => generated.crc
  }
}

// Where to get some of a range's bytes.
pub type Piece = in_pack(at: Size, size: Size) | in_memory(List<u8>)

fn Span.piece(self, from: Size, to: Size) -> Piece {
  match self {
    :shared(extent) => :in_pack(extent.at + from, to - from)
    :generated(generated) => :in_memory(copy generated.bytes.value[from..to])
  }
}

// A span, with the size and the CRC-32 of everything before it.
type PlacedSpan { start: Size, crc_before: u32, span: Span }

pub type Layout {
  spans: List<PlacedSpan> = [],
  pub readonly size: Size = 0,
  pub readonly crc: u32 = 0,
}

pub fn Layout.new() -> Layout { Layout {} }

pub fn Layout.add(edit self, take span: Span) {
  start = @size
  crc_before = @crc
  @size += span.size()
  @crc = checksum.combine(crc_before, span.crc(), span.size())
  @spans.push(PlacedSpan { start, crc_before, span })
}

// Returns the index of the span that holds this byte.
fn Layout.index_at(self, offset: Size) -> Size {
  require offset < @size

  @spans.partition_point(placed => placed.start <= offset) - 1
}

// Returns the pieces that join into the bytes in `from..to`.
pub fn Layout.pieces(self, from: Size, to: Size) -> List<Piece> {
  require from <= to <= @size

  var pieces = List<Piece>(), at = from
  while at < to {
    placed = @spans[@index_at(at)]
    end = min(to, placed.start + placed.span.size())
    pieces.push(placed.span.piece(at - placed.start, end - placed.start))
    at = end
  }

  pieces
}

// Returns the CRC-32 of the bytes in `from..to`. `pack_crc(n)` has to return that of the pack's
// first n bytes, and is called at most twice, however long the range is.
pub fn Layout.crc_of_range<E>(self, from: Size, to: Size, pack_crc: fn(Size) -> u32 fails E) -> u32
    fails E {
  require from <= to <= @size

  checksum.of_suffix(@crc_up_to(from, pack_crc), @crc_up_to(to, pack_crc), to - from)
}

fn Layout.crc_up_to<E>(self, end: Size, pack_crc: fn(Size) -> u32 fails E) -> u32 fails E {
  require end <= @size

  if end == @size { return @crc }
  placed = @spans[@index_at(end)]
  size = end - placed.start
  part_crc = match placed.span {
    :shared(extent) => checksum.of_suffix(extent.crc_before, pack_crc(extent.at + size), size)
    :generated(generated) => crc.crc32(0, generated.bytes.value[..size])
  }

  checksum.combine(placed.crc_before, part_crc, size)
}
