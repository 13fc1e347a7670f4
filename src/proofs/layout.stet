part of layout

spec fn crc_of_span(span: Span) -> u32 {
  match span {
    :shared(extent) => carried(extent.crc_before, extent.size) ^ extent.crc_after
    :generated(generated) => generated.crc
  }
}

// The size and the checksum of the first `count` spans, going by the last of them.
spec fn size_after(spans: [PlacedSpan], count: Int) -> Int {
  last = spans.get(count - 1) else return 0
  last.start + last.span.size()
}

spec fn crc_after(spans: [PlacedSpan], count: Int) -> u32 {
  last = spans.get(count - 1) else return 0
  carried(last.crc_before, last.span.size()) ^ crc_of_span(last.span)
}

// Each span begins where the one before it ended.
spec fn is_chain(spans: [PlacedSpan]) -> Bool {
  every i in 0..spans.size {
    spans[i].start == size_after(spans, i) and spans[i].crc_before == crc_after(spans, i)
  }
}

spec fn all_suit(spans: [PlacedSpan], pack: [u8]) -> Bool {
  every placed in spans { placed.span.suits(pack) }
}

// The bytes of the first `count` spans.
spec fn built(spans: [PlacedSpan], count: Int, pack: [u8]) -> [u8] {
  decreases count

  if count <= 0 or count > spans.size { return [] }
  built(spans, count - 1, pack) + spans[count - 1].span.bytes(pack)
}

pub proof fn checksum_of_run(bytes: [u8], at: Int, size: Int) {
  claim if 0 <= at <= at + size <= bytes.size {
    crc32_of(0, run_of(bytes, at, size))
      == carried(crc32_of(0, run_of(bytes, 0, at)), size) ^ crc32_of(0, run_of(bytes, 0, at + size))
  }

  if 0 <= at <= at + size <= bytes.size {
    checksum.checksum_of_join(run_of(bytes, 0, at), run_of(bytes, at, size))
    prove run_of(bytes, 0, at) + run_of(bytes, at, size) == run_of(bytes, 0, at + size)
  }
}

proof fn span_is_right(span: Span, pack: [u8]) {
  require span.suits(pack)
  claim span.size() == span.bytes(pack).size and crc_of_span(span) == crc32_of(0, span.bytes(pack))

  if span is :shared(extent) { checksum_of_run(pack, extent.at, extent.size) }
}

proof fn chain_is_right(spans: [PlacedSpan], count: Int, pack: [u8]) {
  require is_chain(spans), all_suit(spans, pack), 0 <= count <= spans.size
  claim size_after(spans, count) == built(spans, count, pack).size
  claim crc_after(spans, count) == crc32_of(0, built(spans, count, pack))
  decreases count

  if count > 0 {
    chain_is_right(spans, count - 1, pack)
    span_is_right(spans[count - 1].span, pack)
    checksum.checksum_of_join(built(spans, count - 1, pack), spans[count - 1].span.bytes(pack))
  }
}

proof fn span_is_in_place(spans: [PlacedSpan], index: Int, count: Int, pack: [u8]) {
  require is_chain(spans), all_suit(spans, pack), 0 <= index < count <= spans.size

  spec placed = spans[index]
  spec whole = built(spans, count, pack)
  claim placed.start + placed.span.size() <= whole.size
  claim whole[..placed.start] == built(spans, index, pack)
  claim whole[placed.start..placed.start + placed.span.size()] == placed.span.bytes(pack)

  chain_is_right(spans, index, pack)
}

// The checksum of a file up to `size` bytes into one of its spans.
proof fn checksum_inside_span(spans: [PlacedSpan], index: Int, size: Int, pack: [u8]) {
  require is_chain(spans), all_suit(spans, pack), 0 <= index < spans.size
  require 0 <= size <= spans[index].span.size()

  spec placed = spans[index]
  spec part_crc = match placed.span {
    :shared(extent) =>
      carried(extent.crc_before, size) ^ crc32_of(0, run_of(pack, 0, extent.at + size))
    :generated(generated) => crc32_of(0, generated.bytes.value[..size])
  }

  spec prefix = run_of(built(spans, spans.size, pack), 0, placed.start + size)
  claim crc32_of(0, prefix) == carried(placed.crc_before, size) ^ part_crc

  span_is_in_place(spans, index, spans.size, pack)
  chain_is_right(spans, index, pack)
  spec part = placed.span.bytes(pack)[..size]
  if placed.span is :shared(extent) {
    checksum_of_run(pack, extent.at, size)
    prove part == run_of(pack, extent.at, size)
  }

  prove part_crc == crc32_of(0, part)
  checksum.checksum_of_join(built(spans, index, pack), part)
}
