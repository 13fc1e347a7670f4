import crc

// A run of the pack between two points, or some generated bytes.
type Sample = run(a: u8, b: u8) | bytes(List<u8>)

fn extent_of(pack: [u8], from: Size, to: Size) -> Extent {
  Extent {
    at: from,
    size: to - from,
    crc_before: crc.crc32(0, pack[..from]),
    crc_after: crc.crc32(0, pack[..to]),
  }
}

// Returns the layout, and the same file built in full.
fn both_ways(pack: [u8], samples: [Sample]) -> (Layout, List<u8>) {
  var layout = Layout(), whole = List<u8>()
  for sample in samples {
    match sample {
      :run(a, b) => {
        ends = [a, b].map(n => Int(n) % (pack.size + 1)).sorted()
        layout.add(:shared(extent_of(pack, ends[0], ends[1])))
        whole.extend(pack[ends[0]..ends[1]])
      }
      :bytes(bytes) => {
        layout.add(:generated(Generated(bytes)))
        whole.extend(bytes)
      }
    }
  }

  (layout, whole)
}

fn check_range(layout: Layout, pack: [u8], whole: [u8], from: Size, to: Size) {
  var joined = List<u8>()
  for piece in layout.pieces(from, to) {
    match piece {
      :in_pack(at, size) => joined.extend(pack[at..at + size])
      :in_memory(bytes) => joined.extend(bytes)
    }
  }

  crcs =
    [from, to].map(end => layout.crc_up_to(end, crc.crc32(0, pack[..layout.pack_prefix_at(end)])))
  sum = checksum.of_suffix(crcs[0], crcs[1], to - from)
  expect joined == whole[from..to]
  expect sum == crc.crc32(0, joined)
}

test "every range is right, even beside empty spans" {
  pack = "0123456789"
  (layout, whole) = both_ways(pack, [
    :bytes([]),
    :run(2, 5),
    :run(5, 5),
    :bytes(['a', 'b']),
    :bytes([]),
    :run(0, 10),
    :run(3, 3),
  ])
  expect whole == "234ab0123456789"
  for to in 0..=whole.size {
    for from in 0..=to { check_range(layout, pack, whole, from, to) }
  }
}

test "a range of any layout is right" (pack: List<u8>, samples: List<Sample>, a: u16, b: u16) {
  (layout, whole) = both_ways(pack, samples)
  expect layout.size == whole.size and layout.crc == crc.crc32(0, whole)
  ends = [a, b].map(n => Int(n) % (whole.size + 1)).sorted()
  check_range(layout, pack, whole, ends[0], ends[1])
}
