import crc
import io
import random
import system { FakeDisk }

with Fs, Disk, FileInfo, FileControl = FakeDisk.new()

fn noise(size: Size) -> List<u8> {
  var rng = random.new(7)
  List.filled_by(size, _ => u8(rng.below(256)))
}

// Adds the bytes in two runs, which arrive 5,000 bytes at a time.
fn write_pack(bytes: [u8]) -> Pack {
  io.make_folders("packs")
  var writer = Writer("packs"), at = 0
  for size in [bytes.size / 3, bytes.size - bytes.size / 3] {
    start = at
    extent = writer.add(size, most => {
      chunk = bytes[at..at + min(most, 5_000)]
      at += chunk.size
      copy chunk
    })

    expect extent.at == start and extent.size == size
    expect extent.crc_before == crc.crc32(0, bytes[..start])
    expect extent.crc_after == crc.crc32(0, bytes[..at])
  }

  writer.finish()
}

fn read_run(edit reader: Reader, from: Size, to: Size) -> List<u8> {
  var output = List<u8>()
  reader.copy_to(edit output, from, to - from)
  output
}

test "runs and checksums read back on each side of a block's edge" {
  bytes = noise(each(0, 1, block_size, 2 * block_size, 2 * block_size + 9))
  pack = write_pack(bytes)
  var reader = Reader("packs", pack)
  edges = [0, 1, block_size - 1, block_size, block_size + 1, 2 * block_size, bytes.size].filter(
    edge => edge <= bytes.size
  )
  for to in edges {
    expect reader.crc_of_prefix(to) == crc.crc32(0, bytes[..to])
    for from in edges {
      if from <= to { expect read_run(edit reader, from, to) == bytes[from..to] }
    }
  }
}

test "a block that's changed or cut short is never returned" {
  bytes = noise(block_size + 9)
  pack = write_pack(bytes)
  var damaged = copy bytes
  if each(true, false) { damaged[block_size + 3] ^= 1 } else { damaged.truncate(block_size + 8) }
  io.save("packs/{pack.name}", damaged)

  var reader = Reader("packs", pack)
  expect read_run(edit reader, block_size, block_size + 1) fails Damaged { block: 1, .. }
  expect reader.crc_of_prefix(block_size + 1) fails Damaged { block: 1, .. }
  expect read_run(edit reader, 0, block_size) == bytes[..block_size]
}

test "a pack that isn't finished is removed" {
  io.make_folders("packs")
  var writer = Writer("packs")
  _ = writer.add(3, _ => [1, 2, 3])
  expect io.list_names("packs").size == 1
  _ = take writer
  expect io.list_names("packs").is_empty()
}

test "only unfinished uploads are swept away" {
  used = write_pack("used")
  unused = write_pack("unused")
  io.save("packs/readme.unfinished", "not a pack")
  Writer("packs").cancel_cleanup()  // as a crash leaves it
  expect io.list_names("packs").size == 4

  sweep("packs", Set.of([used.name]))
  expect Set.of(io.list_names("packs")) == Set.of([used.name, unused.name, "readme.unfinished"])
}

test "no pack is swept away when the store is empty" {
  pack = write_pack("of a store that's missing")
  sweep("packs", Set())
  expect io.list_names("packs") == [pack.name]
}
