// A pack is a file that holds the shared bytes of one edition of a bundle. It's written once, and
// checked against its saved checksums whenever it's read.
import codec
import crc
import io
import ./layout { Extent }
import ./rejection { Rejection }

const block_size = 64 << 10
const name_bytes = 16
const max_size = 4_000_000_000

pub data Pack {
  name: Text,
  size: Size,
  // Item i is the CRC-32 of the pack from its start to the end of block i. The last block may be
  // short.
  running_crcs: List<u32>,
}

fn Pack.crc_before_block(self, index: Size) -> u32 {
  if index == 0 { 0 } else { @running_crcs[index - 1] }
}

// ## Writing

// If it's dropped before it's finished, its file is removed.
pub unique type Writer {
  file: io.File,
  path: Path,
  pack: Pack,
  crc: u32 = 0,              // The CRC-32 of all that has been added.
  unwritten: List<u8> = [],  // The block that isn't full yet.
} cleanup discard(path)

fn discard(path: Path) {
  io.remove(path) catch e { Log.line("can't remove an unfinished pack: {e}") }
}

pub fn Writer.new(folder: Path) -> Writer {
  name = codec.hex(Random.bytes(name_bytes))
  path: Path = "{folder}/{name}"
  Writer { file: io.create_new(path, none), path, pack: Pack { name, size: 0, running_crcs: [] } }
}

// Adds `size` bytes, and returns where they are. `next(n)` supplies from 1 to n more of them.
pub fn Writer.add<E>(edit self, size: Size, next: fn(Size) -> List<u8> fails E) -> Extent {
  if size > max_size - @pack.size { fail Rejection.large }
  (at, crc_before) = (@pack.size, @crc)
  while @pack.size < at + size {
    bytes = next(min(at + size - @pack.size, block_size - @unwritten.size))
    @crc = crc.crc32(@crc, bytes)
    @pack.size += bytes.size
    @unwritten.extend(bytes)
    if @unwritten.size == block_size { @write_block() }
  }

  Extent { at, size, crc_before, crc_after: @crc }
}

fn Writer.write_block(edit self) {
  @file.add(@unwritten)
  @pack.running_crcs.push(@crc)
  @unwritten.clear()
}

// Returns the pack once all of it would survive a power failure.
pub fn Writer.finish(take self) -> Pack {
  if not @unwritten.is_empty() { @write_block() }
  @file.sync()
  io.sync_parent(@path)
  pack = copy @pack
  @cancel_cleanup()
  pack
}

// Removes what a crash or a failed save left behind. No upload may be under way.
pub fn remove_unused(folder: Path, used: Set<Text>) {
  // A store with no editions may have been mislaid, and would need its packs once it's restored.
  if used.is_empty() { return }
  for name in io.list_names(folder) {
    if is_pack_name(name) and not used.has(name) { io.remove("{folder}/{name}") }
  }
}

fn is_pack_name(name: Str) -> Bool { codec.from_hex(name)?.size == name_bytes }

// ## Reading

// A pack's file no longer has the bytes that were written to it.
pub data Damaged { pack: Text, block: Size }

pub Damaged is Shown {
  fn text(self) -> LogLine { "block {@block} of pack {@pack} is damaged" }
}

// It keeps the latest block, since neighboring spans are often in the same one.
pub type Reader { file: io.File, pack: read Pack, block_index: Size? = none, block: List<u8> = [] }

pub fn Reader.new(folder: Path, pack: Pack) -> Reader {
  Reader { file: io.open("{folder}/{pack.name}"), pack }
}

// Appends `size` of the pack's bytes to `output`, starting with the one at `at`.
pub fn Reader.copy_to(edit self, edit output: List<u8>, at: Size, size: Size) {
  require at + size <= @pack.size

  var done = 0
  while done < size {
    @load_block((at + done) / block_size)
    bytes = @block[(at + done) % block_size..].first_items(size - done)
    output.extend(bytes)
    done += bytes.size
  }
}

// Returns the CRC-32 of the pack's first `size` bytes. It reads one block at most.
pub fn Reader.crc_of_prefix(edit self, size: Size) -> u32 {
  require size <= @pack.size

  (index, rest) = (size / block_size, size % block_size)
  if rest == 0 { return @pack.crc_before_block(index) }
  @load_block(index)
  crc.crc32(@pack.crc_before_block(index), @block[..rest])
}

fn Reader.load_block(edit self, index: Size) {
  if @block_index == index { return }
  at = index * block_size
  bytes = @file.read_exact(at, min(block_size, @pack.size - at))
    else fail Damaged { pack: @pack.name, block: index }
  if crc.crc32(@pack.crc_before_block(index), bytes) != @pack.running_crcs[index] {
    fail Damaged { pack: @pack.name, block: index }
  }

  @block = bytes
  @block_index = index
}
