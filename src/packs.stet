// A pack is a file that holds the shared bytes of one edition of a bundle. It's written once, and
// checked against its saved checksums whenever it's read. It only gets its name once it's finished.
import codec
import crc { crc32_of }
import io
import ./layout { Extent }
import ./rejection { Rejection }

const block_size = 64 << 10
const name_bytes = 16
const max_size = 4_000_000_000
const unfinished_suffix = ".unfinished"

pub data Pack {
  name: Text,
  size: Size,
  // Item i is the CRC-32 of the pack from its start to the end of block i. The last block may be
  // short.
  running_crcs: List<u32>,
}

// Whether the pack's size and checksums are the true ones for these bytes.
pub spec fn Pack.suits(self, bytes: [u8]) -> Bool {
  @size == bytes.size
    and @running_crcs.size == (bytes.size + block_size - 1) / block_size
    and every i, sum in @running_crcs { sum == crc_up_to(bytes, (i + 1) * block_size) }
}

spec fn crc_up_to(bytes: [u8], end: Int) -> u32 {
  crc32_of(0, bytes[..max(0, min(end, bytes.size))])
}

pub fn Pack.path_in(self, folder: Path) -> Path { path_of(folder, @name) }

fn path_of(folder: Path, name: Str) -> Path { "{folder}/{name}" }

fn Pack.crc_before_block(self, index: Size) -> u32 {
  if index == 0 { 0 } else { @running_crcs[index - 1] }
}

// ## Writing

// A new file, and for proofs, all that has been written to it.
type Output { file: io.File, written: ProofOnly<List<u8>> = proof_only([]) }

fn Output.append(edit self, bytes: [u8]) {
  claim before io.File.add(file, data) { file.name == old @file.name and data == bytes }
  claim if succeeds { io.File.add.calls.size == 1 and io.File.add never failed }
  claim @written == if succeeds { old @written + bytes } else { old @written }

  @file.add(bytes)
  @written = proof_only(@written + bytes)
}

// Writes the file's last bytes, and then syncs it.
fn Output.finish(self, last: [u8]) {
  claim before io.File.add(file, data) {
    file.name == @file.name and data == last and io.File.sync never called
  }

  claim if succeeds { io.File.add.calls.size == 1 and io.File.add never failed }
  claim if succeeds { io.File.sync returned _ }

  @file.add(last)
  @file.sync()
}

// If it's dropped before it's finished, its file is removed.
pub unique type Writer {
  output: Output,
  unfinished_path: Path,
  path: Path,
  pack: Pack,
  pub readonly added: ProofOnly<List<u8>> = proof_only([]),
  crc: u32 = 0,
  unwritten: List<u8> = [],  // The block that isn't full yet.
} cleanup discard(unfinished_path)
  claim @pack.size == @added.size and @crc == crc32_of(0, @added)
  claim @added == @output.written + @unwritten and @unwritten.size <= block_size
  claim @output.written.size == @pack.running_crcs.size * block_size
  claim every i, sum in @pack.running_crcs { sum == crc_up_to(@added, (i + 1) * block_size) }

fn discard(path: Path) {
  io.remove(path) catch e { Log.line("can't remove a pack that wasn't published: {e}") }
}

// Removes a finished pack. Only call it if no store can have the pack's edition.
pub fn Pack.discard(self, folder: Path) { discard(@path_in(folder)) }

pub fn Writer.new(folder: Path) -> Writer {
  claim if succeeds { result.added == [] }

  pack = Pack { name: codec.hex(Random.bytes(name_bytes)), size: 0, running_crcs: [] }
  unfinished_path = path_of(folder, pack.name + unfinished_suffix)
  output = Output { file: io.create_new(unfinished_path, none) }
  Writer { output, unfinished_path, path: pack.path_in(folder), pack }
}

// Adds `size` bytes, and returns where they are. `next(n)` supplies from 1 to n more of them.
pub fn Writer.add<E>(edit self, size: Size, next: fn(Size) -> List<u8> fails E) -> Extent {
  claim (old @added).is_prefix_of(@added)
  claim if succeeds {
    result.at == old @added.size and result.size == size and @added.size == result.at + size
  }

  claim if succeeds { result.suits(@added) }

  if size > max_size - @pack.size { fail Rejection.large }
  (at, crc_before) = (@pack.size, @crc)
  while @pack.size < at + size {
    invariant (old @added).is_prefix_of(@added) and @added.size <= at + size

    most = min(at + size - @pack.size, block_size - @unwritten.size)
    bytes = next(most)
    if bytes.size > most { panic("`next` supplied more than it was asked for") }
    @add_to_block(bytes)
    if @unwritten.size == block_size { @write_block() }
  }

  Extent { at, size, crc_before, crc_after: @crc }
}

fn Writer.add_to_block(edit self, bytes: [u8]) {
  require @unwritten.size + bytes.size <= block_size
  claim @added == old @added + bytes

  @crc = crc.crc32(@crc, bytes)
  @pack.size += bytes.size
  @unwritten.extend(bytes)
  @added = proof_only(@added + bytes)
}

fn Writer.write_block(edit self) {
  require @unwritten.size == block_size
  claim @added == old @added

  @output.append(@unwritten)
  @pack.running_crcs.push(@crc)
  @unwritten.clear()
}

// Returns the pack once all of it would survive a power failure.
pub fn Writer.finish(take self) -> Pack {
  claim if succeeds { result.suits((old self).added) }
  claim if succeeds {
    any Output.finish(output, last) returned _ { output.written + last == (old self).added }
  }

  claim if succeeds { io.rename(to: (old self).path, durable: true) returned _ }

  var pack = copy @pack
  if not @unwritten.is_empty() { pack.running_crcs.push(@crc) }
  @output.finish(@unwritten)
  io.rename(@unfinished_path, @path) catch e {
    discard(@path)  // It may have been renamed, and only failed to sync.
    fail e
  }

  @cancel_cleanup()
  pack
}

// Deletes the pack of an edition that has been removed. A power failure may bring it back until the
// folder is synced.
pub fn delete(folder: Path, name: Str) {
  claim before io.remove(path, _) { path == path_of(folder, name) }
  claim if succeeds { io.remove returned _ }

  io.remove(path_of(folder, name), durable: false)
}

// Removes the uploads that a crash left unfinished, so none may be under way. A pack that this
// store doesn't use is only logged, since the store may be standing in for a newer or a mislaid
// one.
pub fn sweep(folder: Path, used: Set<Text>) {
  // No pack is removed, whether or not this store uses it.
  claim before io.remove(path, _) {
    any io.list_names returned names {
      any name in names {
        path == path_of(folder, name) and not used.has(name) and not is_pack_name(name)
      }
    }
  }

  for name in io.list_names(folder) {
    if used.has(name) { continue }
    if is_pack_name(name) {
      Log.line("no edition in this store uses the pack {name}")
    } else if name.strip_suffix(unfinished_suffix) is some(pack) and is_pack_name(pack) {
      io.remove(path_of(folder, name))
    }
  }
}

fn is_pack_name(name: Str) -> Bool { codec.from_hex(name)?.size == name_bytes }

// ## Reading

// A pack's file no longer has the bytes that were written to it.
pub data Damaged { pack: Text, block: Size }

pub Damaged is Shown {
  fn text(self) -> LogLine { "block {@block} of pack {@pack} is damaged" }
}

// It keeps the latest block, since neighboring spans are often in the same one.
pub type Reader {
  pub readonly file: io.File,
  pack: read Pack,
  block_index: Size? = none,
  block: List<u8> = [],
}

// Whether the reader's checksums, and any block that it has kept, are those of these bytes.
pub spec fn Reader.suits(self, bytes: [u8]) -> Bool {
  @pack.suits(bytes)
    and if @block_index is some(index) { @block == block_of(bytes, index) } else { true }
}

spec fn block_of(bytes: [u8], index: Int) -> [u8] {
  at = index * block_size
  if 0 <= at <= bytes.size { bytes[at..min(at + block_size, bytes.size)] } else { [] }
}

pub fn Reader.new(folder: Path, pack: Pack) -> Reader {
  claim if succeeds { result.file.name == pack.path_in(folder).display() }
  claim if succeeds {
    every bytes: [u8] { result.suits(bytes) == pack.suits(bytes) }
  }

  Reader { file: io.open(pack.path_in(folder)), pack }
}

// Appends `size` of the pack's bytes to `output`, starting with the one at `at`.
pub fn Reader.copy_to(edit self, edit output: List<u8>, at: Size, size: Size) {
  require at + size <= @pack.size
  claim @file.name == old @file.name
  claim every bytes: [u8] {
    if succeeds and (old self).suits(bytes) and io.holds(@file.name, bytes) {
      @suits(bytes) and output == old output + bytes[at..at + size]
    }
  }

  var done = 0
  while done < size {
    @load_block((at + done) / block_size)
    run = @block[(at + done) % block_size..].first_items(size - done)
    output.extend(run)
    done += run.size
  }
}

// Returns the CRC-32 of the pack's first `size` bytes. It reads one block at most.
pub fn Reader.crc_of_prefix(edit self, size: Size) -> u32 {
  require size <= @pack.size
  claim @file.name == old @file.name
  claim every bytes: [u8] {
    if succeeds and (old self).suits(bytes) and io.holds(@file.name, bytes) {
      @suits(bytes) and result == crc32_of(0, bytes[..size])
    }
  }

  (index, rest) = (size / block_size, size % block_size)
  if rest == 0 { return @pack.crc_before_block(index) }
  @load_block(index)
  crc.crc32(@pack.crc_before_block(index), @block[..rest])
}

fn Reader.load_block(edit self, index: Size) {
  require index * block_size < @pack.size
  claim @file.name == old @file.name
  claim every bytes: [u8] {
    if (old self).suits(bytes) and io.holds(@file.name, bytes) {
      // An intact block is never taken for a damaged one.
      fails io.Error or (succeeds and @suits(bytes) and @block == block_of(bytes, index))
    }
  }

  if @block_index == index { return }
  at = index * block_size
  block = @file.read_exact(at, min(block_size, @pack.size - at))
    else fail Damaged { pack: @pack.name, block: index }
  if crc.crc32(@pack.crc_before_block(index), block) != @pack.running_crcs[index] {
    fail Damaged { pack: @pack.name, block: index }
  }

  @block = block
  @block_index = index
}
