// An edition is one version of a bundle: its files, and where a buyer's details go in them.
import unicode
import ./details { Name }
import ./layout { Extent }
import ./packs { Pack }
import ./rejection { Rejection }

pub const max_files = 20_000
const max_parts = 100_000

// A file's name inside a copy. It has no root, drive or `..` to lead out of the buyer's folder.
// Saved editions have to fit this, so the rules for new ones alone are in `Draft`.
pub type FilePath = Text where 1 <= it.size <= 255 and is_relative_path(it)

fn is_relative_path(text: Str) -> Bool {
  text.bytes.all(c => c >= ' ' and c is not '\\' | ':' | 0x7f)
    and text.split('/').all(name => name is not "" | "." | "..")
}

// Bytes that all buyers get, or the value of one of a buyer's fields.
pub type Part = shared(Extent) | insert(Name)

pub data File { path: FilePath, parts: List<Part> }

// Every description of a copy shares these with the store.
pub data Edition { pack: Frozen<Pack>, files: Frozen<List<File>> }

// Whether all of the edition's checksums are the true ones for a pack of these bytes.
pub spec fn Edition.suits(self, pack: [u8]) -> Bool {
  @pack.suits(pack) and files_suit(@files, pack)
}

// Whether every shared part was given this pack's true checksums.
pub spec fn files_suit(files: [File], pack: [u8]) -> Bool {
  every file in files { parts_suit(file.parts, pack) }
}

pub spec fn parts_suit(parts: [Part], pack: [u8]) -> Bool {
  every part in parts {
    if part is :shared(extent) { extent.suits(pack) }
  }
}

pub proof fn files_still_suit(files: [File], pack: [u8], longer: [u8]) {
  require files_suit(files, pack), pack.is_prefix_of(longer)
  claim files_suit(files, longer)
}

// Whether a buyer can unpack these files on Windows or macOS, and lose none of them.
pub spec fn unpacks_whole(files: [File]) -> Bool { none_clash(files) and none_are_trimmed(files) }

// Two paths clash if they have the same key, which is Unicode's canonical caseless match. No other
// character's key has a `/`, so a folder's key is the start of the key of each path inside it.
fn key_of(path: Str) -> Text { unicode.nfd(unicode.fold_full(unicode.nfd(path))) }

// Whether a system that ignores case and Unicode form can keep every one of these files.
spec fn none_clash(files: [File]) -> Bool {
  keys_differ(files) and every file in files {
    every other in files { not is_folder_of(key_of(file.path), key_of(other.path)) }
  }
}

spec fn keys_differ(files: [File]) -> Bool {
  every i, file in files {
    every j, other in files { i == j or key_of(file.path) != key_of(other.path) }
  }
}

spec fn is_folder_of(folder: [u8], path: [u8]) -> Bool {
  folder.size < path.size and path[folder.size] == '/' and path[..folder.size] == folder
}

// Whether Windows, which drops a dot or a space from the end of a name, keeps each path as it is.
spec fn none_are_trimmed(files: [File]) -> Bool {
  every file in files { not is_trimmed(file.path) }
}

spec fn is_trimmed(path: [u8]) -> Bool {
  any at, byte in path {
    byte is '.' | ' ' and (at + 1 == path.size or path[at + 1] == '/')
  }
}

// An edition's files, as they arrive.
pub type Draft {
  pub readonly files: List<File> = [],
  keys: Set<Text> = Set(),
  part_count: Size = 0,
}
  claim every file in @files { @keys.has(key_of(file.path)) }
  claim keys_differ(@files) and none_are_trimmed(@files)

pub fn Draft.new() -> Draft { Draft {} }

pub fn Draft.add_file(edit self, path: FilePath) {
  claim if succeeds { @files == old @files + [File { path, parts: [] }] }

  if @files.size >= max_files { fail Rejection.large }
  if has_trimmed_part(path) { fail Rejection.bad }
  if not @keys.add(key_of(path)) { fail Rejection.duplicate }
  @files.push(File { path, parts: [] })
}

fn has_trimmed_part(path: Str) -> Bool {
  claim result == is_trimmed(path)

  path.ends_with(".") or path.ends_with(" ") or path.contains("./") or path.contains(" /")
}

// Adds a part to the end of the latest file.
pub fn Draft.add_part(edit self, take part: Part) {
  claim if succeeds {
    latest = (old @files).size - 1
    @files.size == latest + 1
      and @files[..latest] == (old @files)[..latest]
      and @files[latest].path == (old @files)[latest].path
      and @files[latest].parts == (old @files)[latest].parts + [old part]
  }

  if @files.is_empty() { fail Rejection.bad }
  if @part_count >= max_parts { fail Rejection.large }
  @files[@files.size - 1].parts.push(part)
  @part_count += 1
}

// Fails if there are no files, or if one clashes with another's folder.
pub fn Draft.finish(take self) -> List<File> {
  claim if succeeds { result == (old self).files }
  claim if succeeds { unpacks_whole(result) }

  if @files.is_empty() { fail Rejection.bad }
  if @keys.any(key => has_folder_in(key, @keys)) { fail Rejection.duplicate }
  @files
}

fn has_folder_in(path: Str, paths: Set<Text>) -> Bool {
  claim result or every other in paths { not is_folder_of(other, path) }

  for at, byte in path.bytes {
    if byte == '/' and paths.has(path[..at]) { return true }
  }

  false
}
