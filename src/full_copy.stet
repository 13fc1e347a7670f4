// What a copy is meant to be: a ZIP file built in full, as PKWARE's APPNOTE describes it. This is
// only for claims. It never runs, and it shares no code with what does.
part proofs/full_copy

import crc { crc32_of }
import ./details { Details }
import ./editions { File, Part }
import ./modes { Modes }

pub spec fn built(files: [File], details: Details, modes: Modes, pack: [u8]) -> [u8] {
  sections = body(files, files.size, details, pack)
  records = directory(files, files.size, details, modes, pack)
  sections + records + end_record(files.size, records.size, sections.size)
}

// The sections of the first `count` files.
pub spec fn body(files: [File], count: Int, details: Details, pack: [u8]) -> [u8] {
  decreases count

  if count <= 0 or count > files.size { return [] }
  body(files, count - 1, details, pack) + section(files[count - 1], details, pack)
}

// A file's header, and then its contents.
pub spec fn section(file: File, details: Details, pack: [u8]) -> [u8] {
  bytes = contents(file.parts, file.parts.size, details, pack)
  local_header(file.path, bytes.size, crc32_of(0, bytes)) + bytes
}

// The directory's records for the first `count` files.
pub spec fn directory(
  files: [File],
  count: Int,
  details: Details,
  modes: Modes,
  pack: [u8],
) -> [u8] {
  decreases count

  if count <= 0 or count > files.size { return [] }
  offset = body(files, count - 1, details, pack).size
  directory(files, count - 1, details, modes, pack)
    + record_of(files[count - 1], offset, details, modes, pack)
}

pub spec fn record_of(file: File, offset: Int, details: Details, modes: Modes, pack: [u8]) -> [u8] {
  bytes = contents(file.parts, file.parts.size, details, pack)
  directory_record(file.path, bytes.size, crc32_of(0, bytes), offset, modes)
}

// The bytes of a file's first `count` parts.
pub spec fn contents(parts: [Part], count: Int, details: Details, pack: [u8]) -> [u8] {
  decreases count

  if count <= 0 or count > parts.size { return [] }
  contents(parts, count - 1, details, pack) + part_bytes(parts[count - 1], details, pack)
}

pub spec fn part_bytes(part: Part, details: Details, pack: [u8]) -> [u8] {
  match part {
    :shared(extent) => if extent.at + extent.size <= pack.size {
      pack[extent.at..extent.at + extent.size]
    } else {
      []
    }
    :insert(name) => if details.fields.get(name) is some(bytes) { bytes.value } else { [] }
  }
}

// ## Modes

spec fn mode_of(path: [u8], modes: Modes) -> Int {
  if modes is :executable_scripts and is_script(path) { 0o100_755 } else { 0o100_644 }
}

// Whether the file's name ends in `.sh`, or it's directly inside a folder named `bin`.
pub spec fn is_script(path: [u8]) -> Bool {
  appears_at(path, ".sh", path.size - 3) or any at in 0..path.size {
    (at == 0 or path[at - 1] == '/')
      and appears_at(path, "bin/", at)
      and every later in at + 4..path.size { path[later] != '/' }
  }
}

// ## Records

pub spec fn local_header(path: [u8], size: Int, crc: u32) -> [u8] {
  ['P', 'K', 3, 4] + common_fields(path, size, crc) + path
}

pub spec fn directory_record(path: [u8], size: Int, crc: u32, offset: Int, modes: Modes) -> [u8] {
  ['P', 'K', 1, 2, 20, 3]
    + common_fields(path, size, crc)
    + [0, 0, 0, 0, 0, 0, 0, 0]
    + two_bytes(mode_of(path, modes))
    + four_bytes(offset)
    + path
}

pub spec fn end_record(file_count: Int, directory_size: Int, directory_offset: Int) -> [u8] {
  ['P', 'K', 5, 6, 0, 0, 0, 0]
    + two_bytes(file_count)
    + two_bytes(file_count)
    + four_bytes(directory_size)
    + four_bytes(directory_offset)
    + [0, 0]
}

pub spec fn common_fields(path: [u8], size: Int, crc: u32) -> [u8] {
  [20, 0, 0, 8, 0, 0, 0, 0, 33, 0]
    + four_bytes(crc)
    + four_bytes(size)
    + four_bytes(size)
    + two_bytes(path.size)
    + [0, 0]
}

spec fn two_bytes(n: Int) -> [u8] { [u8.wrap(n), u8.wrap(n / 256)] }

spec fn four_bytes(n: Int) -> [u8] {
  [u8.wrap(n), u8.wrap(n / 256), u8.wrap(n / 65_536), u8.wrap(n / 16_777_216)]
}

// ## What a reader finds

spec fn number_at(bytes: [u8], at: Int) -> Int {
  if at < 0 or at + 4 > bytes.size { return -1 }
  bytes[at] + 256 * bytes[at + 1] + 65_536 * bytes[at + 2] + 16_777_216 * bytes[at + 3]
}

// A reader takes the directory's offset from the end of the copy, steps over the earlier records,
// and takes a file's offset from its record. There it finds that file's own header and contents.
pub proof fn offsets_lead_to_sections(
  files: [File],
  index: Int,
  details: Details,
  modes: Modes,
  pack: [u8],
) {
  spec whole = built(files, details, modes, pack)

  require 0 <= index < files.size, whole.size < 1 << 32

  spec directory_at = number_at(whole, whole.size - 6)
  spec record_at = directory_at + directory(files, index, details, modes, pack).size
  spec section_at = number_at(whole, record_at + 42)
  claim appears_at(whole, directory(files, files.size, details, modes, pack), directory_at)
  claim appears_at(whole, record_of(files[index], section_at, details, modes, pack), record_at)
  claim appears_at(whole, section(files[index], details, pack), section_at)

  file_is_in_place(files, index, details, modes, pack)
  spec offset = body(files, index, details, pack).size
  record_has_offset(whole, record_at, files[index], offset, details, modes, pack)
}

// A reader takes a file's mode from its record. Every file is a regular one, and only a script is
// ever executable, whichever modes the download has.
pub proof fn only_scripts_are_executable(
  files: [File],
  index: Int,
  details: Details,
  modes: Modes,
  pack: [u8],
) {
  spec whole = built(files, details, modes, pack)

  require 0 <= index < files.size

  spec mode = number_at(whole, record_position(files, index, details, modes, pack) + 38) / 65_536
  claim mode == 0o100_644 or (mode == 0o100_755 and is_script(files[index].path))
  claim if modes is :executable_scripts and is_script(files[index].path) { mode == 0o100_755 }

  file_is_in_place(files, index, details, modes, pack)
}

// A copy with executable scripts is the same as one without, but for one byte of each script's
// record, which is in its mode.
pub proof fn modes_change_nothing_else(files: [File], details: Details, pack: [u8]) {
  spec plain = built(files, details, :all_plain, pack)
  spec executable = built(files, details, :executable_scripts, pack)
  claim executable.size == plain.size
  claim every at in 0..plain.size {
    executable[at] == plain[at] or any index in 0..files.size {
      is_script(files[index].path)
        and at == record_position(files, index, details, :all_plain, pack) + 40
    }
  }

  directories_differ_in_modes(files, files.size, details, pack)
}

spec fn record_position(
  files: [File],
  index: Int,
  details: Details,
  modes: Modes,
  pack: [u8],
) -> Int {
  body(files, files.size, details, pack).size + directory(files, index, details, modes, pack).size
}
