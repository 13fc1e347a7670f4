// Describes a buyer's copy of an edition as spans, without reading any of the shared bytes.
import crc { crc32_of }
import ./details { Details, Name }
import ./editions { File, files_suit, Part, parts_suit }
import ./full_copy { contents }
import ./layout { Generated, Layout, Span }
import ./rejection { Rejection }
import ./zip

// A ZIP file's offsets have 32 bits.
const max_copy_size = 4_000_000_000

// The buyer's fields, each with its checksum.
type Values { details: ProofOnly<Details>, fields: Map<Name, Generated> }
  claim every name, value in @fields {
    @details.fields.get(name) is some(bytes) and bytes.value == value.bytes.value
  }

fn Values.new(details: Details) -> Values {
  claim identical(result.details, details)

  var fields = Map<Name, Generated>()
  for name, bytes in details.fields { fields[name] = Generated.sharing(bytes) }
  Values { details: proof_only(details), fields }
}

// Fails if the details lack a field that a file inserts, or if the copy would be too large.
pub fn describe(files: [File], details: Details) -> Layout fails Rejection {
  require files.size <= editions.max_files
  claim if succeeds { result.size < 1 << 32 }
  claim if succeeds {
    every pack: [u8] {
      if files_suit(files, pack) {
        whole = full_copy.built(files, details, pack)
        result.suits(pack)
          and result.in_full(pack) == whole
          and result.size == whole.size
          and result.crc == crc32_of(0, whole)
      }
    }
  }

  values = Values(details)
  var archive = Layout(), directory = List<u8>()
  for index, file in files {
    invariant every pack: [u8] {
      if files_suit(files, pack) {
        archive.suits(pack)
          and archive.in_full(pack) == full_copy.body(files, index, details, pack)
          and directory == full_copy.directory(files, index, details, pack)
      }
    }

    directory.extend(add_file(edit archive, file, values))
  }

  add_directory(edit archive, directory, u16(files.size))
  prove every pack: [u8] {
    if archive.suits(pack) {
      archive.size == archive.in_full(pack).size
        and archive.crc == crc32_of(0, archive.in_full(pack))
    }
  } by {
    layout.totals_are_right(archive, pack)
  }

  archive
}

// Fails if no buyer could have a copy of these files, however short their details were.
pub fn check_possible(files: [File]) fails Rejection {
  var blank = Details()
  for file in files {
    for part in file.parts {
      if part is :insert(name) and not blank.fields.has(name) { blank.add(name, []) }
    }
  }

  _ = describe(files, blank)
}

// Adds a file's header and contents, and returns its record for the directory.
fn add_file(edit archive: Layout, file: File, values: Values) -> List<u8> fails Rejection {
  claim if succeeds {
    every pack: [u8] {
      if parts_suit(file.parts, pack) and (old archive).suits(pack) {
        before = (old archive).in_full(pack)
        archive.suits(pack)
          and archive.in_full(pack) == before + full_copy.section(file, values.details, pack)
          and result == full_copy.record_of(file, before.size, values.details, pack)
      }
    }
  } by {
    layout.totals_are_right(old archive, pack)
  }

  (size, crc) = measure(file.parts, values)
  entry = zip.Entry { path: file.path, size, crc, offset: checked_size(archive.size) }
  archive.add(:generated(Generated(zip.local_header(entry))))
  add_contents(edit archive, file.parts, values)
  zip.directory_record(entry)
}

fn add_contents(edit archive: Layout, parts: [Part], values: Values) fails Rejection {
  claim if succeeds {
    every pack: [u8] {
      if parts_suit(parts, pack) and (old archive).suits(pack) {
        archive.suits(pack)
          and archive.in_full(pack)
            == (old archive).in_full(pack) + contents(parts, parts.size, values.details, pack)
      }
    }
  }

  for index, part in parts {
    invariant every pack: [u8] {
      if parts_suit(parts, pack) and (old archive).suits(pack) {
        archive.suits(pack)
          and archive.in_full(pack)
            == (old archive).in_full(pack) + contents(parts, index, values.details, pack)
      }
    }

    archive.add(span_of(part, values))
  }
}

fn add_directory(edit archive: Layout, directory: [u8], file_count: u16) fails Rejection {
  claim if succeeds { archive.size < 1 << 32 }
  claim if succeeds {
    every pack: [u8] {
      if (old archive).suits(pack) {
        before = (old archive).in_full(pack)
        end = full_copy.end_record(file_count, directory.size, before.size)
        archive.suits(pack) and archive.in_full(pack) == before + directory + end
      }
    }
  } by {
    layout.totals_are_right(old archive, pack)
  }

  end_record = zip.end_record(file_count, checked_size(directory.size), checked_size(archive.size))
  archive.add(:generated(Generated(directory + end_record)))
  _ = checked_size(archive.size)
}

// Returns the size and the CRC-32 of a file's contents, which its header has to give first.
fn measure(parts: [Part], values: Values) -> (u32, u32) fails Rejection {
  claim if succeeds {
    every pack: [u8] {
      if parts_suit(parts, pack) {
        bytes = contents(parts, parts.size, values.details, pack)
        result.0 == bytes.size and result.1 == crc32_of(0, bytes)
      }
    }
  }

  var whole = Layout()
  add_contents(edit whole, parts, values)
  prove every pack: [u8] {
    if whole.suits(pack) {
      whole.size == whole.in_full(pack).size and whole.crc == crc32_of(0, whole.in_full(pack))
    }
  } by {
    layout.totals_are_right(whole, pack)
  }

  (checked_size(whole.size), whole.crc)
}

fn span_of(part: Part, values: Values) -> Span fails Rejection {
  claim if succeeds {
    every pack: [u8] {
      result.bytes(pack) == full_copy.part_bytes(part, values.details, pack)
    }
  }

  match part {
    :shared(extent) => :shared(extent)
    :insert(name) => :generated(values.fields.get(name) else fail Rejection.unfilled)
  }
}

fn checked_size(size: Int) -> u32 fails Rejection {
  if size > max_copy_size { fail Rejection.large }
  u32(size)
}
