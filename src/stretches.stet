// A stretch is a part of a copy that has few enough spans to lay out whenever it's needed. It names
// the edition's files and parts by their positions, so it takes almost no memory until then.
part proofs/stretches

import crc { crc32_of }
import ./checksum
import ./details { Details, Name }
import ./editions { File, files_suit, Part, parts_suit }
import ./full_copy { contents }
import ./layout { Generated, Layout, Span }
import ./modes { Modes }
import ./rejection { Rejection }
import ./zip

// A ZIP file's offsets have 32 bits.
const max_copy_size = 4_000_000_000

pub type Stretch =
  // The headers and contents of these files.
  | sections(from: Size, to: Size)
  // Their records, if the first file is at `offset`.
  | records(from: Size, to: Size, offset: Size, modes: Modes)
  // Some of one file's contents.
  | parts(file: Size, from: Size, to: Size)
  | generated(Generated)

pub spec fn Stretch.bytes(self, files: [File], details: Details, pack: [u8]) -> [u8] {
  match self {
    :sections(from, to) => full_copy.body(between(files, from, to), to - from, details, pack)
    :records(from, to, offset, modes) =>
      records_at(offset, between(files, from, to), to - from, details, modes, pack)
    :parts(file, from, to) => if file < files.size {
      contents(between(files[file].parts, from, to), to - from, details, pack)
    } else {
      []
    }
    :generated(generated) => generated.bytes.value
  }
}

// The buyer's fields, each with its checksum.
pub type Values { pub readonly details: ProofOnly<Details>, fields: Map<Name, Generated> }
  claim every name, value in @fields {
    @details.fields.get(name) is some(bytes) and bytes.value == value.bytes.value
  }

pub fn Values.new(details: Details) -> Values {
  claim identical(result.details, details)

  var fields = Map<Name, Generated>()
  for name, bytes in details.fields { fields[name] = Generated.sharing(bytes) }
  Values { details: proof_only(details), fields }
}

pub fn Values.size(self) -> Size { @fields.size }

// Fails if the values lack a field that the stretch inserts, or if the copy would be too large.
pub fn Stretch.lay_out(self, files: [File], values: Values) -> Layout fails Rejection {
  claim if succeeds {
    every pack: [u8] {
      if files_suit(files, pack) {
        result.suits(pack) and result.in_full(pack) == @bytes(files, values.details, pack)
      }
    }
  }

  var layout = Layout()
  match self {
    :sections(from, to) => layout = sections_of(files[from..to], values)
    :records(from, to, offset, modes) =>
      layout.add(:generated(Generated(records_of(files[from..to], offset, values, modes))))
    :parts(file, from, to) => add_contents(edit layout, files[file].parts[from..to], values)
    :generated(generated) => layout.add(:generated(generated))
  }

  layout
}

fn sections_of(files: [File], values: Values) -> Layout fails Rejection {
  claim if succeeds {
    every pack: [u8] {
      if files_suit(files, pack) {
        result.suits(pack)
          and result.in_full(pack) == full_copy.body(files, files.size, values.details, pack)
      }
    }
  }

  var archive = Layout()
  for index, file in files {
    invariant every pack: [u8] {
      if files_suit(files, pack) {
        archive.suits(pack)
          and archive.in_full(pack) == full_copy.body(files, index, values.details, pack)
      }
    }

    archive.add(:generated(Generated(zip.local_header(entry_of(file, values)))))
    add_contents(edit archive, file.parts, values)
  }

  archive
}

fn records_of(files: [File], first_offset: Size, values: Values, modes: Modes) -> List<u8>
    fails Rejection {
  claim if succeeds {
    every pack: [u8] {
      if files_suit(files, pack) {
        result == records_at(first_offset, files, files.size, values.details, modes, pack)
      }
    }
  }

  var records = List<u8>(), offset = first_offset
  for index, file in files {
    invariant every pack: [u8] {
      if files_suit(files, pack) {
        offset == first_offset + full_copy.body(files, index, values.details, pack).size
          and records == records_at(first_offset, files, index, values.details, modes, pack)
      }
    }

    entry = entry_of(file, values)
    records.extend(zip.directory_record(entry, checked_size(offset), modes))
    offset += zip.local_header(entry).size + entry.size
  }

  records
}

fn add_contents(edit archive: Layout, parts: [Part], values: Values) fails Rejection {
  claim if succeeds {
    every pack: [u8] {
      if parts_suit(parts, pack) and (old archive).suits(pack) {
        archive.suits(pack)
          and archive.in_full(pack)
            == (old archive).in_full(pack) + contents(parts, parts.size, values.details, pack)
      }
    }
  }

  for index, part in parts {
    invariant every pack: [u8] {
      if parts_suit(parts, pack) and (old archive).suits(pack) {
        archive.suits(pack)
          and archive.in_full(pack)
            == (old archive).in_full(pack) + contents(parts, index, values.details, pack)
      }
    }

    archive.add(span_of(part, values))
  }
}

// Works out the size and the CRC-32 of a file's contents, which its header has to give first.
pub fn entry_of(file: File, values: Values) -> zip.Entry fails Rejection {
  claim if succeeds { result.path == file.path }
  claim if succeeds {
    every pack: [u8] {
      if parts_suit(file.parts, pack) {
        bytes = contents(file.parts, file.parts.size, values.details, pack)
        result.size == bytes.size and result.crc == crc32_of(0, bytes)
      }
    }
  }

  (size, sum) = totals_of(file.parts, values)
  zip.Entry { path: file.path, size: checked_size(size), crc: sum }
}

fn totals_of(parts: [Part], values: Values) -> (Size, u32) fails Rejection {
  // One file may have all of an edition's parts, and a full server has no room to list their spans.
  claim never allocates
  claim if succeeds {
    every pack: [u8] {
      if parts_suit(parts, pack) {
        bytes = contents(parts, parts.size, values.details, pack)
        result.0 == bytes.size and result.1 == crc32_of(0, bytes)
      }
    }
  }

  var size: Size = 0, sum: u32 = 0
  for index, part in parts {
    invariant every pack: [u8] {
      if parts_suit(parts, pack) {
        bytes = contents(parts, index, values.details, pack)
        size == bytes.size and sum == crc32_of(0, bytes)
      }
    }

    (part_size, part_crc) = totals_of_part(part, values)
    size += part_size
    sum = checksum.combine(sum, part_crc, part_size)
    prove every pack: [u8] {
      if parts_suit(parts, pack) {
        sum == crc32_of(0, contents(parts, index + 1, values.details, pack))
      }
    } by {
      checksum.checksum_of_join(
        contents(parts, index, values.details, pack),
        full_copy.part_bytes(part, values.details, pack),
      )
    }
  }

  (size, sum)
}

// This doesn't call `span_of`, because a span holds a counted pointer. Dropping one may allocate,
// which `totals_of` claims never to do.
fn totals_of_part(part: Part, values: Values) -> (Size, u32) fails Rejection {
  claim if succeeds {
    every pack: [u8] {
      if parts_suit([part], pack) {
        bytes = full_copy.part_bytes(part, values.details, pack)
        result.0 == bytes.size and result.1 == crc32_of(0, bytes)
      }
    }
  } by {
    if part is :shared(extent) { layout.checksum_of_run(pack, extent.at, extent.size) }
  }

  match part {
    :shared(extent) => (extent.size, extent.crc())
    :insert(name) => {
      value = values.fields.get(name) else fail Rejection.unfilled
      (value.bytes.size, value.crc)
    }
  }
}

fn span_of(part: Part, values: Values) -> Span fails Rejection {
  claim if succeeds {
    every pack: [u8] {
      result.bytes(pack) == full_copy.part_bytes(part, values.details, pack)
    }
  }

  match part {
    :shared(extent) => :shared(extent)
    :insert(name) => :generated(values.fields.get(name) else fail Rejection.unfilled)
  }
}

pub fn checked_size(size: Int) -> u32 fails Rejection {
  if size > max_copy_size { fail Rejection.large }
  u32(size)
}
