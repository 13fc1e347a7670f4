// Describes a buyer's copy of an edition as spans, without reading any of the shared bytes.
import ./checksum
import ./details { Details, Name }
import ./editions { File, Part }
import ./layout { Generated, Layout, Span }
import ./rejection { Rejection }
import ./zip

// A ZIP file's offsets have 32 bits.
const max_copy_size = 4_000_000_000

// The buyer's fields, each with its checksum.
type Values = Map<Name, Generated>

// Fails if the details lack a field that a file inserts, or if the copy would be too large.
pub fn describe(files: [File], details: Details) -> Layout fails Rejection {
  require files.size <= editions.max_files

  values = values_of(details)
  var archive = Layout(), directory = List<u8>()
  for file in files {
    entry = add_file(edit archive, file, values)
    directory.extend(zip.directory_record(entry))
  }

  end = zip.end_record(u16(files.size), checked_size(directory.size), checked_size(archive.size))
  archive.add(:generated(Generated(directory)))
  archive.add(:generated(Generated(end)))
  _ = checked_size(archive.size)
  archive
}

// Fails if no buyer could have a copy of these files, however short their details were.
pub fn check_possible(files: [File]) fails Rejection {
  var blank = Details()
  for file in files {
    for part in file.parts {
      if part is :insert(name) and not blank.fields.has(name) { blank.add(name, []) }
    }
  }

  _ = describe(files, blank)
}

fn values_of(details: Details) -> Values {
  var values = Values()
  for name, bytes in details.fields { values[name] = Generated(bytes) }
  values
}

fn add_file(edit archive: Layout, file: File, values: Values) -> zip.Entry fails Rejection {
  (size, crc) = measure(file.parts, values)
  entry = zip.Entry { path: file.path, size, crc, offset: checked_size(archive.size) }
  archive.add(:generated(Generated(zip.local_header(entry))))
  for part in file.parts { archive.add(span_of(part, values)) }
  entry
}

// Returns the size and the CRC-32 of a file's contents, which its header has to give first.
fn measure(parts: [Part], values: Values) -> (u32, u32) fails Rejection {
  var size: u32 = 0, crc: u32 = 0
  for part in parts {
    span = span_of(part, values)
    size = checked_size(Int(size) + span.size())
    crc = checksum.combine(crc, span.crc(), span.size())
  }

  (size, crc)
}

fn span_of(part: Part, values: Values) -> Span fails Rejection {
  match part {
    :shared(extent) => :shared(extent)
    :insert(name) => :generated(values.get(name) else fail Rejection.unfilled)
  }
}

fn checked_size(size: Int) -> u32 fails Rejection {
  if size > max_copy_size { fail Rejection.large }
  u32(size)
}
