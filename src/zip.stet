// Writes the records of a ZIP file whose contents aren't compressed (PKWARE's APPNOTE, 4.3).
//
// Downloads that have begun are described again from these functions, so what they write must
// never change.
import ./editions { FilePath }
import ./full_copy as format
import ./modes { Modes }

const version: u16 = 20  // 2.0, which every reader supports.
const made_on_unix: u16 = 0x0300
const utf8_names: u16 = 0x0800
const no_compression: u16 = 0
const midnight: u16 = 0
const first_of_1980: u16 = 0x0021         // The earliest date that ZIP has.
const plain_file_mode: u32 = 0x81a4_0000  // A regular file, rw-r--r--.
const executable_mode: u32 = 0x81ed_0000  // A regular file, rwxr-xr-x.

// One file in the archive.
pub data Entry { path: FilePath, size: u32, crc: u32 }

// Comes just before a file's contents.
pub fn local_header(entry: Entry) -> List<u8> {
  claim result == format.local_header(entry.path, entry.size, entry.crc)

  var record = List<u8>()
  record.put_le32(0x0403_4b50)
  put_common_fields(edit record, entry)
  record.extend(entry.path)
  record
}

// A file's row in the central directory, which is the archive's table of offsets. `offset` is
// where the file's local header begins.
pub fn directory_record(entry: Entry, offset: u32, modes: Modes) -> List<u8> {
  claim result == format.directory_record(entry.path, entry.size, entry.crc, offset, modes)

  var record = List<u8>()
  record.put_le32(0x0201_4b50)
  record.put_le16(made_on_unix | version)
  put_common_fields(edit record, entry)
  record.put_le16(0)  // the size of its comment
  record.put_le16(0)  // the disk that it starts on
  record.put_le16(0)  // its internal attributes
  record.put_le32(if modes.is_executable(entry.path) { executable_mode } else { plain_file_mode })
  record.put_le32(offset)
  record.extend(entry.path)
  record
}

// Ends the archive, and says where its central directory is.
pub fn end_record(file_count: u16, directory_size: u32, directory_offset: u32) -> List<u8> {
  claim result == format.end_record(file_count, directory_size, directory_offset)

  var record = List<u8>()
  record.put_le32(0x0605_4b50)
  record.put_le16(0)           // this disk
  record.put_le16(0)           // the disk that the directory starts on
  record.put_le16(file_count)  // on this disk
  record.put_le16(file_count)  // in all
  record.put_le32(directory_size)
  record.put_le32(directory_offset)
  record.put_le16(0)  // the size of the archive's comment
  record
}

fn put_common_fields(edit record: List<u8>, entry: Entry) {
  claim record == old record + format.common_fields(entry.path, entry.size, entry.crc)

  record.put_le16(version)
  record.put_le16(utf8_names)
  record.put_le16(no_compression)
  record.put_le16(midnight)
  record.put_le16(first_of_1980)
  record.put_le32(entry.crc)
  record.put_le32(entry.size)  // as stored
  record.put_le32(entry.size)  // once unpacked
  record.put_le16(u16(entry.path.size))
  record.put_le16(0)  // the size of its extra field
}
