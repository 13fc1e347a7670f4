part of full_copy

proof fn number_reads_back(bytes: [u8], at: Int, n: Int) {
  require 0 <= n < 1 << 32, appears_at(bytes, four_bytes(n), at)
  claim number_at(bytes, at) == n
}

proof fn directory_is_found(files: [File], details: Details, pack: [u8]) {
  spec whole = built(files, details, pack)
  spec offset = body(files, files.size, details, pack).size

  require whole.size < 1 << 32

  claim number_at(whole, whole.size - 6) == offset
  claim appears_at(whole, directory(files, files.size, details, pack), offset)

  number_reads_back(whole, whole.size - 6, offset)
}

proof fn record_has_offset(
  whole: [u8],
  at: Int,
  file: File,
  offset: Int,
  details: Details,
  pack: [u8],
) {
  require 0 <= offset < 1 << 32, appears_at(whole, record_of(file, offset, details, pack), at)
  claim number_at(whole, at + 42) == offset

  prove appears_at(record_of(file, offset, details, pack), four_bytes(offset), 42)

  appears_within(whole, record_of(file, offset, details, pack), at, four_bytes(offset), 42)
  number_reads_back(whole, at + 42, offset)
}

proof fn appears_within(whole: [u8], middle: [u8], middle_at: Int, part: [u8], part_at: Int) {
  require appears_at(whole, middle, middle_at), appears_at(middle, part, part_at)
  claim appears_at(whole, part, middle_at + part_at)
}

proof fn later_files_move_nothing(
  files: [File],
  index: Int,
  count: Int,
  details: Details,
  pack: [u8],
) {
  require 0 <= index < count <= files.size

  spec offset = body(files, index, details, pack).size
  claim appears_at(body(files, count, details, pack), section(files[index], details, pack), offset)
  claim appears_at(
    directory(files, count, details, pack),
    record_of(files[index], offset, details, pack),
    directory(files, index, details, pack).size,
  )

  decreases count

  if index < count - 1 {
    later_files_move_nothing(files, index, count - 1, details, pack)
  }
}

proof fn file_is_in_place(files: [File], index: Int, details: Details, pack: [u8]) {
  require 0 <= index < files.size

  spec whole = built(files, details, pack)
  spec sections = body(files, files.size, details, pack)
  spec offset = body(files, index, details, pack).size
  spec record = record_of(files[index], offset, details, pack)
  spec records_before = directory(files, index, details, pack).size
  claim appears_at(whole, section(files[index], details, pack), offset)
  claim appears_at(whole, record, sections.size + records_before)

  later_files_move_nothing(files, index, files.size, details, pack)
  spec records = directory(files, files.size, details, pack)
  appears_within(whole, sections, 0, section(files[index], details, pack), offset)
  appears_within(whole, records, sections.size, record, records_before)
}
