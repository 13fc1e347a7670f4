part of full_copy

proof fn record_has_offset(
  whole: [u8],
  at: Int,
  file: File,
  offset: Int,
  details: Details,
  modes: Modes,
  pack: [u8],
) {
  require 0 <= offset < 1 << 32,
    appears_at(whole, record_of(file, offset, details, modes, pack), at)
  claim number_at(whole, at + 42) == offset
}

proof fn later_files_move_nothing(
  files: [File],
  index: Int,
  count: Int,
  details: Details,
  modes: Modes,
  pack: [u8],
) {
  require 0 <= index < count <= files.size

  spec offset = body(files, index, details, pack).size
  claim appears_at(body(files, count, details, pack), section(files[index], details, pack), offset)
  claim appears_at(
    directory(files, count, details, modes, pack),
    record_of(files[index], offset, details, modes, pack),
    directory(files, index, details, modes, pack).size,
  )

  decreases count

  if index < count - 1 {
    later_files_move_nothing(files, index, count - 1, details, modes, pack)
  }
}

proof fn file_is_in_place(files: [File], index: Int, details: Details, modes: Modes, pack: [u8]) {
  require 0 <= index < files.size

  spec whole = built(files, details, modes, pack)
  spec sections = body(files, files.size, details, pack)
  spec offset = body(files, index, details, pack).size
  spec record = record_of(files[index], offset, details, modes, pack)
  spec records_before = directory(files, index, details, modes, pack).size
  claim appears_at(whole, section(files[index], details, pack), offset)
  claim appears_at(whole, record, sections.size + records_before)

  later_files_move_nothing(files, index, files.size, details, modes, pack)
}

proof fn directories_differ_in_modes(files: [File], count: Int, details: Details, pack: [u8]) {
  require 0 <= count <= files.size

  spec plain = directory(files, count, details, :all_plain, pack)
  spec executable = directory(files, count, details, :executable_scripts, pack)
  claim executable.size == plain.size
  claim every at in 0..plain.size {
    executable[at] == plain[at] or any index in 0..count {
      is_script(files[index].path)
        and at == directory(files, index, details, :all_plain, pack).size + 40
    }
  }

  decreases count

  if count > 0 { directories_differ_in_modes(files, count - 1, details, pack) }
}
