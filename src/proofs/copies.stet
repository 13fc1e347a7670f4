part of copies

// The bytes of the first `count` stretches.
spec fn joined(list: [Stretch], count: Int, files: [File], details: Details, pack: [u8]) -> [u8] {
  decreases count

  if count <= 0 or count > list.size { return [] }
  joined(list, count - 1, files, details, pack) + list[count - 1].bytes(files, details, pack)
}

spec fn starts_are_right(
  starts: [Mark],
  list: [Stretch],
  files: [File],
  details: Details,
  pack: [u8],
) -> Bool {
  every i, start in starts {
    before = joined(list, i, files, details, pack)
    start.offset == before.size and start.crc == crc32_of(0, before)
  }
}

spec fn Outline.is_of_same_copy(self, other: Outline) -> Bool {
  @files == other.files and identical(@values.details, other.values.details)
}

// If `before` had the files up to `from`, this has those up to `to`, and `records` lists the new
// ones.
spec fn Outline.has_added_files(
  self,
  before: Outline,
  from: Int,
  to: Int,
  records: Stretch,
  modes: Modes,
  pack: [u8],
) -> Bool {
  (files, details) = (@files.value, @values.details)
  if @suits(pack) and before.in_full(pack) == full_copy.body(files, from, details, pack) {
    @in_full(pack) == full_copy.body(files, to, details, pack)
      and full_copy.directory(files, to, details, modes, pack)
        == full_copy.directory(files, from, details, modes, pack)
          + records.bytes(files, details, pack)
  }
}

proof fn earlier_stay(
  list: [Stretch],
  added: Stretch,
  count: Int,
  files: [File],
  details: Details,
  pack: [u8],
) {
  require 0 <= count <= list.size
  claim every i in 0..=count {
    joined(list + [added], i, files, details, pack) == joined(list, i, files, details, pack)
  }

  decreases count

  if count > 0 { earlier_stay(list, added, count - 1, files, details, pack) }
}

proof fn stretch_is_in_place(
  list: [Stretch],
  index: Int,
  count: Int,
  files: [File],
  details: Details,
  pack: [u8],
) {
  require 0 <= index < count <= list.size

  spec before = joined(list, index, files, details, pack)
  spec bytes = list[index].bytes(files, details, pack)
  spec whole = joined(list, count, files, details, pack)
  claim before.size + bytes.size <= whole.size
  claim whole[..before.size] == before and whole[before.size..before.size + bytes.size] == bytes

  decreases count

  if index < count - 1 {
    stretch_is_in_place(list, index, count - 1, files, details, pack)
  }
}
