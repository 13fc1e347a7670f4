part of stretches

spec fn between<T>(items: [T], from: Int, to: Int) -> [T] {
  if 0 <= from <= to <= items.size { items[from..to] } else { [] }
}

// The directory's records for the first `count` files, if the first of them is at `offset`.
spec fn records_at(
  offset: Int,
  files: [File],
  count: Int,
  details: Details,
  modes: Modes,
  pack: [u8],
) -> [u8] {
  decreases count

  if count <= 0 or count > files.size { return [] }
  at = offset + full_copy.body(files, count - 1, details, pack).size
  records_at(offset, files, count - 1, details, modes, pack)
    + full_copy.record_of(files[count - 1], at, details, modes, pack)
}

// A run of files carries on the copy's body and its directory from where the earlier files end.
pub proof fn files_follow(
  files: [File],
  from: Int,
  to: Int,
  count: Int,
  details: Details,
  modes: Modes,
  pack: [u8],
) {
  require 0 <= from <= from + count <= to <= files.size

  spec before = full_copy.body(files, from, details, pack)
  claim full_copy.body(files, from + count, details, pack)
    == before + full_copy.body(files[from..to], count, details, pack)
  claim full_copy.directory(files, from + count, details, modes, pack)
    == full_copy.directory(files, from, details, modes, pack)
      + records_at(before.size, files[from..to], count, details, modes, pack)

  decreases count

  if count > 0 {
    files_follow(files, from, to, count - 1, details, modes, pack)
  }
}

pub proof fn parts_follow(
  parts: [Part],
  from: Int,
  to: Int,
  count: Int,
  details: Details,
  pack: [u8],
) {
  require 0 <= from <= from + count <= to <= parts.size
  claim contents(parts, from + count, details, pack)
    == contents(parts, from, details, pack) + contents(parts[from..to], count, details, pack)
  decreases count

  if count > 0 { parts_follow(parts, from, to, count - 1, details, pack) }
}
