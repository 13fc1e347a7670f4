// The slow, obvious way to make a copy: build all of it, as PKWARE's APPNOTE says. It calls none of
// the server's code.
import crc

// Each field is a number and its width in bytes.
fn fields(numbers: [(Int, Int)]) -> List<u8> {
  var bytes = List<u8>()
  for (number, width) in numbers {
    for i in 0..width { bytes.push(u8(number / 256.pow(i) % 256)) }
  }

  bytes
}

pub fn is_script(path: Str) -> Bool {
  parts = path.split('/').list().reversed()
  parts[0].ends_with(".sh") or parts.get(1) == "bin"
}

// Each file is a path and its contents.
pub fn zip_of(files: [(Text, List<u8>)], scripts_are_executable: Bool = true) -> List<u8> {
  var body = List<u8>(), directory = List<u8>()
  for (path, contents) in files {
    (sum, size) = (Int(crc.crc32(0, contents)), contents.size)
    settings = fields([(20, 2), (2_048, 2), (0, 2), (0, 2), (33, 2)])
    common = settings + fields([(sum, 4), (size, 4), (size, 4), (path.size, 2), (0, 2)])
    mode = if scripts_are_executable and is_script(path) { 0o100_755 } else { 0o100_644 }
    place = fields([(0, 6), (0, 2), (mode, 2), (body.size, 4)])
    directory.extend(concat(["PK", [1, 2, 20, 3], common, place, path]))
    body.extend(concat(["PK", [3, 4], common, path, contents]))
  }

  counts = fields([(0, 4), (files.size, 2), (files.size, 2)])
  concat([
    body,
    directory,
    "PK",
    [5, 6],
    counts,
    fields([(directory.size, 4), (body.size, 4), (0, 2)]),
  ])
}
