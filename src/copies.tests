import crc
import ./editions { Part }
import ./layout { Extent }
import ./plain

type Field = license | color
type MaxSpans = Int where 1 <= it <= 12
type SamplePart = bytes(List<u8>) | insert(Field)

table Place | before: Str | after: Str {
  theme     | "thème/"    | ""
  shell     | "thème/"    | ".sh"
  bin       | "bin/"      | ""
  below_bin | "bin/lib/"  | ""
}

fn details_of(license: [u8], color: [u8]) -> Details {
  var details = Details()
  details.add("license", copy license)
  details.add("color", copy color)
  details
}

test "a described copy is the ZIP file that's built in full" (
  samples: List<(Place, List<SamplePart>)>,
  license: List<u8>,
  color: List<u8>,
  modes: Modes,
  max_spans: MaxSpans,
) {
  var pack = List<u8>(), files = List<File>(), unpacked = List<(Text, List<u8>)>()
  for i, (place, sample) in samples {
    var parts = List<Part>(), contents = List<u8>()
    for part in sample {
      match part {
        :bytes(bytes) => {
          (at, crc_before) = (pack.size, crc.crc32(0, pack))
          pack.extend(bytes)
          crc_after = crc.crc32(0, pack)
          parts.push(:shared(Extent { at, size: bytes.size, crc_before, crc_after }))
          contents.extend(bytes)
        }
        :insert(field) => {
          parts.push(:insert(field.name))
          contents.extend(if field is :license { license } else { color })
        }
      }
    }

    path = "{place.before}{i}{place.after}"
    files.push(File { path, parts })
    unpacked.push((path, contents))
  }

  expected = plain.zip_of(unpacked, scripts_are_executable: modes is :executable_scripts)
  outline = describe(
    Frozen.of(files),
    details_of(license, color),
    modes,
    each(max_spans, max_spans_per_stretch),
  )
  var joined = List<u8>()
  while joined.size < outline.size {
    (start, spans) = outline.stretch_at(joined.size)
    expect start == Mark { offset: joined.size, crc: crc.crc32(0, joined) }
    expect outline.stretch_at(start.offset + spans.size - 1).0 == start
    for piece in spans.pieces(0, spans.size) {
      match piece {
        :in_pack(at, size) => joined.extend(pack[at..at + size])
        :in_memory(bytes) => joined.extend(bytes)
      }
    }
  }

  expect joined == expected
  expect outline.crc == crc.crc32(0, joined)
}

test "a copy isn't described without every field that it inserts" {
  files = [File { path: "a", parts: [:insert("license"), :insert("font")] }]
  expect describe(Frozen.of(files), details_of("Ann", "red"), each(Modes.all)) fails :unfilled
}

test "a copy may have 4,000,000,000 bytes, and no more" {
  // The records of one file with a name of one letter take 100 bytes.
  extent = Extent { at: 0, size: 4_000_000_000 - 103, crc_before: 0, crc_after: 0 }
  file = File { path: "a", parts: [:shared(extent), :insert("license")] }
  modes = each(Modes.all)
  expect describe(Frozen.of([file]), details_of("Ann", ""), modes).size == 4_000_000_000
  expect describe(Frozen.of([file]), details_of("Anne", ""), modes) fails :large
  expect describe(Frozen.of([file, file, file]), details_of("Ann", ""), modes) fails :large
}

test "files are refused if no details could make a copy of them" {
  extent = Extent { at: 0, size: 4_000_000_000 - 100, crc_before: 0, crc_after: 0 }
  check_possible(Frozen.of([File { path: "a", parts: [:shared(extent), :insert("license")] }]))
  expect check_possible(Frozen.of([File { path: "ab", parts: [:shared(extent)] }])) fails :large

  inserts = List.filled_by(257, i => Part.insert("field-{i}"))
  expect check_possible(Frozen.of([File { path: "a", parts: inserts }])) fails :large
}
