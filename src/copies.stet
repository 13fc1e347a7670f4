// Describes a buyer's copy of an edition, without reading any of the shared bytes. A list of all
// its spans would take megabytes for each buyer, so this keeps only where each stretch of them
// begins.
part proofs/copies

import crc { crc32_of }
import ./checksum
import ./details { Details }
import ./editions { File, files_suit }
import ./full_copy
import ./layout { Generated, Layout }
import ./modes { Modes }
import ./rejection { Rejection }
import ./stretches { checked_size, Stretch, Values }
import ./zip

// More would make each range slower to serve, and fewer would make each outline larger.
const max_spans_per_stretch = 256

// The size and the CRC-32 of everything before some point in a copy.
pub data Mark { offset: Size, crc: u32 }

pub type Outline {
  files: Frozen<List<File>>,
  pub readonly values: Values,
  pub readonly stretches: List<Stretch> = [],
  starts: List<Mark> = [],  // One for each stretch.
  pub readonly size: Size = 0,
  pub readonly crc: u32 = 0,
}
  claim @starts.size == @stretches.size
  claim every pack: [u8] {
    if files_suit(@files.value, pack) {
      whole = joined(@stretches, @stretches.size, @files.value, @values.details, pack)
      @size == whole.size
        and @crc == crc32_of(0, whole)
        and starts_are_right(@starts, @stretches, @files.value, @values.details, pack)
    }
  }

pub spec fn Outline.suits(self, pack: [u8]) -> Bool { files_suit(@files.value, pack) }

// The file that the outline describes: each stretch's bytes in turn. The server never builds this.
pub spec fn Outline.in_full(self, pack: [u8]) -> [u8] {
  joined(@stretches, @stretches.size, @files.value, @values.details, pack)
}

// Fails if the details lack a field that a file inserts, or if the copy would be too large.
pub fn describe(
  files: Frozen<List<File>>,
  details: Details,
  modes: Modes,
  max_spans: Size = max_spans_per_stretch,
) -> Outline fails Rejection {
  require files.size <= editions.max_files, max_spans >= 1
  claim if succeeds { result.size < 1 << 32 }
  claim if succeeds {
    every pack: [u8] {
      if files_suit(files.value, pack) {
        whole = full_copy.built(files.value, details, modes, pack)
        result.suits(pack)
          and result.in_full(pack) == whole
          and result.size == whole.size
          and result.crc == crc32_of(0, whole)
      }
    }
  }

  var outline = Outline { files, values: Values(details) }
  var directory = List<Stretch>(), done: Size = 0
  while done < files.size {
    invariant done <= files.size
      and outline.files == files
      and identical(outline.values.details, details)
    invariant every pack: [u8] {
      if files_suit(files.value, pack) {
        outline.in_full(pack) == full_copy.body(files.value, done, details, pack)
          and joined(directory, directory.size, files.value, details, pack)
            == full_copy.directory(files.value, done, details, modes, pack)
      }
    }

    count = count_that_fit(files[done..], max_spans)
    if count == 0 {
      directory.push(outline.add_long_file(done, modes, max_spans))
      done += 1
    } else {
      directory.push(outline.add_files(done, done + count, modes))
      done += count
    }
  }

  outline.add_directory(directory)
  outline
}

// Fails if no buyer could have a copy of these files, however short their details were.
pub fn check_possible(files: Frozen<List<File>>) fails Rejection {
  var blank = Details()
  for file in files {
    for part in file.parts {
      if part is :insert(name) and not blank.fields.has(name) { blank.add(name, []) }
    }
  }

  _ = describe(files, blank, :executable_scripts)
}

// Returns how many of the first files fit in one stretch. Each has a span for its header.
fn count_that_fit(files: [File], max_spans: Size) -> Size {
  claim result <= files.size

  var spans = 0
  for count, file in files {
    spans += 1 + file.parts.size
    if spans > max_spans { return count }
  }

  files.size
}

// Adds some files as one stretch, and returns their records for the directory.
fn Outline.add_files(edit self, from: Size, to: Size, modes: Modes) -> Stretch fails Rejection {
  require from <= to <= @files.size
  claim @is_of_same_copy(old self)
  claim if succeeds {
    every pack: [u8] { @has_added_files(old self, from, to, result, modes, pack) }
  } by {
    stretches.files_follow(@files.value, from, to, to - from, @values.details, modes, pack)
  }

  offset = @size
  @add(:sections(from, to))
  :records(from, to, offset, modes)
}

// Adds a file that has too many parts for one stretch, and returns its record for the directory.
fn Outline.add_long_file(edit self, index: Size, modes: Modes, max_spans: Size) -> Stretch
    fails Rejection {
  require index < @files.size, max_spans >= 1
  claim @is_of_same_copy(old self)
  claim if succeeds {
    every pack: [u8] {
      @has_added_files(old self, index, index + 1, result, modes, pack)
    }
  }

  entry = stretches.entry_of(@files[index], @values)
  record = zip.directory_record(entry, checked_size(@size), modes)
  @add(:generated(Generated(zip.local_header(entry))))
  @add_parts(index, max_spans)
  :generated(Generated(record))
}

fn Outline.add_parts(edit self, index: Size, max_spans: Size) fails Rejection {
  require index < @files.size, max_spans >= 1

  spec parts = (old @files)[index].parts
  claim @is_of_same_copy(old self)
  claim if succeeds {
    every pack: [u8] {
      @in_full(pack)
        == (old self).in_full(pack) + full_copy.contents(parts, parts.size, @values.details, pack)
    }
  }

  count = @files[index].parts.size
  var from: Size = 0
  while from < count {
    // The stretches so far join into the file's first parts.
    invariant every pack: [u8] {
      @in_full(pack)
        == (old self).in_full(pack) + full_copy.contents(parts, from, @values.details, pack)
    }

    to = min(from + max_spans, count)
    @add(:parts(index, from, to))
    prove every pack: [u8] {
      @in_full(pack)
        == (old self).in_full(pack) + full_copy.contents(parts, to, @values.details, pack)
    } by {
      stretches.parts_follow(parts, from, to, to - from, @values.details, pack)
    }

    from = to
  }
}

fn Outline.add_directory(edit self, directory: [Stretch]) fails Rejection {
  require @files.size <= editions.max_files
  claim @is_of_same_copy(old self)
  claim if succeeds { @size < 1 << 32 }
  claim if succeeds {
    every pack: [u8] {
      if @suits(pack) {
        before = (old self).in_full(pack)
        records = joined(directory, directory.size, @files.value, @values.details, pack)
        @in_full(pack)
          == before + records + full_copy.end_record(@files.size, records.size, before.size)
      }
    }
  }

  offset = @size
  for index, stretch in directory {
    invariant every pack: [u8] {
      @in_full(pack)
        == (old self).in_full(pack) + joined(directory, index, @files.value, @values.details, pack)
    }

    @add(stretch)
  }

  end_record = zip.end_record(u16(@files.size), checked_size(@size - offset), checked_size(offset))
  @add(:generated(Generated(end_record)))
  _ = checked_size(@size)
}

fn Outline.add(edit self, stretch: Stretch) fails Rejection {
  claim @is_of_same_copy(old self)
  claim if succeeds {
    every pack: [u8] {
      @in_full(pack)
        == (old self).in_full(pack) + stretch.bytes(@files.value, @values.details, pack)
    }
  }

  spans = stretch.lay_out(@files.value, @values)
  @stretches.push(stretch)
  @starts.push(Mark { offset: @size, crc: @crc })
  @size += spans.size
  @crc = checksum.combine(@crc, spans.crc, spans.size)
  prove every pack: [u8] {
    if files_suit(@files.value, pack) {
      whole = joined(@stretches, @stretches.size, @files.value, @values.details, pack)
      @size == whole.size
        and @crc == crc32_of(0, whole)
        and whole == (old self).in_full(pack) + spans.in_full(pack)
        and starts_are_right(@starts, @stretches, @files.value, @values.details, pack)
    }
  } by {
    layout.totals_are_right(spans, pack)
    checksum.checksum_of_join((old self).in_full(pack), spans.in_full(pack))
    earlier_stay(
      old @stretches,
      stretch,
      (old @stretches).size,
      @files.value,
      @values.details,
      pack,
    )
  }
}

// Lays out the stretch that holds this byte, and returns where it starts.
pub fn Outline.stretch_at(self, offset: Size) -> (Mark, Layout) {
  require offset < @size
  claim every pack: [u8] {
    if @suits(pack) {
      (start, spans) = result
      whole = @in_full(pack)
      spans.suits(pack)
        and start.offset <= offset < start.offset + spans.size <= whole.size
        and start.crc == crc32_of(0, whole[..start.offset])
        and spans.in_full(pack) == whole[start.offset..start.offset + spans.size]
    }
  }

  index = @starts.partition_point(start => start.offset <= offset) - 1
  spans = @stretches[index].lay_out(@files.value, @values) catch _ {
    panic("a stretch was laid out when it was added")
  }

  prove every pack: [u8] {
    if @suits(pack) {
      whole = @in_full(pack)
      start = @starts[index]
      start.offset <= offset < start.offset + spans.size <= whole.size
        and start.crc == crc32_of(0, whole[..start.offset])
        and spans.in_full(pack) == whole[start.offset..start.offset + spans.size]
    }
  } by {
    layout.totals_are_right(spans, pack)
    stretch_is_in_place(@stretches, index, @stretches.size, @files.value, @values.details, pack)
  }

  (@starts[index], spans)
}
