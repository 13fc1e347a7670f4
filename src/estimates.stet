// Guesses at how many bytes of memory things take, since the runtime only measures the total. They
// decide when the server frees memory or refuses work. Each fixed amount stands for a value's own
// fields, and for what the runtime adds around it.
import ./copies { Outline }
import ./details { Details, max_details_size }
import ./editions { Edition }

// ## What's saved

const per_edition = 500     // Its row, and its pack's name.
const per_pack_block = 4    // The block's CRC-32.
const per_file = 100        // Beyond its path.
const per_insert = 80       // Beyond its field's name.
const per_shared_part = 50  // Its bytes are in the pack.

pub fn of_edition(edition: Edition) -> Size {
  per_edition + per_pack_block * edition.pack.running_crcs.size + edition.files.sum(file => {
    per_file + file.path.size + file.parts.sum(part => match part {
      :insert(name) => per_insert + name.size
      :shared(_) => per_shared_part
    })
  })
}

const per_field = 200  // Its name and its place in a map, beyond its value.
const per_row = 300    // A purchase or a download, beyond its details.

pub fn of_details(details: Details) -> Size { per_field * details.fields.size + details.size() }

// A purchase or a download that has these details.
pub fn of_row(details: Details) -> Size { per_row + of_details(details) }

// ## What's cached

const per_outline = 1_000  // With the description around it, and that one's place in the cache.
const per_stretch = 100    // With the mark of where it starts.
const per_generated = 100  // A stretch that holds its own bytes, beyond those.
const list_growth = 2      // A list that has grown may have room for twice what it holds.

// Only what the outline has to itself, since the files and the fields' values are the store's.
// test/cache_memory.py compares this with the memory that's really used.
pub fn of_outline(outline: Outline) -> Size {
  generated = outline.stretches.sum(stretch => {
    if stretch is :generated(it) { per_generated + list_growth * it.bytes.size } else { 0 }
  })

  per_outline + per_stretch * outline.stretches.size + generated + per_field * outline.values.size()
}

// ## What's under way

// A copy's outline, a window of it, and a block of the pack. test/cost_per_buyer.py checks it.
pub const per_transfer = 512 << 10

const per_upload_line = 64    // A file or a part in a draft, beyond its name.
const copies_per_command = 8  // Its data is copied as it's read, checked, saved and read back.

// What one line of an upload adds to the draft of its edition.
pub fn of_upload_line(line: [u8]) -> Size { line.size + per_upload_line }

// The most that a command may yet need, once its draft has this size. Any command is allowed for
// the largest details.
pub fn of_command(draft_size: Size) -> Size { copies_per_command * (max_details_size + draft_size) }
