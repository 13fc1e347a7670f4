// Keeps the memory that isn't saved data from getting in the way of a request.
import runtime
import serving
import tasks
import ./descriptions { Descriptions }
import ./details { max_details_size }
import ./replies { Replies }

// A copy's outline, a window of it, and a block of the pack.
pub const per_connection = 512 << 10

// The runtime measures its memory about every 10 ms.
const max_sample_age = 20ms

// A command's data is copied as it's read, checked, saved and read back.
const copies_per_command = 8

// Call it before each step of a command, with about how many bytes of an edition have arrived. The
// runtime refuses a command that doesn't fit, and doesn't know that the cache could give way.
pub fn make_room(edition_size: Size = 0) {
  if is_short_of(copies_per_command * (max_details_size + edition_size)) { Descriptions.clear() }
}

fn is_short_of(bytes: Int) -> Bool {
  limit = runtime.read(:memory_limit) else return false
  used = runtime.read(:memory) else return false
  bytes > serving.Split.large.of(limit) - used
}

// Whether so little is left that the runtime would soon stop transfers and endings.
pub fn is_crowded() -> Bool {
  if not was_crowded() { return false }
  Descriptions.clear()
  _ = tasks.sleep(max_sample_age)
  was_crowded()
}

fn was_crowded() -> Bool {
  limit = runtime.read(:memory_limit) else return false
  used = runtime.read(:memory) else return false
  serving.may_hold(used, limit) < per_connection
}

// However much is saved, a few transfers may always try.
pub fn has_room_for_transfer() -> Bool {
  limit = runtime.read(:memory_limit) else return true
  Replies.count() * per_connection <= limit / 32 or not is_crowded()
}
