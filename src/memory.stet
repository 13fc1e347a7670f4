// Keeps the memory that isn't saved data from getting in the way of a request.
import runtime
import serving
import tasks

// A copy's outline, a window of it, and a block of the pack.
pub const per_connection = 512 << 10

// The runtime measures its memory about every 10 ms.
const max_sample_age = 20ms

// Whether the requests that are under way have taken so much that, with any more, the runtime would
// stop transfers and endings. That's never so if they hold next to nothing.
pub fn is_crowded() -> Bool {
  if not was_crowded() { return false }
  _ = tasks.sleep(max_sample_age)
  was_crowded()
}

fn was_crowded() -> Bool {
  limit = runtime.read(:memory_limit) else return false
  used = runtime.read(:memory) else return false
  lasting = runtime.read(:memory_long_lived) else return false
  serving.may_hold(used, limit) < per_connection and used - lasting > limit / 32
}
