// Keeps the memory that isn't saved data from getting in the way of a request.
import runtime
import serving
import tasks
import ./descriptions { Descriptions }
import ./desk { Desk }
import ./estimates
import ./pins { Pins }
import ./replies { Replies }

// The runtime measures its memory about every 10 ms, and takes back what's freed once a second.
const max_sample_age = 20ms
const max_freeing_delay = 1.5s

// Call it before each step of a command, with about how many bytes of an edition have arrived. The
// runtime refuses a command that doesn't fit, and doesn't know that the cache could give way.
pub fn make_room(draft_size: Size = 0) {
  _ = desk.saved()  // If the store is being read again, that needs the memory first.
  needed = estimates.of_command(draft_size)
  if not is_short_of(needed) { return }
  empty_cache(() => not is_short_of(needed))
  if is_short_of(needed) and should_close_gaps() { close_gaps() }
}

// If there was much in it, this waits until that has made enough room.
fn empty_cache(is_enough: fn() -> Bool) {
  was_large = is_worth_having(Descriptions.weight())
  Descriptions.clear()
  if was_large { wait_for_freeing(is_enough) }
}

// Less than this is too little to wait for.
fn is_worth_having(bytes: Int) -> Bool {
  runtime.read(:memory_limit) is some(limit) and bytes > limit / 64
}

// The runtime keeps values of one size together, so the gap that one leaves is no use to any other
// size. It counts those gaps as in use, once they come to a 32nd of the limit.
fn should_close_gaps() -> Bool {
  limit = runtime.read(:memory_limit) else return false
  used = runtime.read(:memory) else return false
  lasting = runtime.read(:memory_long_lived) else return false

  // Reading the store takes as much as at startup, and what's under way has to fit beside that.
  is_worth_having(Desk.freed() + Descriptions.peak())
    and used - lasting + Pins.memory() <= limit / 6
}

// Nothing moves a value, but the store has no gaps when it has just been read.
fn close_gaps() {
  Log.line("reading the store again, so that the memory that's been freed can be used")
  Descriptions.forget_peak()
  Pins.begin_era()
  Desk.reopen()
  _ = desk.saved()
  _ = tasks.sleep(max_sample_age)
}

// Call it once the store has been dropped, or its new rows would go in the gaps between the old.
pub fn wait_for_old_rows() {
  limit = runtime.read(:memory_limit) else return
  wait_for_freeing(
    () => runtime.read(:memory_long_lived) is some(lasting)
      and lasting <= Pins.memory() + limit / 32
  )
}

fn wait_for_freeing(is_enough: fn() -> Bool) {
  _ = tasks.within(max_freeing_delay, () => {
    while tasks.sleep(max_sample_age) is :woke and not is_enough() {}
  })
}

fn is_short_of(bytes: Int) -> Bool {
  limit = runtime.read(:memory_limit) else return false
  used = runtime.read(:memory) else return false
  bytes > serving.Split.large.of(limit) - used
}

// Whether so little is left, even without the cache, that the runtime would soon stop transfers and
// endings.
pub fn is_crowded() -> Bool {
  if not was_crowded() { return false }
  empty_cache(() => not was_crowded())
  was_crowded()
}

fn was_crowded() -> Bool {
  limit = runtime.read(:memory_limit) else return false
  used = runtime.read(:memory) else return false
  serving.may_hold(used, limit) < estimates.per_transfer
}

// However much is saved, a few transfers may always try.
pub fn has_room_for_transfer() -> Bool {
  limit = runtime.read(:memory_limit) else return true
  Replies.count() * estimates.per_transfer <= limit / 32 or not is_crowded()
}
