// Frees memory or refuses work when memory is short, which shortage.stet defines. Each function
// here may wait.
import runtime
import tasks
import ./descriptions { Descriptions }
import ./desk { Desk }
import ./pins { Pins }
import ./rejection { Rejection }
import ./shortage

// The runtime measures its memory about every 10 ms, and takes back what's freed once a second.
const max_sample_age = 20ms
const max_freeing_delay = 1.5s

// Call it before each step of a command, with the size of any edition's draft so far. The runtime
// refuses a command that doesn't fit, and doesn't know that the cache or the gaps could give way.
pub fn free_for_command(draft_size: Size = 0) {
  _ = desk.saved()  // If the store is being read again, that needs the memory first.
  if not shortage.is_short_for_command(draft_size) { return }
  empty_cache(() => not shortage.is_short_for_command(draft_size))
  if shortage.is_short_for_command(draft_size) and shortage.should_close_gaps() { close_gaps() }
}

// Call it before a command that adds data, which mustn't crowd out transfers and endings.
pub fn admit_new_data() fails Rejection { free_for_transfer_or_refuse() }

// Call it before a GET or a CRC.
pub fn admit_transfer() fails Rejection {
  if not shortage.has_few_transfers() { free_for_transfer_or_refuse() }
}

fn free_for_transfer_or_refuse() fails Rejection {
  if not shortage.is_short_for_transfer() { return }
  empty_cache(() => not shortage.is_short_for_transfer())
  if shortage.is_short_for_transfer() { fail Rejection.down }
}

// If there was much in it, this waits until that has made enough room.
fn empty_cache(is_enough: fn() -> Bool) {
  was_large = shortage.is_worth_waiting_for(Descriptions.weight())
  Descriptions.clear()
  if was_large { wait_for_freeing(is_enough) }
}

// Nothing moves a value, but the store has no gaps when it has just been read.
fn close_gaps() {
  Log.line("reading the store again, so that the memory that's been freed can be used")
  Descriptions.forget_peak()
  Pins.begin_era()
  Desk.reopen()
  _ = desk.saved()
  _ = tasks.sleep(max_sample_age)
}

// Call it once the store has been dropped, or its new rows would go in the gaps between the old.
pub fn wait_for_old_rows() {
  limit = runtime.read(:memory_limit) else return
  wait_for_freeing(() => shortage.old_rows_are_freed(limit))
}

fn wait_for_freeing(is_enough: fn() -> Bool) {
  _ = tasks.within(max_freeing_delay, () => {
    while tasks.sleep(max_sample_age) is :woke and not is_enough() {}
  })
}
