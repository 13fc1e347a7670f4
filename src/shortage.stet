// Says when memory counts as short. Each question is about the present, and none of them waits or
// changes anything. memory.stet acts on the answers. A server with no memory limit is never short.
//
// Memory can be short in three ways, and each has its own effect:
// - `is_short_for_cache`: the cache makes way for each new entry, and stops growing.
// - `is_short_for_command`: the cache is emptied, and the store may be read again.
// - `is_short_for_transfer`: the cache is emptied, and new transfers and sales may be refused.
import runtime
import serving
import server/config
import ./descriptions { Descriptions }
import ./desk { Desk }
import ./estimates
import ./pins { Pins }
import ./replies { Replies }

// ## The three measures

// Whether what's saved and cached has reached 70% of the limit, where the store refuses more data.
// What's left is needed for endings.
pub fn is_short_for_cache() -> Bool { not config.has_memory_for_growth() }

// Whether the command might take the server past three quarters of the limit, where the runtime
// allows each task very little.
pub fn is_short_for_command(draft_size: Size) -> Bool {
  limit = runtime.read(:memory_limit) else return false
  used = runtime.read(:memory) else return false
  estimates.of_command(draft_size) > serving.Split.large.of(limit) - used
}

// Whether the runtime would no longer let a task hold what a transfer needs. It would then soon
// stop the transfers and the endings that are under way.
pub fn is_short_for_transfer() -> Bool {
  limit = runtime.read(:memory_limit) else return false
  used = runtime.read(:memory) else return false
  serving.may_hold(used, limit) < estimates.per_transfer
}

// ## What can be done about it

// Shares of the memory limit.
table Share      | one_in: Int {
  negligible     | 64  // Freeing no more than this isn't worth a wait.
  few_transfers  | 32  // Transfers may always try to use this much, however much is saved.
  runtime_own    | 32  // The runtime may keep this much for itself when the store is dropped.
  beside_reading | 6   // This much fits beside the store while it's being read.
}

fn Share.of(self, limit: Int) -> Int { limit / @one_in }

pub fn has_few_transfers() -> Bool {
  limit = runtime.read(:memory_limit) else return true
  Replies.count() * estimates.per_transfer <= Share.few_transfers.of(limit)
}

pub fn is_worth_waiting_for(bytes: Int) -> Bool {
  runtime.read(:memory_limit) is some(limit) and bytes > Share.negligible.of(limit)
}

// The runtime keeps values of one size together, so the gap that one leaves is no use to any other
// size, and may still count as in use. Reading the store again closes the gaps that rows and the
// cache have left. But that takes as much as at startup, and what's under way has to fit beside it.
pub fn should_close_gaps() -> Bool {
  limit = runtime.read(:memory_limit) else return false
  used = runtime.read(:memory) else return false
  lasting = runtime.read(:memory_long_lived) else return false
  is_worth_waiting_for(Desk.freed() + Descriptions.peak())
    and used - lasting + Pins.memory() <= Share.beside_reading.of(limit)
}

// Whether the rows of a store that was dropped have been freed, apart from those that transfers
// hold.
pub fn old_rows_are_freed(limit: Int) -> Bool {
  runtime.read(:memory_long_lived) is some(lasting)
    and lasting <= Pins.memory() + Share.runtime_own.of(limit)
}
