// Where connections meet the store, which belongs to the keeper's task. They read the state that it
// last showed, and hand it their orders.
//
// The keeper shows the state at two points, and neither covers the other:
// - `show`, after each change that's saved. One order may save many changes as it clears rows away,
//   and the desk's older state would keep those rows in memory until the order was done.
// - `finish`, with each order's outcome, even if it saved nothing. Its refusal may rest on another
//   order's change that hasn't been shown yet, as when two CANCELs of one id overlap.
import tasks
import server/listener
import ./protocol { Order }
import ./rejection { Rejection }
import ./state { State }

pub shared port Desk = Contents {
  changes,
  shown,
  add,
  outcome,
  forget,
  freed,
  reopen,
  open,
  show,
  add_freed,
  close,
  is_closed,
  take_job,
  finish,
  abandon,
}

pub type Outcome = reply(Text) | refusal(Rejection)

// A connection that's waiting for the outcome of its order.
type Caller { answered: tasks.Notify, outcome: Outcome? = none }

pub type Contents {
  changes: tasks.Notify,
  saved: Frozen<State>? = none,  // It's none while the store is being opened.
  freed: Size = 0,               // About how much memory the changes since then have freed.
  is_closed: Bool = false,
  last_number: Int = 0,
  orders: Deque<(Int, Order)> = Deque(),  // Those that are waiting, each with its number.
  callers: Map<Int, Caller> = Map(),

  // For proofs, every order that has been added, and every one that has been handed on.
  added: ProofOnly<List<(Int, Order)>> = proof_only([]),
  handed_on: ProofOnly<List<(Int, Order)>> = proof_only([]),
  last_shown: ProofOnly<Frozen<State>?> = proof_only(none),
}
  // Each order has been handed on once or is still waiting, unchanged and in its turn.
  claim identical(@handed_on + @orders.items(), @added)
  claim every method except [add] { identical(@added, old @added) }
  claim every method except [take_job] { identical(@handed_on, old @handed_on) }

  // No two orders have the same number.
  claim @last_number == @added.size and every i, numbered in @added { numbered.0 == i + 1 }

  // Any state that's on the desk is the one that it was last shown.
  claim @saved is none or identical(@saved, @last_shown)
  claim every method except [open, show, finish] { identical(@last_shown, old @last_shown) }
  claim every method except [open, reopen] { (@saved is none) == (old @saved is none) }

pub fn Contents.new() -> Contents { Contents { changes: tasks.Notify.new() } }

// It's woken whenever the store is to open or has opened, by each new order, and at closing.
pub fn Contents.changes(self) -> tasks.Notify { @changes }

// ## For connections

// Returns the state that's saved, once the store is open. Don't hold it across a wait.
pub fn saved() -> Frozen<State> fails listener.EndReason {
  claim if succeeds {
    last Desk.shown returned shown and identical(shown, some(result))
  }

  _ = Desk.changes().wait_until(() => Desk.shown() is not none)
  Desk.shown() else fail listener.EndReason.aborted
}

fn Contents.shown(self) -> Frozen<State>? {
  claim if @saved is none { result is none } else { identical(result, @last_shown) }

  @saved
}

unique type Receipt { number: Int } cleanup Desk.forget(number)

// Has the keeper carry out the order, and returns the reply.
pub fn submit(order: Order) -> Text {
  claim Desk.add.calls.size == 1
  claim before Desk.add(added, _) { identical(added, order) }
  claim if succeeds {
    any Desk.add returned number { Desk.outcome(number) returned some(:reply(result)) }
  }

  answered = tasks.Notify.new()
  receipt = Receipt { number: Desk.add(order, answered) }
  _ = answered.wait_until(() => Desk.outcome(receipt.number) is not none)
  match Desk.outcome(receipt.number) {
    some(:reply(reply)) => reply
    some(:refusal(reason)) => fail reason
    none => fail Rejection.down
  }
}

fn Contents.add(edit self, take order: Order, answered: tasks.Notify) -> Int {
  claim identical(@added, old @added + [(result, old order)])

  @last_number += 1
  @added = proof_only(@added + [(@last_number, order)])
  @orders.push_back((@last_number, order))
  @callers[@last_number] = Caller { answered }
  @changes.wake_all()
  @last_number
}

fn Contents.outcome(self, number: Int) -> Outcome? { @callers.get(number)?.outcome }

fn Contents.forget(edit self, number: Int) { _ = @callers.swap_remove(number) }

pub fn Contents.freed(self) -> Size { @freed }

// Has the keeper finish the jobs that it has begun, drop the store and read it again. Everyone else
// waits until it has.
pub fn Contents.reopen(edit self) {
  @saved = none
  @freed = 0
  @changes.wake_all()
}

// ## For the keeper

pub fn Contents.open(edit self, saved: Frozen<State>) {
  claim identical(@last_shown, some(saved)) and @saved is not none

  @last_shown = proof_only(some(saved))
  @saved = saved
  @changes.wake_all()
}

// Once the store is to be read again, its old state has to stay off the desk so that it's freed.
pub fn Contents.show(edit self, saved: Frozen<State>) {
  claim identical(@last_shown, some(saved))

  @last_shown = proof_only(some(saved))
  if @saved is not none { @saved = saved }
}

pub fn Contents.add_freed(edit self, bytes: Size) {
  if @saved is not none { @freed += bytes }
}

// Call it once there are no connections left.
pub fn Contents.close(edit self) {
  @is_closed = true
  @changes.wake_all()
}

pub fn Contents.is_closed(self) -> Bool { @is_closed }

// If it's dropped before it's finished, its caller is told that the server is down.
pub unique type Job { pub readonly number: Int, pub readonly order: Order }
  cleanup Desk.abandon(number)

// Waits for the next order, unless the store is to be opened again.
pub fn next_job() -> tasks.Next<Job> {
  // It takes one order from the desk at most, and the job is just that order.
  claim if result is :ok(job) {
    last Desk.take_job returned taken
      and taken is some(:ok((number, order)))
      and number == job.number
      and identical(order, job.order)
  }

  claim if last Desk.take_job returned some(:ok(_)) { result is :ok(_) }
  claim before Desk.take_job() { not Desk.take_job returned some(:ok(_)) }

  :ok(:ok((number, order))) = Desk.changes().wait_for_item(() => Desk.take_job()) else return :done
  :ok(Job { number, order })
}

fn Contents.take_job(edit self) -> tasks.Next<(Int, Order)>? {
  claim (result is some(:ok(_))) == (@saved is not none and old @orders.size > 0)
  claim if result is some(:ok(numbered)) {
    identical(@handed_on, old @handed_on + [numbered])
  } else {
    identical(@handed_on, old @handed_on)
  }

  if @saved is none { return :done }
  numbered = try @orders.pop_front()
  @handed_on = proof_only(@handed_on + [numbered])
  :ok(numbered)
}

// Nobody hears of a change until buyers see it too, so this takes the state that followed it.
pub fn Contents.finish(edit self, number: Int, take outcome: Outcome, saved: Frozen<State>) {
  claim identical(@last_shown, some(saved))
  claim @saved is none or identical(@saved, some(saved))
  claim if (old @callers).get(number) is some(caller) and caller.outcome is none {
    @outcome(number) == old outcome
  }

  claim every other: Int {
    other == number or @outcome(other) == (old self).outcome(other)
  }

  @show(saved)
  @answer(number, outcome)
}

fn Contents.abandon(edit self, number: Int) { @answer(number, :refusal(:down)) }

fn Contents.answer(edit self, number: Int, take outcome: Outcome) {
  edit caller = @callers.get(number) else return
  if caller.outcome is none { caller.outcome = outcome }
  caller.answered.wake_all()
}
