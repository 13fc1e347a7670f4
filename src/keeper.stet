// Keeps the store open, and carries out the orders that connections leave at the desk.
import error
import io
import tasks
import server/saved_state
import ./clearing
import ./desk { Desk, Job, Outcome }
import ./memory
import ./orders
import ./packs
import ./rejection { Rejection }
import ./state { database, State }

// Opens the store again whenever the desk asks, and returns once the desk has closed.
pub fn run(data: Path, pack_folder: Path) {
  // The sweep runs only before any upload can begin, and is given the packs that are in use.
  claim before packs.sweep(_, used) {
    Desk.open never called and any State.pack_names returned names { identical(names, used) }
  }

  var is_start = true
  while not Desk.is_closed() and not tasks.is_canceled() {
    if not is_start { memory.wait_for_old_rows() }
    with saved_state.Store = database.open_in(data) {
      io.make_folders(pack_folder)
      database.upkeep().run(() => {
        if is_start {
          clearing.finish(pack_folder)
          packs.sweep(pack_folder, database.state().pack_names())
        }

        open_desk()
        serve_jobs(pack_folder)
      })
    }

    is_start = false
  }
}

fn open_desk() {
  claim before Desk.open(saved) {
    last saved_state.Database<State>.state returned latest and identical(latest, saved)
  }

  Desk.open(database.state())
}

fn serve_jobs(pack_folder: Path) {
  // Each job comes from the desk. It can't be copied, so it's worked on only once.
  claim before work(job, _) {
    any desk.next_job returned next {
      next is :ok(given) and given.number == job.number and identical(given.order, job.order)
    }
  }

  tasks.cancel_when(
    () => tasks.workers(limits: tasks.request_limits, desk.next_job, job => work(job, pack_folder)),
    () => { _ = Desk.changes().wait_until(() => Desk.is_closed()) },
  )
}

fn work(take job: Job, pack_folder: Path) {
  claim orders.carry_out.calls.size == 1

  // A caller only gets the reply to its own order.
  claim before orders.carry_out(order, _) { identical(order, (old job).order) }
  claim before Desk.finish(number, outcome, _) {
    number == (old job).number and if outcome is :reply(reply) { orders.carry_out returned reply }
  }

  // By then, buyers see the state that followed it.
  claim before Desk.finish(_, _, saved) {
    last saved_state.Database<State>.state returned latest
      and identical(latest, saved)
      and after orders.carry_out returned _ { saved_state.Database<State>.state returned _ }
  }

  outcome = Outcome.reply(orders.carry_out(job.order, pack_folder)) catch e {
    :refusal(match e {
      Rejection(reason) => reason
      error.Error(failure) => rejection.log_as_down("can't save a change: {failure}")
      tasks.StopReport(stop) => rejection.log_as_down("can't save a change: {stop}")
    })
  }

  Desk.finish(job.number, outcome, database.state())
}
