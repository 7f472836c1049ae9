// The long-running worker. One task hands out the jobs, and one for each table carries them out.
import error
import io
import queue
import sockets
import tasks
import ./attempt { Timeouts }
import ./ledger { Name, Refusal }
import ./protocol { Cutter }
import ./schedule { Assignment, Outcome, Schedule }
import ./shutdown { Progress, Shutdown }
import ./spool { Spool }
import ./status

// How often to look for a new job, an operator's decision or the end of a pause.
const poll_interval = 250ms

// A command that's stuck with the ledger's lock mustn't keep the worker from ending. A cut that
// can't be recorded in this time counts as held anyway, once the worker is gone.
const time_for_last_saves = 5s

pub data Settings {
  cutters: List<Cutter>,
  timeouts: Timeouts,
  retry_pause: Duration,
  grace: Duration,
}

fn Settings.table_names(self) -> List<Name> { @cutters.map(cutter => cutter.name) }

data Report { assignment: Assignment, outcome: Outcome }

// A table has one assignment at a time, so with a slot for each table these queues never fill.
shared port Assignments = queue.Queue<Assignment> { handle }
shared port Reports = queue.Queue<Report> { handle }

fn assignments(take request: queue.Request<Assignment>) -> queue.Response<Assignment> {
  Assignments.handle(request)
}

fn reports(take request: queue.Request<Report>) -> queue.Response<Report> {
  Reports.handle(request)
}

// Feeds the tables until a signal arrives or the spool fails.
pub fn run(spool: Spool, settings: Settings) {
  _lock = spool.take_over(settings.table_names())
  for name, job in spool.read().jobs { status.log_if_held(name, job) }
  with Shutdown = Progress.new() {
    was_orderly = sockets.receive_signals([:term, :int, :hup], signals => {
      tasks.cancel_when(
        () => feed_tables(spool, settings),
        () => time_shutdown(signals, settings.grace),
      )
    })

    if not was_orderly {
      fail error.other("stopped, because the spool couldn't be kept up to date")
    }

    Log.line("stopped")
  }
}

// Moves a shutdown through its phases, and returns when even the last saves are out of time.
fn time_shutdown(signals: sockets.SignalQueue, grace: Duration) {
  _ = tasks.race(() => signals.next(), () => shutdown.wait_for(:draining))
  Shutdown.advance_to(:draining)
  Log.line("shutting down: running cuts have {grace} to finish")

  // Only Ctrl-C ends the wait early, since supervisors and shells often repeat the other signals.
  tasks.limit_waits(grace, () => {
    while signals.next() is some(:term | :hup) {}
  })

  Shutdown.advance_to(:expired)
  _ = tasks.sleep(time_for_last_saves)
}

// Returns false if the spool failed.
fn feed_tables(spool: Spool, settings: Settings) -> Bool {
  count = settings.cutters.size
  Log.line("feeding the tables")
  with Assignments = queue.Queue<Assignment>.new(count), Reports = queue.Queue<Report>.new(count) {
    (dispatched, carried_out) = tasks.all(
      () => {
        was_orderly = shut_down_on_failure(() => dispatch(spool, settings))
        queue.close(assignments)
        was_orderly
      },
      () => tasks.map_index(
        count,
        _ => shut_down_on_failure(() => carry_out_assignments(spool, settings)),
      ),
    )

    dispatched and not carried_out.has(false)
  }
}

// After a failed save, the worker can't tell what the ledger says, so it mustn't go on. But passing
// the failure up would cancel the other tables' tasks, whose cuts may still end well.
fn shut_down_on_failure(work: fn() fails io.Error | error.Error | Refusal) -> Bool {
  work() catch e {
    Log.line("the spool failed: {e}")
    Shutdown.advance_to(:draining)
    return false
  }

  true
}

fn dispatch(spool: Spool, settings: Settings) {
  var schedule = Schedule.new(settings.table_names(), settings.retry_pause)
  var report: Report? = none
  while not Shutdown.has_reached(:draining) {
    if assign_next(spool, edit schedule, report.take()) is some(assignment) {
      schedule.begin(assignment)
      _ = queue.put(assignments, assignment)
    } else if tasks.limit_waits(poll_interval, () => queue.pop(reports)) is :ok(arrived) {
      report = arrived
    }
  }
}

// A long ledger is slow to read, so one read serves for both the report and the next choice.
fn assign_next(spool: Spool, edit schedule: Schedule, report: Report?) -> Assignment? {
  if report is none and not schedule.has_idle_table(Clock.monotonic()) { return none }
  spool.assign(ledger => {
    if report is some(ended) {
      schedule.end(ended.assignment, ended.outcome, ledger, Clock.monotonic())
    }

    now = Clock.monotonic()
    if not schedule.has_idle_table(now) { return none }
    schedule.catch_up(ledger, now)
    schedule.pick(ledger, now)
  })
}

fn carry_out_assignments(spool: Spool, settings: Settings) {
  while queue.pop(assignments) is :ok(assignment) {
    _ = queue.put(reports, Report { assignment, outcome: carry_out(spool, assignment, settings) })
  }
}

fn carry_out(spool: Spool, assignment: Assignment, settings: Settings) -> Outcome {
  // The job goes to the table that the ledger has it on, which is the one that a hold would block.
  claim before attempt.run(_, job, cutter, _) {
    job == assignment.job and cutter.name == assignment.table_name
  }

  // A second attempt could reach a table that the first left held.
  claim attempt.run.calls.size <= 1

  cutter = settings.cutters.first_where(known => known.name == assignment.table_name)
    else panic("only known tables are picked")
  attempt.run(spool, assignment.job, cutter, settings.timeouts)
}
