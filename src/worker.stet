// The long-running worker. One task hands out the jobs, and one for each table carries them out.
import queue
import tasks
import ./attempt { Timeouts }
import ./protocol { Cutter }
import ./schedule { Assignment, Outcome, Schedule }
import ./spool { Spool }

// How often to look for a new job, an operator's decision or the end of a pause.
const poll_interval = 250ms

pub data Settings { cutters: List<Cutter>, timeouts: Timeouts, retry_pause: Duration }

data Report { assignment: Assignment, outcome: Outcome }

// A table has one assignment at a time, so with a slot for each table these queues never fill.
shared port Assignments = queue.Queue<Assignment> { handle }
shared port Reports = queue.Queue<Report> { handle }

fn assignments(take request: queue.Request<Assignment>) -> queue.Response<Assignment> {
  Assignments.handle(request)
}

fn reports(take request: queue.Request<Report>) -> queue.Response<Report> {
  Reports.handle(request)
}

pub fn run(spool: Spool, settings: Settings) {
  _lock = spool.take_over()
  log_holds(spool)
  count = settings.cutters.size
  Log.line("feeding the tables")
  with Assignments = queue.Queue<Assignment>.new(count), Reports = queue.Queue<Report>.new(count) {
    _ = tasks.all(
      () => dispatch(spool, settings),
      () => tasks.each_index(count, _ => carry_out_assignments(spool, settings)),
    )
  }
}

fn log_holds(spool: Spool) {
  for name, job in spool.read().jobs {
    if job.stage is :held(table_name) {
      Log.line("job {name}: HELD on {table_name} for an operator: {job.note}")
    }
  }
}

fn dispatch(spool: Spool, settings: Settings) {
  var schedule = Schedule.new(settings.cutters.map(cutter => cutter.name), settings.retry_pause)
  while not tasks.is_canceled() {
    if assign_next(spool, schedule) is some(assignment) {
      schedule.begin(assignment)
      _ = queue.put(assignments, assignment)
    } else if tasks.limit_waits(poll_interval, () => queue.pop(reports)) is :ok(report) {
      schedule.end(report.assignment, report.outcome, Clock.monotonic())
    }
  }
}

fn assign_next(spool: Spool, schedule: Schedule) -> Assignment? {
  now = Clock.monotonic()
  if not schedule.has_idle_table(now) { return none }
  spool.assign(ledger => schedule.pick(ledger, now))
}

fn carry_out_assignments(spool: Spool, settings: Settings) {
  while queue.pop(assignments) is :ok(assignment) {
    cutter = settings.cutters.first_where(known => known.name == assignment.table_name)
      else panic("only known tables are picked")
    outcome = attempt.run(spool, assignment.job, cutter, settings.timeouts)
    _ = queue.put(reports, Report { assignment, outcome })
  }
}
