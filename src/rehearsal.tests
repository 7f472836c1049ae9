// Takes a schedule and a ledger through the worker's steps, with no tables, files or waiting.
import ./ledger { Fingerprint, Ledger, Name, route_to }
import ./schedule { Assignment, Outcome, Schedule }

// Each `try_` method first lets a minute pass, which outlasts any pause. Its tries take no time.
pub data Rehearsal { schedule: Schedule, ledger: Ledger, now: MonotonicTime }

pub type Answered = Outcome where it is not :unreachable

// Returns job0, job1 and so on.
pub fn numbered_jobs(count: Size) -> List<Name> { List.filled_by(count, at => "job{at}") }

// The first pause is a second.
pub fn Rehearsal.new(table_names: [Name], jobs: [Name]) -> Rehearsal {
  schedule = Schedule.new(table_names, 1s)
  var shop = Rehearsal { schedule, ledger: Ledger.new(), now: Clock.monotonic() }
  for job in jobs { shop.submit(job) }
  shop
}

pub fn Rehearsal.submit(edit self, job: Name, on: [Name] = []) {
  @ledger.submit(job, Fingerprint { size: 1, checksum: 0 }, route_to(on))
}

pub fn Rehearsal.cancel(edit self, job: Name) {
  @ledger.apply(job, :decide(:cancel, none))
  @ledger.drop_closed_jobs()
}

pub fn Rehearsal.wait_out_pauses(edit self) { @now += 1m }

pub fn Rehearsal.catch_up(edit self) { @schedule.catch_up(@ledger, @now) }

pub fn Rehearsal.pick(edit self) -> Assignment? {
  @catch_up()
  @schedule.pick(@ledger, @now)
}

pub fn Rehearsal.begin(edit self, assignment: Assignment) {
  @ledger.apply(assignment.job, :assign(assignment.table_name))
  @schedule.begin(assignment)
}

// A cut finishes the job, a withdrawal is a cancel, and anything else queues it again.
pub fn Rehearsal.end(edit self, ended: Assignment, outcome: Outcome) {
  match outcome {
    :cut => {
      @ledger.apply(ended.job, :start(ended.table_name))
      @ledger.apply(ended.job, :done)
      @ledger.drop_closed_jobs()
    }
    :withdrawn => @cancel(ended.job)
    :recalled(_) | :failed | :unreachable => @put_back(ended.job, ended.table_name)
  }

  @report(ended, outcome)
}

// These two are the halves of `end`, for a test in which the report comes late or never.
pub fn Rehearsal.put_back(edit self, job: Name, table_name: Name) {
  @ledger.apply(job, :release(table_name, "refused"))
}

pub fn Rehearsal.report(edit self, ended: Assignment, outcome: Outcome) {
  @schedule.end(ended, outcome, @ledger, @now)
}

// Makes the try that the schedule picks.
pub fn Rehearsal.try_next(edit self, outcome: Outcome) -> Assignment { @try_next_by(_ => outcome) }

pub fn Rehearsal.try_next_by(edit self, outcome_for: fn(Name) -> Outcome) -> Assignment {
  @wait_out_pauses()
  picked = @pick() else panic("a job is waiting")
  @begin(picked)
  @end(picked, outcome_for(picked.job))
  picked
}

// Makes a try on every idle table at once, and returns their jobs.
pub fn Rehearsal.try_all_tables(edit self, outcome_for: fn(Name) -> Outcome) -> List<Name> {
  @wait_out_pauses()
  var running = List<Assignment>()
  while @pick() is some(picked) {
    @begin(picked)
    running.push(picked)
  }

  for ended in running { @end(ended, outcome_for(ended.job)) }
  running.map(ended => ended.job)
}

// Makes this try, whatever the schedule picks, to set a scene.
pub fn Rehearsal.try_job(edit self, job: Name, table_name: Name, outcome: Outcome) {
  @wait_out_pauses()
  @catch_up()
  forced = Assignment { job, table_name, last_rush: @ledger.jobs[job].last_rush }
  @begin(forced)
  @end(forced, outcome)
}

// Makes the next try for each outcome, and returns them as in "coat on a".
pub fn Rehearsal.try_each(edit self, outcomes: [Outcome]) -> List<Text> {
  outcomes.map(outcome => {
    picked = @try_next(outcome)
    "{picked.job} on {picked.table_name}"
  })
}
