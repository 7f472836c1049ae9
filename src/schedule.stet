// Decides which job goes to which table, and how long a table rests after a failure.
part track

import ./ledger { Ledger, Name, Route, RushCount, allows }

// If rushes kept coming, a job's place would never come up again. So once this many have come since
// its last try, it's overdue, and goes first.
const rushes_before_overdue = 100

pub data Assignment {
  job: Name,
  table_name: Name,
  // The job has failed on this table, and has regained its place for one try.
  is_turn: Bool = false,
  // If the job is overdue, this is the count of rushes at which its wait began.
  overdue_since: RushCount? = none,
  // The job's latest rush when this try began.
  last_rush: RushCount = 0,
}

// How an attempt ended, as far as retries are concerned.
pub type Outcome =
  | cut                           // The cut may have begun.
  | withdrawn                     // The job was canceled, or the worker is shutting down.
  | recalled(was_answered: Bool)  // An operator ruled this table out, which is no failure.
  | failed                        // The table answered, but this job didn't get as far as starting.
  | unreachable                   // The table didn't answer, which says nothing about the job.

// How a table's next job stands against the other tables'. The lowest goes first, and each field
// only settles ties in those above it.
data Rank {
  // The job would rather have another job's table. It chooses last, since that may be left free.
  prefers_another: Bool,
  // Its place among the overdue jobs, or behind them all.
  overdue_place: Int,
  queue_place: Int,
  drawbacks: Drawbacks,
}

// What a job has against a table, the weightiest first.
data Drawbacks {
  // The number of the job's latest setback there, or 0 if it has had none.
  latest_setback: Size,
  // How many queued jobs name the table. The job may count itself, since it names either all of the
  // tables that may cut it or none.
  demand: Int,
  missed_latest_connection: Bool,
}

Rank is Ordered
Drawbacks is Ordered

// What the schedule knows about a job, from the first `catch_up` that finds it in the ledger to the
// first that doesn't.
type JobRecord {
  // Its route at the latest `catch_up`.
  route: Route? = none,
  // Its latest rush. Nothing is on record against it from a try that began before that.
  last_rush: RushCount = 0,
  // While it's waiting to be tried again, the count of rushes when it came back.
  waiting_since: RushCount? = none,
  // The table of its latest try, until that ends. A recalled try may end after the next.
  running_on: Name? = none,
}

// None of this is saved, so a new worker gives every table a fresh chance.
pub type Schedule {
  tracks: Map<Name, Track>,
  jobs: Map<Name, JobRecord> = Map(),
  // Setbacks are numbered from 1, across all the tables.
  setback_count: Size = 0,
}

pub fn Schedule.new(table_names: [Name], first_pause: Duration) -> Schedule {
  track = Track { pauses: Pauses { first: first_pause } }
  Schedule { tracks: Map.of(table_names, name => (name, track)) }
}

pub fn Schedule.has_idle_table(self, now: MonotonicTime) -> Bool {
  @tracks.any((_, track) => track.is_idle(now))
}

// Takes note of what has changed in the ledger. This has to come before each `pick`.
pub fn Schedule.catch_up(edit self, ledger: Ledger, now: MonotonicTime) {
  // Neither a rush nor any other change ends a pause, or frees a table.
  claim @keeps_pauses_and_busy_tables(old self)

  @forget_closed_jobs(ledger)
  @note_arrivals(ledger, now)
  @forgive_rushed_jobs(ledger)
  @start_waits(ledger)
}

fn Schedule.forget_closed_jobs(edit self, ledger: Ledger) {
  @jobs.retain((name, _) => ledger.jobs.has(name))
  for _, edit track in @tracks {
    track.turns.yielding_since.retain((name, _) => ledger.jobs.has(name))
    track.latest_setbacks.retain((name, _) => ledger.jobs.has(name))
  }
}

// A job arrives at a table when it's submitted or routed there.
fn Schedule.note_arrivals(edit self, ledger: Ledger, now: MonotonicTime) {
  for name, job in ledger.jobs {
    known: read JobRecord? = @jobs.get(name)
    if known is some(record) and record.route == job.route { continue }
    for table_name, edit track in @tracks {
      was_there = known is some(record) and allows(record.route, table_name)
      if allows(job.route, table_name) and not was_there { track.turns.note_arrival(now) }
    }

    @jobs.get_or_insert(name, JobRecord {}).route = job.route
  }
}

fn Schedule.forgive_rushed_jobs(edit self, ledger: Ledger) {
  claim @keeps_pauses_and_busy_tables(old self)

  for name, job in ledger.jobs {
    if job.last_rush == 0 { continue }
    if edit @jobs.get(name) is some(record) and record.last_rush != job.last_rush {
      record.last_rush = job.last_rush
      for _, edit track in @tracks { track.forgive(name) }
    }
  }
}

spec fn Schedule.keeps_pauses_and_busy_tables(self, before: Schedule) -> Bool {
  every table_name, earlier in before.tracks {
    @tracks.get(table_name) is some(later)
      and later.pauses.rests_until == earlier.pauses.rests_until
      and later.is_busy == earlier.is_busy
  }
}

// Starts counting rushes for each job that has come back to the queue.
fn Schedule.start_waits(edit self, ledger: Ledger) {
  for name, job in ledger.jobs {
    if job.has_come_back() and edit @jobs.get(name) is some(record) {
      record.waiting_since = record.waiting_since else ledger.rush_count
    }
  }
}

// Returns them with the most rushes since their last try first, and on a tie the oldest. By age
// alone, one that's rushed often enough would always be ahead of the rest.
fn Schedule.overdue_jobs(self, ledger: Ledger) -> List<Name> {
  claim every name in result { @has_waited_100_rushes(ledger, name) }

  var overdue = List<(RushCount, Name)>()
  for name, job in ledger.jobs {
    if job.has_come_back() and @overdue_since(ledger, name) is some(since) {
      overdue.push((since, name))
    }
  }

  overdue.sorted_by(entry => entry.0).map(entry => entry.1)
}

// If the job is overdue, returns the count of rushes at which its wait began.
fn Schedule.overdue_since(self, ledger: Ledger, job: Name) -> RushCount? {
  since = try @jobs.get(job)?.waiting_since
  if ledger.rush_count - since >= rushes_before_overdue { since } else { none }
}

// Each free table has a next job. The most overdue of those, or else the oldest, takes the table
// that it prefers.
pub fn Schedule.pick(self, ledger: Ledger, now: MonotonicTime) -> Assignment? {
  claim if result is some(picked) {
    ledger.stage_of(picked.job) == :queued
      and ledger.is_table_free(picked.table_name)
      and ledger.may_cut(picked.table_name, picked.job)
  }

  // A table that's busy or resting isn't picked.
  claim if result is some(picked) {
    @tracks.get(picked.table_name) is some(track) and track.is_idle(now)
  }

  // No job is kept waiting while a table could take it.
  claim if result is none {
    every table_name, track in @tracks {
      every _, job in ledger.jobs {
        not (job.stage is :queued
          and allows(job.route, table_name)
          and track.is_idle(now)
          and ledger.is_table_free(table_name)
          and not ledger.disabled.has(table_name))
      }
    }
  }

  claim if result is some(picked) { @respects_turns(ledger, picked) }
  claim if result is some(picked) { @respects_order(ledger, picked) }

  free = @free_tables(ledger, now)
  overdue = @overdue_jobs(ledger)
  demand = ledger.waiting_counts()
  var candidates = List<Assignment>()
  for at, table_name in free {
    invariant every next in candidates {
      free.has(next.table_name)
        and ledger.stage_of(next.job) == :queued
        and ledger.may_cut(next.table_name, next.job)
    }

    invariant every next in candidates { @respects_turns(ledger, next) }
    invariant every next in candidates { @respects_order(ledger, next) }
    invariant if candidates.is_empty() {
      every name in free[..at] { has_no_job_for(ledger, name) }
    }

    if @next_for(table_name, ledger, overdue) is some(next) { candidates.push(next) }
  }

  candidates.min_by(candidate => @rank(candidate, ledger, free, overdue, demand))
}

// Returns them in the order that the worker was given them, which settles a tie in rank.
fn Schedule.free_tables(self, ledger: Ledger, now: MonotonicTime) -> List<Name> {
  @tracks.keys().filter(name => @tracks[name].is_idle(now) and ledger.is_table_free(name))
}

// Returns the try that this table would make next, whatever the others would.
fn Schedule.next_for(self, table_name: Name, ledger: Ledger, all_overdue: [Name]) -> Assignment? {
  proved require every name in all_overdue { @has_waited_100_rushes(ledger, name) }
  claim if result is some(next) {
    next.table_name == table_name
      and ledger.stage_of(next.job) == :queued
      and ledger.may_cut(table_name, next.job)
  }

  claim if result is none { has_no_job_for(ledger, table_name) }
  claim if result is some(next) { @respects_turns(ledger, next) }
  claim if result is some(next) { @respects_order(ledger, next) }

  track = @tracks.get(table_name) else panic("only known tables are picked")
  queued = ledger.queued_for(table_name, ledger.jobs.keys())
  overdue = ledger.queued_for(table_name, all_overdue)
  turn = track.turns.whose_turn(queued, overdue)
  job = try track.next_job(queued, overdue, turn)
  Assignment {
    job,
    table_name,
    is_turn: job == turn,
    overdue_since: @overdue_since(ledger, job),
    last_rush: ledger.jobs.get(job)?.last_rush else panic("a queued job is in the ledger"),
  }
}

fn Schedule.rank(
  self,
  candidate: Assignment,
  ledger: Ledger,
  free: [Name],
  overdue: [Name],
  demand: Map<Name, Int>,
) -> Rank {
  job = candidate.job
  drawbacks = @drawbacks(job, candidate.table_name, demand)
  Rank {
    prefers_another: free.any(
      other => ledger.may_cut(other, job) and @drawbacks(job, other, demand) < drawbacks
    ),
    overdue_place: overdue.find(job) else overdue.size,
    queue_place: ledger.jobs.position(job) else panic("a queued job is in the ledger"),
    drawbacks,
  }
}

fn Schedule.drawbacks(self, job: Name, table_name: Name, demand: Map<Name, Int>) -> Drawbacks {
  track = @tracks.get(table_name) else panic("only known tables are picked")
  Drawbacks {
    latest_setback: track.latest_setbacks.get(job) else 0,
    demand: demand.get(table_name) else 0,
    missed_latest_connection: track.missed_latest_connection,
  }
}

spec fn has_no_job_for(ledger: Ledger, table_name: Name) -> Bool {
  ledger.disabled.has(table_name)
    or every _, job in ledger.jobs { not (job.stage is :queued and allows(job.route, table_name)) }
}

// A job that has failed on the table only goes ahead of one that hasn't by taking a turn.
spec fn Schedule.respects_turns(self, ledger: Ledger, picked: Assignment) -> Bool {
  track = @tracks.get(picked.table_name) else return false
  if picked.is_turn {
    track.turns.given_at is not none
      or (@has_waited_100_rushes(ledger, picked.job) and not track.turns.has_just_failed)
  } else {
    not track.turns.yielding_since.has(picked.job) or every name, job in ledger.jobs {
      job.stage is not :queued
        or not allows(job.route, picked.table_name)
        or track.turns.yielding_since.has(name)
    }
  }
}

// It takes 100 rushes for a job to go ahead of an older one that hasn't failed on the table.
spec fn Schedule.respects_order(self, ledger: Ledger, picked: Assignment) -> Bool {
  track = @tracks.get(picked.table_name) else return false
  place = ledger.jobs.position(picked.job) else return false
  @has_waited_100_rushes(ledger, picked.job) or every name in ledger.jobs.keys()[..place] {
    ledger.stage_of(name) != :queued
      or not ledger.may_cut(picked.table_name, name)
      or track.turns.yielding_since.has(name)
  }
}

spec fn Schedule.has_waited_100_rushes(self, ledger: Ledger, job: Name) -> Bool {
  @jobs.get(job)?.waiting_since is some(since) and ledger.rush_count - since >= 100
}

// A table is busy until its attempt ends, even if its job is canceled and leaves it in the ledger.
pub fn Schedule.begin(edit self, assignment: Assignment) {
  @track_of(assignment).is_busy = true
  edit record = @jobs.get(assignment.job) else panic("only known jobs are picked")
  record.running_on = assignment.table_name
  record.waiting_since = none
}

pub fn Schedule.end(
  edit self,
  ended: Assignment,
  outcome: Outcome,
  ledger: Ledger,
  now: MonotonicTime,
) {
  // A cut gives a turn, and a turn is for one try that the table answers and that isn't recalled.
  spec was = (old @tracks).get(ended.table_name)
  claim if was is some(earlier) and @tracks.get(ended.table_name) is some(later) {
    if outcome is :cut {
      later.turns.given_at == now
    } else if ended.is_turn and outcome is not (:unreachable | :recalled(_)) {
      later.turns.given_at is none
    } else {
      later.turns.given_at == earlier.turns.given_at
    }
  }

  // A recall frees the table, and is held against neither it nor the job.
  claim if outcome is :recalled(was_answered) and was is some(earlier) {
    @tracks.get(ended.table_name) is some(later)
      and later == Track {
        ..earlier,
        is_busy: false,
        missed_latest_connection: earlier.missed_latest_connection and not was_answered,
        turns: Turns {
          ..earlier.turns,
          first_tries: later.turns.first_tries,
          has_just_failed: false,
        },
      }
  }

  match outcome {
    :cut => @end_cut(ended, now)
    :withdrawn => @end_withdrawn(ended)
    :recalled(was_answered) => @end_recalled(ended, was_answered)
    :failed => @end_failed(ended, ledger, now)
    :unreachable => @end_unreachable(ended, ledger, now)
  }

  @track_of(ended).is_busy = false
  if edit @record_if_latest(ended) is some(record) { record.running_on = none }
}

fn Schedule.end_cut(edit self, ended: Assignment, now: MonotonicTime) {
  edit track = @track_of(ended)
  track.missed_latest_connection = false
  track.pauses.start_afresh()
  track.turns.note_cut(ended.job, now)
}

fn Schedule.end_withdrawn(edit self, ended: Assignment) {
  edit track = @track_of(ended)
  track.missed_latest_connection = false
  track.pauses.start_afresh()
  track.turns.note_try(ended.job, uses_turn: ended.is_turn)
}

fn Schedule.end_recalled(edit self, ended: Assignment, was_answered: Bool) {
  @keep_overdue(ended)
  edit track = @track_of(ended)
  if was_answered { track.missed_latest_connection = false }

  // A recalled job counts too, or a stream of them could keep a failed job waiting for good.
  track.turns.note_try(ended.job, uses_turn: false)
}

fn Schedule.end_failed(edit self, ended: Assignment, ledger: Ledger, now: MonotonicTime) {
  @note_setback(ended, ledger)
  edit track = @track_of(ended)
  track.missed_latest_connection = false
  track.pauses.missed_connections = 0
  track.turns.note_try(ended.job, uses_turn: ended.is_turn, has_failed: true)

  // A rush drops the failure, but the table still rests.
  if ended.was_rushed_since(ledger) {
    track.pauses.rest(now, times_failed: 1)
  } else {
    track.pauses.rest_after_failure(ended.job, now)
    track.turns.yielding_since[ended.job] = now
  }
}

fn Schedule.end_unreachable(edit self, ended: Assignment, ledger: Ledger, now: MonotonicTime) {
  @note_setback(ended, ledger)
  @keep_overdue(ended)
  edit track = @track_of(ended)
  track.missed_latest_connection = true
  track.pauses.rest_after_missed_connection(now)
}

fn Schedule.note_setback(edit self, ended: Assignment, ledger: Ledger) {
  // There may be no `catch_up` until the pause is over. By then, rushes from before this try ended
  // would be taken for ones that came in the pause.
  @forgive_rushed_jobs(ledger)
  @start_waits(ledger)

  if ended.was_rushed_since(ledger) { return }
  @setback_count += 1
  @track_of(ended).latest_setbacks[ended.job] = @setback_count
}

// A job that was overdue is still owed its try.
fn Schedule.keep_overdue(edit self, ended: Assignment) {
  if ended.overdue_since is some(since) and edit @record_if_latest(ended) is some(record) {
    record.waiting_since = since
  }
}

// Returns the job's record, unless the job has been closed or tried again since this try began.
fn Schedule.record_if_latest(self, ended: Assignment) -> edit JobRecord? {
  edit record = @jobs.get(ended.job) else return none
  if record.running_on == ended.table_name { record } else { none }
}

fn Schedule.track_of(self, assignment: Assignment) -> edit Track {
  @tracks.get(assignment.table_name) else panic("only known tables are picked")
}

fn Assignment.was_rushed_since(self, ledger: Ledger) -> Bool {
  ledger.jobs.get(@job) is some(job) and job.last_rush > @last_rush
}
