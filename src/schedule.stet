// Decides which job goes to which table, and how long a table rests after a failure.
part track

import ./ledger { Ledger, Name, Route, RushCount, allows }

// If rushes kept coming, a job's place would never come up again. So once this many have come since
// its last try, it's overdue, and goes first.
const rushes_before_overdue = 100

pub data Assignment {
  job: Name,
  table_name: Name,
  // The job has failed on this table, and has regained its place for one try.
  is_turn: Bool = false,
  // If the job is overdue, this is the count of rushes at which its wait began.
  overdue_since: RushCount? = none,
  // The job's latest rush when this try began.
  last_rush: RushCount = 0,
}

// How an attempt ended, as far as retries are concerned.
pub type Outcome =
  | cut                           // The cut may have begun.
  | withdrawn                     // The job was canceled, or the worker is shutting down.
  | recalled(was_answered: Bool)  // An operator ruled this table out, which is no failure.
  | failed                        // The table answered, but this job didn't get as far as starting.
  | unreachable                   // The table didn't answer, which says nothing about the job.

// What a job has against a table, the weightiest first: the number of its latest setback there, how
// many queued jobs name the table, and whether the table missed its latest connection.
type Drawbacks = (Int, Int, Bool)

// None of this is saved, so a new worker gives every table a fresh chance.
pub type Schedule {
  tracks: Map<Name, Track>,
  // Setbacks are numbered from 1, across all the tables.
  setback_count: Size = 0,
  // For each job that's waiting to be tried again, the count of rushes when it came back.
  waiting_since: Map<Name, RushCount> = Map(),
  // The table of each job's latest try, until that ends. A recalled try may end after the next.
  running_on: Map<Name, Name> = Map(),
  // Each job's latest rush. Nothing is on record against it from a try that began before that.
  known_rushes: Map<Name, RushCount> = Map(),
  known_routes: Map<Name, Route?> = Map(),
}

pub fn Schedule.new(table_names: [Name], first_pause: Duration) -> Schedule {
  track = Track { pauses: Pauses { first: first_pause } }
  Schedule { tracks: Map.of(table_names, name => (name, track)) }
}

pub fn Schedule.has_idle_table(self, now: MonotonicTime) -> Bool {
  @tracks.any((_, track) => track.is_idle(now))
}

// Takes note of arrivals and rushes, and forgets the jobs that have left the ledger.
pub fn Schedule.catch_up(edit self, ledger: Ledger, now: MonotonicTime) {
  @note_rushes(ledger)
  changed = ledger.jobs.filter(
    (name, job) => not (@known_routes.get(name) is some(known) and known == job.route)
  )
  for table_name, edit track in @tracks {
    track.turns.yielding_since.retain((name, _) => ledger.jobs.has(name))
    track.latest_setbacks.retain((name, _) => ledger.jobs.has(name))

    // A job arrives at a table when that may first cut it.
    has_new_jobs = changed.any((name, job) => {
      allows(job.route, table_name)
        and not (@known_routes.get(name) is some(known) and allows(known, table_name))
    })

    if has_new_jobs { track.turns.note_arrival(now) }
  }

  if not changed.is_empty() {
    @known_routes = Map.of_pairs(ledger.jobs.map((name, job) => (name, job.route)))
  }
}

// Clears the record of each job that has been rushed, and starts counting rushes for each that has
// come back to the queue.
fn Schedule.note_rushes(edit self, ledger: Ledger) {
  // A rush ends no pause, and frees no table.
  claim every table_name, earlier in old @tracks {
    @tracks.get(table_name) is some(later)
      and later.pauses.rests_until == earlier.pauses.rests_until
      and later.is_busy == earlier.is_busy
  }

  @known_rushes.retain((name, _) => ledger.jobs.has(name))
  @waiting_since.retain((name, _) => ledger.jobs.has(name))
  for name, job in ledger.jobs {
    if job.last_rush != (@known_rushes.get(name) else 0) {
      @known_rushes[name] = job.last_rush
      for _, edit track in @tracks { track.forgive(name) }
    }

    if job.has_come_back() and not @waiting_since.has(name) {
      @waiting_since[name] = ledger.rush_count
    }
  }
}

// Returns them with the most rushes since their last try first, and on a tie the oldest. By age
// alone, one that's rushed often enough would always be ahead of the rest.
fn Schedule.overdue_jobs(self, ledger: Ledger) -> List<Name> {
  claim every name in result { @has_waited_100_rushes(ledger, name) }

  ledger.jobs.keys()
    .filter(name => {
      @waiting_since.get(name) is some(since) and ledger.rush_count - since >= rushes_before_overdue
    })
    .sorted_by(name => @waiting_since[name])
}

// Each free table has a next job. The most overdue of those, or else the oldest, takes the table
// that it prefers. But one that would rather have another job's table chooses last, since that job
// may leave it free.
pub fn Schedule.pick(self, ledger: Ledger, now: MonotonicTime) -> Assignment? {
  claim if result is some(picked) {
    ledger.stage_of(picked.job) == :queued
      and ledger.is_table_free(picked.table_name)
      and ledger.may_cut(picked.table_name, picked.job)
  }

  // A table that's busy or resting isn't picked.
  claim if result is some(picked) {
    @tracks.get(picked.table_name) is some(track) and track.is_idle(now)
  }

  // No job is kept waiting while a table could take it.
  claim if result is none {
    every table_name, track in @tracks {
      every _, job in ledger.jobs {
        not (job.stage is :queued
          and allows(job.route, table_name)
          and track.is_idle(now)
          and ledger.is_table_free(table_name)
          and not ledger.disabled.has(table_name))
      }
    }
  }

  claim if result is some(picked) { @respects_turns(ledger, picked) }
  claim if result is some(picked) { @respects_order(ledger, picked) }

  waiting = ledger.waiting_counts()
  all_overdue = @overdue_jobs(ledger)
  var best: ((Bool, Int, Int, Drawbacks), Assignment)? = none
  for table_name, track in @tracks {
    invariant if best is some((_, picked)) { @respects_turns(ledger, picked) }
    invariant if best is some((_, picked)) { @respects_order(ledger, picked) }

    if not track.is_idle(now) or not ledger.is_table_free(table_name) { continue }
    queued = ledger.jobs.keys()
      .filter(name => ledger.stage_of(name) == :queued and ledger.may_cut(table_name, name))
    overdue = all_overdue.filter(
      name => ledger.stage_of(name) == :queued and ledger.may_cut(table_name, name)
    )
    turn = track.turns.whose_turn(queued, overdue)
    job = track.next_job(queued, overdue, turn) else continue
    place = ledger.jobs.position(job) else panic("a queued job is in the ledger")

    // The job may count itself, since it names either all of the tables that may cut it or none.
    drawbacks = track.drawbacks(job, waiting.get(table_name) else 0)
    prefers_another = @tracks.any((name, other) => {
      other.drawbacks(job, waiting.get(name) else 0) < drawbacks
        and other.is_idle(now)
        and ledger.may_cut(name, job)
        and ledger.is_table_free(name)
    })

    rank = (prefers_another, all_overdue.find(job) else all_overdue.size, place, drawbacks)
    if best is some((lowest, _)) and lowest <= rank { continue }
    overdue_since = if overdue.has(job) { @waiting_since.get(job) } else { none }
    last_rush = ledger.jobs.value_at(place).last_rush
    best = (rank, Assignment { job, table_name, is_turn: job == turn, overdue_since, last_rush })
  }

  best.map(((_, assignment)) => assignment)
}

// A job that has failed on the table only goes ahead of one that hasn't by taking a turn.
spec fn Schedule.respects_turns(self, ledger: Ledger, picked: Assignment) -> Bool {
  track = @tracks.get(picked.table_name) else return false
  if picked.is_turn {
    track.turns.given_at is not none
      or (@has_waited_100_rushes(ledger, picked.job) and not track.turns.has_just_failed)
  } else {
    not track.turns.yielding_since.has(picked.job) or every name, job in ledger.jobs {
      job.stage is not :queued
        or not allows(job.route, picked.table_name)
        or track.turns.yielding_since.has(name)
    }
  }
}

// It takes 100 rushes for a job to go ahead of an older one that hasn't failed on the table.
spec fn Schedule.respects_order(self, ledger: Ledger, picked: Assignment) -> Bool {
  track = @tracks.get(picked.table_name) else return false
  place = ledger.jobs.position(picked.job) else return false
  @has_waited_100_rushes(ledger, picked.job) or every name in ledger.jobs.keys()[..place] {
    ledger.stage_of(name) != :queued
      or not ledger.may_cut(picked.table_name, name)
      or track.turns.yielding_since.has(name)
  }
}

spec fn Schedule.has_waited_100_rushes(self, ledger: Ledger, job: Name) -> Bool {
  @waiting_since.get(job) is some(since) and ledger.rush_count - since >= 100
}

// A table is busy until its attempt ends, even if its job is canceled and leaves it in the ledger.
pub fn Schedule.begin(edit self, assignment: Assignment) {
  edit track = @tracks.get(assignment.table_name) else panic("only known tables are picked")
  track.is_busy = true
  @running_on[assignment.job] = assignment.table_name
  @waiting_since.swap_remove(assignment.job)
}

pub fn Schedule.end(
  edit self,
  ended: Assignment,
  outcome: Outcome,
  ledger: Ledger,
  now: MonotonicTime,
) {
  // A cut gives a turn, and a turn is for one try that the table answers and that isn't recalled.
  spec was = (old @tracks).get(ended.table_name)
  claim if was is some(earlier) and @tracks.get(ended.table_name) is some(later) {
    if outcome is :cut {
      later.turns.given_at == now
    } else if ended.is_turn and outcome is not (:unreachable | :recalled(_)) {
      later.turns.given_at is none
    } else {
      later.turns.given_at == earlier.turns.given_at
    }
  }

  // A recall frees the table, and is held against neither it nor the job.
  claim if outcome is :recalled(was_answered) and was is some(earlier) {
    @tracks.get(ended.table_name) is some(later)
      and later == Track {
        ..earlier,
        is_busy: false,
        missed_latest_connection: earlier.missed_latest_connection and not was_answered,
        turns: Turns {
          ..earlier.turns,
          first_tries: later.turns.first_tries,
          has_just_failed: false,
        },
      }
  }

  match outcome {
    :cut => @end_cut(ended, now)
    :withdrawn => @end_withdrawn(ended)
    :recalled(was_answered) => @end_recalled(ended, was_answered)
    :failed => @end_failed(ended, ledger, now)
    :unreachable => @end_unreachable(ended, ledger, now)
  }

  @track_of(ended).is_busy = false
  if @running_on.get(ended.job) == ended.table_name { @running_on.swap_remove(ended.job) }
}

fn Schedule.end_cut(edit self, ended: Assignment, now: MonotonicTime) {
  edit track = @track_of(ended)
  track.missed_latest_connection = false
  track.pauses.start_afresh()
  track.turns.note_cut(ended.job, now)
}

fn Schedule.end_withdrawn(edit self, ended: Assignment) {
  edit track = @track_of(ended)
  track.missed_latest_connection = false
  track.pauses.start_afresh()
  track.turns.note_try(ended.job, uses_turn: ended.is_turn)
}

fn Schedule.end_recalled(edit self, ended: Assignment, was_answered: Bool) {
  @keep_overdue(ended)
  edit track = @track_of(ended)
  if was_answered { track.missed_latest_connection = false }

  // A recalled job counts too, or a stream of them could keep a failed job waiting for good.
  track.turns.note_try(ended.job, uses_turn: false)
}

fn Schedule.end_failed(edit self, ended: Assignment, ledger: Ledger, now: MonotonicTime) {
  @note_setback(ended, ledger)
  edit track = @track_of(ended)
  track.missed_latest_connection = false
  track.pauses.missed_connections = 0
  track.turns.note_try(ended.job, uses_turn: ended.is_turn, has_failed: true)

  // A rush drops the failure, but the table still rests.
  if ended.was_rushed_since(ledger) {
    track.pauses.rest(now, times_failed: 1)
  } else {
    track.pauses.rest_after_failure(ended.job, now)
    track.turns.yielding_since[ended.job] = now
  }
}

fn Schedule.end_unreachable(edit self, ended: Assignment, ledger: Ledger, now: MonotonicTime) {
  @note_setback(ended, ledger)
  @keep_overdue(ended)
  edit track = @track_of(ended)
  track.missed_latest_connection = true
  track.pauses.rest_after_missed_connection(now)
}

fn Schedule.note_setback(edit self, ended: Assignment, ledger: Ledger) {
  // There may be no `catch_up` until the pause is over. By then, rushes from before this try ended
  // would be taken for ones that came in the pause.
  @note_rushes(ledger)

  if ended.was_rushed_since(ledger) { return }
  @setback_count += 1
  @track_of(ended).latest_setbacks[ended.job] = @setback_count
}

// A job that was overdue is still owed its try, unless it has had another since this one began.
fn Schedule.keep_overdue(edit self, ended: Assignment) {
  if @running_on.get(ended.job) == ended.table_name and ended.overdue_since is some(since) {
    @waiting_since[ended.job] = since
  }
}

fn Schedule.track_of(self, assignment: Assignment) -> edit Track {
  @tracks.get(assignment.table_name) else panic("only known tables are picked")
}

fn Assignment.was_rushed_since(self, ledger: Ledger) -> Bool {
  ledger.jobs.get(@job) is some(job) and job.last_rush > @last_rush
}
