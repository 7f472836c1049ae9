// Decides which job goes to which table, and how long a table rests after a failure.
import ./ledger { Ledger, Name, Route, RushCount, allows }

// The pause doubles with each repeated failure, at most this many times.
const max_doublings = 5

// If new jobs kept arriving and none was cut, a failed job would never get a turn. So once this
// many have gone ahead in vain, the next arrival gives one.
const tries_before_extra_turn = 100

// If rushes kept coming, a job's place would never come up again. So once this many have come since
// its last try, it's overdue, and goes first.
const rushes_before_overdue = 100

pub data Assignment {
  job: Name,
  table_name: Name,
  // The job has failed on this table, and has regained its place for one try.
  is_turn: Bool = false,
  // If the job is overdue, this is the count of rushes at which its wait began.
  overdue_since: RushCount? = none,
  // The job's latest rush when this try began.
  last_rush: RushCount = 0,
}

// How an attempt ended, as far as retries are concerned.
pub type Outcome =
  | cut                           // The cut may have begun.
  | withdrawn                     // The job was canceled, or the worker is shutting down.
  | recalled(was_answered: Bool)  // An operator ruled this table out, which is no failure.
  | failed                        // The table answered, but this job didn't get as far as starting.
  | unreachable                   // The table didn't answer, which says nothing about the job.

// None of this is saved, so a new worker gives every table a fresh chance.
type Track {
  is_busy: Bool = false,
  rests_until: MonotonicTime? = none,
  // This sets the pause. A recalled try leaves it alone, even if the table answered.
  missed_connections: Size = 0,
  missed_latest_connection: Bool = false,
  // The number of each open job's latest setback here, which is a try that failed or went
  // unanswered.
  setbacks: Map<Name, Size> = Map(),
  // How often each job has failed here since the pauses last started afresh.
  failures: Map<Name, Size> = Map(),
  // When each open job last failed here, unless the table has started it since.
  failed_at: Map<Name, MonotonicTime> = Map(),
  // Until it's taken, there's a turn for one of the jobs that had failed by this time.
  turn_given_at: MonotonicTime? = none,
  // How many jobs have had their first try here since a turn was last given.
  first_tries: Size = 0,
  // The latest try here, apart from missed connections, was a turn that failed.
  has_turn_just_failed: Bool = false,
}

// What a job has against a table, the weightiest first: the number of its latest setback there, how
// many queued jobs name the table, and whether the table missed its latest connection.
type Drawbacks = (Int, Int, Bool)

pub type Schedule {
  tracks: Map<Name, Track>,
  first_pause: Duration,
  // Setbacks are numbered from 1, across all the tables.
  setback_count: Size = 0,
  // For each job that's waiting to be tried again, the count of rushes when it came back.
  waiting_since: Map<Name, RushCount> = Map(),
  // The table of each job's latest try, until that ends. A recalled try may end after the next.
  running_on: Map<Name, Name> = Map(),
  // Each job's latest rush. Nothing is on record against it from a try that began before that.
  known_rushes: Map<Name, RushCount> = Map(),
  known_routes: Map<Name, Route?> = Map(),
}

pub fn Schedule.new(table_names: [Name], first_pause: Duration) -> Schedule {
  Schedule { tracks: Map.of(table_names, name => (name, Track {})), first_pause }
}

pub fn Schedule.has_idle_table(self, now: MonotonicTime) -> Bool {
  @tracks.any((_, track) => track.is_idle(now))
}

// Takes note of arrivals and rushes, and forgets the jobs that have left the ledger.
pub fn Schedule.catch_up(edit self, ledger: Ledger, now: MonotonicTime) {
  @note_rushes(ledger)
  changed = ledger.jobs.filter(
    (name, job) => not (@known_routes.get(name) is some(known) and known == job.route)
  )
  for table_name, edit track in @tracks {
    track.failed_at.retain((name, _) => ledger.jobs.has(name))
    track.setbacks.retain((name, _) => ledger.jobs.has(name))

    // A job arrives at a table when that may first cut it.
    has_new_jobs = changed.any((name, job) => {
      allows(job.route, table_name)
        and not (@known_routes.get(name) is some(known) and allows(known, table_name))
    })

    if has_new_jobs and track.first_tries >= tries_before_extra_turn { track.give_turn(now) }
  }

  if not changed.is_empty() {
    @known_routes = Map.of_pairs(ledger.jobs.map((name, job) => (name, job.route)))
  }
}

// Clears the record of each job that has been rushed, and starts counting rushes for each that has
// come back to the queue.
pub fn Schedule.note_rushes(edit self, ledger: Ledger) {
  // A rush ends no pause, and frees no table.
  claim every table_name, earlier in old @tracks {
    @tracks.get(table_name) is some(later)
      and later.rests_until == earlier.rests_until
      and later.is_busy == earlier.is_busy
  }

  @known_rushes.retain((name, _) => ledger.jobs.has(name))
  @waiting_since.retain((name, _) => ledger.jobs.has(name))
  for name, job in ledger.jobs {
    if job.last_rush != (@known_rushes.get(name) else 0) {
      @known_rushes[name] = job.last_rush
      for _, edit track in @tracks { track.forgive(name) }
    }

    if job.has_come_back() and not @waiting_since.has(name) {
      @waiting_since[name] = ledger.rush_count
    }
  }
}

// Returns them with the most rushes since their last try first, and on a tie the oldest. By age
// alone, one that's rushed often enough would always be ahead of the rest.
fn Schedule.overdue_jobs(self, ledger: Ledger) -> List<Name> {
  claim every name in result { @has_waited_100_rushes(ledger, name) }

  ledger.jobs.keys()
    .filter(name => {
      @waiting_since.get(name) is some(since) and ledger.rush_count - since >= rushes_before_overdue
    })
    .sorted_by(name => @waiting_since[name])
}

// Each free table has a next job. The most overdue of those, or else the oldest, takes the table
// that it prefers. But one that would rather have another job's table chooses last, since that job
// may leave it free.
pub fn Schedule.pick(self, ledger: Ledger, now: MonotonicTime) -> Assignment? {
  claim if result is some(picked) {
    ledger.stage_of(picked.job) == :queued
      and ledger.is_table_free(picked.table_name)
      and ledger.may_cut(picked.table_name, picked.job)
  }

  // A table that's busy or resting isn't picked.
  claim if result is some(picked) {
    @tracks.get(picked.table_name) is some(track) and track.is_idle(now)
  }

  // No job is kept waiting while a table could take it.
  claim if result is none {
    every table_name, track in @tracks {
      every _, job in ledger.jobs {
        not (job.stage is :queued
          and allows(job.route, table_name)
          and track.is_idle(now)
          and ledger.is_table_free(table_name)
          and not ledger.disabled.has(table_name))
      }
    }
  }

  claim if result is some(picked) { @respects_turns(ledger, picked) }
  claim if result is some(picked) { @respects_order(ledger, picked) }

  waiting = ledger.waiting_counts()
  all_overdue = @overdue_jobs(ledger)
  var best: ((Bool, Int, Int, Drawbacks), Assignment)? = none
  for table_name, track in @tracks {
    invariant if best is some((_, picked)) { @respects_turns(ledger, picked) }
    invariant if best is some((_, picked)) { @respects_order(ledger, picked) }

    if not track.is_idle(now) or not ledger.is_table_free(table_name) { continue }
    queued = ledger.jobs.keys()
      .filter(name => ledger.stage_of(name) == :queued and ledger.may_cut(table_name, name))
    overdue = all_overdue.filter(
      name => ledger.stage_of(name) == :queued and ledger.may_cut(table_name, name)
    )
    turn = track.whose_turn(queued, overdue)
    job = track.next_job(queued, overdue, turn) else continue
    place = ledger.jobs.position(job) else panic("a queued job is in the ledger")

    // The job may count itself, since it names either all of the tables that may cut it or none.
    drawbacks = track.drawbacks(job, waiting.get(table_name) else 0)
    prefers_another = @tracks.any((name, other) => {
      other.drawbacks(job, waiting.get(name) else 0) < drawbacks
        and other.is_idle(now)
        and ledger.may_cut(name, job)
        and ledger.is_table_free(name)
    })

    rank = (prefers_another, all_overdue.find(job) else all_overdue.size, place, drawbacks)
    if best is some((lowest, _)) and lowest <= rank { continue }
    overdue_since = if overdue.has(job) { @waiting_since.get(job) } else { none }
    last_rush = ledger.jobs.value_at(place).last_rush
    best = (rank, Assignment { job, table_name, is_turn: job == turn, overdue_since, last_rush })
  }

  best.map(((_, assignment)) => assignment)
}

// A job that has failed on the table only goes ahead of one that hasn't by taking a turn.
spec fn Schedule.respects_turns(self, ledger: Ledger, picked: Assignment) -> Bool {
  track = @tracks.get(picked.table_name) else return false
  if picked.is_turn {
    track.turn_given_at is not none
      or (@has_waited_100_rushes(ledger, picked.job) and not track.has_turn_just_failed)
  } else {
    not track.failed_at.has(picked.job) or every name, job in ledger.jobs {
      job.stage is not :queued
        or not allows(job.route, picked.table_name)
        or track.failed_at.has(name)
    }
  }
}

// It takes 100 rushes for a job to go ahead of an older one that hasn't failed on the table.
spec fn Schedule.respects_order(self, ledger: Ledger, picked: Assignment) -> Bool {
  track = @tracks.get(picked.table_name) else return false
  place = ledger.jobs.position(picked.job) else return false
  @has_waited_100_rushes(ledger, picked.job) or every name in ledger.jobs.keys()[..place] {
    ledger.stage_of(name) != :queued
      or not ledger.may_cut(picked.table_name, name)
      or track.failed_at.has(name)
  }
}

spec fn Schedule.has_waited_100_rushes(self, ledger: Ledger, job: Name) -> Bool {
  @waiting_since.get(job) is some(since) and ledger.rush_count - since >= 100
}

// A table is busy until its attempt ends, even if its job is canceled and leaves it in the ledger.
pub fn Schedule.begin(edit self, assignment: Assignment) {
  edit track = @tracks.get(assignment.table_name) else panic("only known tables are picked")
  track.is_busy = true
  @running_on[assignment.job] = assignment.table_name
  @waiting_since.swap_remove(assignment.job)
}

pub fn Schedule.end(edit self, assignment: Assignment, outcome: Outcome, now: MonotonicTime) {
  // A cut gives a turn, and a turn is for one try that the table answers and that isn't recalled.
  spec was = (old @tracks).get(assignment.table_name)
  claim if was is some(earlier) and @tracks.get(assignment.table_name) is some(later) {
    if outcome is :cut {
      later.turn_given_at == now
    } else if assignment.is_turn and outcome is not (:unreachable | :recalled(_)) {
      later.turn_given_at is none
    } else {
      later.turn_given_at == earlier.turn_given_at
    }
  }

  // A recall frees the table, and is held against neither it nor the job.
  claim if outcome is :recalled(was_answered) and was is some(earlier) {
    @tracks.get(assignment.table_name) is some(later)
      and later == Track {
        ..earlier,
        is_busy: false,
        missed_latest_connection: earlier.missed_latest_connection and not was_answered,
        first_tries: later.first_tries,
        has_turn_just_failed: false,
      }
  }

  edit track = @tracks.get(assignment.table_name) else panic("only known tables are picked")
  track.is_busy = false
  if outcome is not :recalled(false) { track.missed_latest_connection = outcome is :unreachable }

  was_rushed = @known_rushes.get(assignment.job) is some(latest) and latest > assignment.last_rush
  if outcome is :failed | :unreachable and not was_rushed {
    @setback_count += 1
    track.setbacks[assignment.job] = @setback_count
  }

  if outcome is not :unreachable {
    if assignment.is_turn and outcome is not :recalled(_) { track.turn_given_at = none }
    track.has_turn_just_failed = assignment.is_turn and outcome is :failed

    // A recalled job counts too, or a stream of them could keep a failed job waiting for good.
    if not track.failed_at.has(assignment.job) { track.first_tries += 1 }
  }

  if @running_on.get(assignment.job) == assignment.table_name {
    @running_on.swap_remove(assignment.job)
    if outcome is :unreachable | :recalled(_) and assignment.overdue_since is some(since) {
      @waiting_since[assignment.job] = since  // It's still owed its try.
    }
  }

  times_failed = match outcome {
    :cut => {
      track.failed_at.swap_remove(assignment.job)
      track.give_turn(now)
      return track.start_afresh()
    }
    :withdrawn => return track.start_afresh()
    :recalled(_) => return
    :unreachable => {
      track.missed_connections += 1
      track.missed_connections
    }
    // The table still rests, as after a first failure.
    :failed if was_rushed => {
      track.missed_connections = 0
      1
    }
    :failed => {
      track.missed_connections = 0
      track.failed_at[assignment.job] = now
      edit count = track.failures.get_or_insert(assignment.job, 0)
      count += 1
      count
    }
  }

  track.rests_until = now + @first_pause * 2.pow(min(times_failed - 1, max_doublings))
}

fn Track.give_turn(edit self, now: MonotonicTime) {
  @turn_given_at = now
  @first_tries = 0
}

fn Track.forgive(edit self, job: Name) {
  @setbacks.swap_remove(job)
  @failures.swap_remove(job)
  @failed_at.swap_remove(job)
}

fn Track.start_afresh(edit self) {
  @missed_connections = 0
  @failures.clear()
}

fn Track.is_idle(self, now: MonotonicTime) -> Bool {
  not @is_busy and not (@rests_until is some(end) and now < end)
}

// Returns the job that regains its place, if there's a turn to take.
fn Track.whose_turn(self, queued: [Name], overdue: [Name]) -> Name? {
  // An overdue job needn't wait for a cut, but several that are refused mustn't idle the table.
  if not @has_turn_just_failed and overdue.first_where(job => @failed_at.has(job)) is some(job) {
    return job
  }

  given_at = try @turn_given_at
  waiting = queued.filter(job => @failed_at.get(job) is some(time) and time < given_at)
  waiting.min_by(job => @failed_at[job])
}

fn Track.next_job(self, queued: [Name], overdue: [Name], turn: Name?) -> Name? {
  if overdue.first_where(job => not @failed_at.has(job) or job == turn) is some(job) {
    job
  } else if queued.all(job => @failed_at.has(job)) {
    queued.min_by(job => @failures.get(job) else 0)
  } else {
    queued.first_where(job => not @failed_at.has(job) or job == turn)
  }
}

fn Track.drawbacks(self, job: Name, demand: Int) -> Drawbacks {
  (@setbacks.get(job) else 0, demand, @missed_latest_connection)
}
