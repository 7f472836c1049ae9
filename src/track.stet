// What the schedule knows about one table.
part of schedule

// The pause doubles with each repeated failure, at most this many times.
const max_doublings = 5

// If new jobs kept arriving and none was cut, a failed job would never get a turn. So once this
// many have gone ahead in vain, the next arrival gives one.
const tries_before_extra_turn = 100

// A job's trouble on a table has three effects, which end at different times: the table rests
// (`pauses`), the job lets others pass there (`turns`), and it prefers other tables
// (`latest_setbacks`).
type Track {
  is_busy: Bool = false,
  pauses: Pauses,
  turns: Turns = Turns {},
  // The number of each open job's latest setback here, which is a try that failed or went
  // unanswered.
  latest_setbacks: Map<Name, Size> = Map(),
  missed_latest_connection: Bool = false,
}

// How long a table rests. Both counts are since the pauses last started afresh.
type Pauses {
  first: Duration,
  rests_until: MonotonicTime? = none,
  // A recalled try leaves this alone, even if the table answered.
  missed_connections: Size = 0,
  // A count outlives its job, which may be canceled during a try that then fails.
  failure_counts: Map<Name, Size> = Map(),
}

// Which jobs let others pass on a table, and when one of them regains its place.
type Turns {
  // A job yields from its latest failure here until the table starts it.
  yielding_since: Map<Name, MonotonicTime> = Map(),
  // Until it's taken, there's a turn for one of the jobs that had failed by this time.
  given_at: MonotonicTime? = none,
  // How many jobs have had their first try here since a turn was last given.
  first_tries: Size = 0,
  // The latest try here, apart from missed connections, was a turn that failed.
  has_just_failed: Bool = false,
}

fn Track.is_idle(self, now: MonotonicTime) -> Bool {
  not @is_busy and not (@pauses.rests_until is some(end) and now < end)
}

fn Track.next_job(self, queued: [Name], overdue: [Name], turn: Name?) -> Name? {
  yielding = @turns.yielding_since
  if overdue.first_where(job => not yielding.has(job) or job == turn) is some(job) {
    job
  } else if queued.all(job => yielding.has(job)) {
    queued.min_by(job => @pauses.failure_counts.get(job) else 0)
  } else {
    queued.first_where(job => not yielding.has(job) or job == turn)
  }
}

fn Track.forgive(edit self, job: Name) {
  @pauses.failure_counts.swap_remove(job)
  @turns.yielding_since.swap_remove(job)
  @latest_setbacks.swap_remove(job)
}

fn Pauses.rest_after_failure(edit self, job: Name, now: MonotonicTime) {
  edit count = @failure_counts.get_or_insert(job, 0)
  count += 1
  @rest(now, times_failed: count)
}

fn Pauses.rest_after_missed_connection(edit self, now: MonotonicTime) {
  @missed_connections += 1
  @rest(now, @missed_connections)
}

fn Pauses.rest(edit self, now: MonotonicTime, times_failed: Int) {
  require times_failed >= 1

  @rests_until = now + @first * 2.pow(min(times_failed - 1, max_doublings))
}

fn Pauses.start_afresh(edit self) {
  @missed_connections = 0
  @failure_counts.clear()
}

fn Turns.note_cut(edit self, job: Name, now: MonotonicTime) {
  @yielding_since.swap_remove(job)
  @has_just_failed = false
  @give(now)
}

// Takes note of a try that failed, or that was withdrawn or recalled.
fn Turns.note_try(edit self, job: Name, uses_turn: Bool, has_failed: Bool = false) {
  if uses_turn { @given_at = none }
  @has_just_failed = uses_turn and has_failed
  if not @yielding_since.has(job) { @first_tries += 1 }
}

fn Turns.note_arrival(edit self, now: MonotonicTime) {
  if @first_tries >= tries_before_extra_turn { @give(now) }
}

fn Turns.give(edit self, now: MonotonicTime) {
  @given_at = now
  @first_tries = 0
}

// Returns the job that regains its place, if there's a turn to take.
fn Turns.whose_turn(self, queued: [Name], overdue: [Name]) -> Name? {
  // An overdue job needn't wait for a cut, but several that are refused mustn't idle the table.
  if not @has_just_failed and overdue.first_where(job => @yielding_since.has(job)) is some(job) {
    return job
  }

  given_at = try @given_at
  waiting = queued.filter(job => @yielding_since.get(job) is some(time) and time < given_at)
  waiting.min_by(job => @yielding_since[job])
}
