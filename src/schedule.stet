// Decides which job goes to which table, and how long a table rests after a failure.
import ./ledger { Ledger, Name }

// The pause doubles with each repeated failure, at most this many times.
const max_doublings = 5

pub data Assignment { job: Name, table_name: Name }

// How an attempt ended, as far as retries are concerned.
pub type Outcome =
  | no_retry     // The cut began, or the job was withdrawn.
  | failed       // The table answered, but this job didn't get as far as starting.
  | unreachable  // The table didn't answer, which says nothing about the job.

// None of this is saved, so a new worker gives every table a fresh chance.
type Track {
  is_busy: Bool = false,
  rests_until: MonotonicTime? = none,
  missed_connections: Size = 0,
  // How often each job has failed here since the table's last cut.
  failures: Map<Name, Size> = Map(),
}

pub type Schedule { tracks: Map<Name, Track>, first_pause: Duration }

pub fn Schedule.new(table_names: [Name], first_pause: Duration) -> Schedule {
  Schedule { tracks: Map.of(table_names, name => (name, Track {})), first_pause }
}

pub fn Schedule.has_idle_table(self, now: MonotonicTime) -> Bool {
  @tracks.any((_, track) => track.is_idle(now))
}

// Picks the job and the table with the fewest setbacks, and on a tie the oldest job. So a job that
// failed prefers another table, and one that a table keeps refusing doesn't block the rest.
pub fn Schedule.pick(self, ledger: Ledger, now: MonotonicTime) -> Assignment? {
  claim if result is some(picked) {
    ledger.stage_of(picked.job) == :queued and ledger.is_table_free(picked.table_name)
  }

  // A table that's busy or resting isn't picked.
  claim if result is some(picked) {
    @tracks.get(picked.table_name) is some(track) and track.is_idle(now)
  }

  // No job is kept waiting while a table could take it.
  claim if result is none {
    every table_name, track in @tracks {
      every _, job in ledger.jobs {
        not (job.stage is :queued and track.is_idle(now) and ledger.is_table_free(table_name))
      }
    }
  }

  var best: (Int, Assignment)? = none
  for table_name, track in @tracks {
    if not track.is_idle(now) or not ledger.is_table_free(table_name) { continue }
    for name, job in ledger.jobs {
      if job.stage is not :queued { continue }
      setbacks = track.setbacks(name)
      if best is some((fewest, _)) and fewest <= setbacks { continue }
      best = (setbacks, Assignment { job: name, table_name })
    }
  }

  best.map(((_, assignment)) => assignment)
}

// A table is busy until its attempt ends, even if its job is canceled and leaves it in the ledger.
pub fn Schedule.begin(edit self, assignment: Assignment) {
  edit track = @tracks.get(assignment.table_name) else panic("only known tables are picked")
  track.is_busy = true
}

pub fn Schedule.end(edit self, assignment: Assignment, outcome: Outcome, now: MonotonicTime) {
  edit track = @tracks.get(assignment.table_name) else panic("only known tables are picked")
  times_failed = match outcome {
    :no_retry => {
      track = Track {}
      return
    }
    :unreachable => {
      track.missed_connections += 1
      track.missed_connections
    }
    :failed => {
      track.missed_connections = 0
      edit count = track.failures.get_or_insert(assignment.job, 0)
      count += 1
      count
    }
  }

  track.rests_until = now + @first_pause * 2.pow(min(times_failed - 1, max_doublings))
  track.is_busy = false
}

fn Track.is_idle(self, now: MonotonicTime) -> Bool {
  not @is_busy and not (@rests_until is some(end) and now < end)
}

fn Track.setbacks(self, job: Name) -> Int { @missed_connections + (@failures.get(job) else 0) }
