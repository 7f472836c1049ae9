// The folder that the worker and the operator's commands share. It has:
//
//   ledger.json        the open jobs in order, their stages, and which tables are in service
//   instructions/JOB   a copy of each open job's cutting instructions
//   history/JOB        each finished or canceled job, so that the ledger doesn't grow over the years
//
// Its two locks are on folders, since people tend to delete a lock file that looks stale.
import crc
import error
import io
import json { Json }
import ./ledger { Event, Fingerprint, Job, Ledger, Name, Refusal, Route, Stage }
import ./schedule { Assignment }

// `opened` is the folder that the path led to at first.
pub type Spool { folder: Path, opened: io.Stat }

// Whatever loads or saves the ledger takes one of these, so it can't be called without the lock.
unique type LedgerLock { _held: io.Lock }

// Makes an empty spool, and fails if there's one already.
pub fn Spool.create(folder: Path) -> Spool {
  claim before Spool.save(spool, _, _) {
    last io.exists(path) returned false and path == spool.ledger_file()
  }

  io.make_folders("{folder}/instructions")
  spool = Spool { folder, opened: io.stat(folder) else fail io.error(folder, :missing) }
  lock = spool.lock_ledger()
  if io.exists(spool.ledger_file()) { fail error.other("{folder.display()} is a spool already") }

  // An empty ledger would forget the jobs that were open, and free the held tables.
  if not io.list_names("{folder}/instructions").is_empty() {
    fail error.other("{folder.display()} has lost its ledger, and still has jobs' instructions")
  }

  io.make_folders(spool.history_folder())
  spool.save(lock, Ledger.new())
  spool
}

// A missing ledger is never taken for an empty one, since a mistyped path or a disk that isn't
// mounted would then free the held tables.
pub fn Spool.open(folder: Path) -> Spool {
  if io.stat(folder) is some(opened) {
    spool = Spool { folder, opened }
    if io.exists(spool.ledger_file()) { return spool }
  }

  fail error.other("{folder.display()} isn't a spool (the command init makes one)")
}

// Makes this process the spool's only worker, for as long as it keeps the result.
pub fn Spool.take_over(self, table_names: [Name]) -> io.Lock {
  // No job is left in the last worker's hands.
  claim before Spool.save(_, _, saved) {
    every _, job in saved.jobs { job.stage is not (:sending(_) | :cutting(_)) }
  }

  claim before Spool.save(_, _, saved) {
    last Spool.load returned loaded and identical(saved, taken_over(loaded, table_names))
  }

  claim if succeeds { Spool.save returned _ }

  lock = @lock_ledger()
  var ledger = @load(lock)
  worker_lock = @try_worker_lock(lock) else fail error.other("another worker is using this spool")

  // The last worker may have ended only since the load.
  ledger.recover()
  ledger.begin_worker(table_names)
  @save(lock, ledger)
  worker_lock
}

pub fn Spool.read(self) -> Ledger {
  lock = @lock_ledger()
  @load(lock)
}

pub fn Spool.find(self, name: Name) -> Job? {
  lock = @lock_ledger()
  ledger = @load(lock)
  if ledger.jobs.get(name) is some(job) { job } else { @load_closed_job(lock, name) }
}

// Makes what has been read survive a power cut. It may have come from a save that was cut short
// after it had replaced the ledger.
pub fn Spool.sync(self) {
  claim never uses files except [io.sync_parent]

  io.sync_parent(@ledger_file())
}

pub fn Spool.submit(self, name: Name, instructions: [u8], route: Route?, is_rushed: Bool) {
  // Nothing is written for a name that the ledger or the history has.
  claim before io.save(_, _, _) {
    last Spool.load_closed_job(_, _, name) returned none
      and last Spool.load returned loaded
      and not loaded.jobs.has(name)
  }

  // The job's own file is on the disk first, and the ledger gains just this job.
  claim before Spool.save(_, _, saved) {
    is_written(@instructions_file(name), instructions)
      and saved.stage_of(name) == :queued
      and saved.jobs.get(name)?.instructions == fingerprint_of(instructions)
      and saved.jobs.get(name)?.route == route
      and last Spool.load returned loaded
      and has_same_tables(saved, loaded)
      and every other: Name {
        other == name or saved.jobs.get(other) == loaded.jobs.get(other)
      }
  }

  // It's first if it's rushed and otherwise last, and the others keep their order.
  claim before Spool.save(_, _, saved) {
    last Spool.load returned loaded
      and saved.jobs.keys()
        == if is_rushed { [name] + loaded.jobs.keys() } else { loaded.jobs.keys() + [name] }
  }

  claim if succeeds { Spool.save returned _ }

  // It removes nothing by itself.
  claim never uses files except [files.read, io.lock, io.save, Spool.save]

  fingerprint = fingerprint_of(instructions)
  lock = @lock_ledger()
  var ledger = @load(lock)
  if @load_closed_job(lock, name) is not none { fail Refusal.name_in_use }
  ledger.submit(name, fingerprint, route)
  if is_rushed { ledger.rush(name) }

  // The instructions go first, so that a crash can't leave a job without them.
  io.save(@instructions_file(name), instructions)
  @save(lock, ledger)
}

// Gives a table the job that `pick` chooses, if any.
pub fn Spool.assign(self, pick: fn(Ledger) -> Assignment?) -> Assignment? {
  // An assignment is only returned once it has been applied to the loaded ledger, and saved.
  claim before Ledger.apply(ledger, _, event) { is_loaded(ledger) and event is :assign(_) }
  claim before Spool.save(_, _, saved) { is_changed(saved) }
  claim if succeeds and result is some(assignment) {
    Ledger.apply(_, assignment.job, :assign(assignment.table_name)) returned _
      and Spool.save returned _
  }

  lock = @lock_ledger()
  var ledger = @load(lock)
  assignment = try pick(ledger)
  ledger.apply(assignment.job, :assign(assignment.table_name))
  @save(lock, ledger)
  assignment
}

// Returns the job as the event left it. If this returns, the event will survive a power cut.
pub fn Spool.record(self, name: Name, event: Event) -> ignorable Job {
  claim if succeeds {
    Ledger.apply(_, name, event) returned _ and Spool.save returned _
  }

  // What's saved is the loaded ledger, after this event and no other.
  claim before Ledger.apply(ledger, job, applied) {
    is_loaded(ledger) and job == name and applied == event
  }

  claim before Spool.save(_, _, saved) { is_changed(saved) }

  lock = @lock_ledger()
  var ledger = @load(lock)
  @refuse_if_in_history(lock, ledger, name)
  ledger.apply(name, event)
  changed = copy (ledger.jobs.get(name) else panic("an event leaves its job in the ledger"))
  @save(lock, ledger)
  changed
}

pub fn Spool.reroute(self, name: Name, route: Route?) {
  // What's saved is the loaded ledger, after this change and no other.
  claim before Ledger.reroute(ledger, job, given) {
    is_loaded(ledger) and job == name and given == route
  }

  claim before Spool.save(_, _, saved) {
    any Ledger.reroute(changed, _, _) returned _ { identical(changed, saved) }
  }

  claim if succeeds { Spool.save returned _ }

  lock = @lock_ledger()
  var ledger = @load(lock)
  @refuse_if_in_history(lock, ledger, name)
  ledger.reroute(name, route)
  @save(lock, ledger)
}

pub fn Spool.rush(self, name: Name) {
  claim before Ledger.rush(ledger, job) { is_loaded(ledger) and job == name }
  claim before Spool.save(_, _, saved) {
    any Ledger.rush(changed, _) returned _ { identical(changed, saved) }
  }

  claim if succeeds { Spool.save returned _ }

  lock = @lock_ledger()
  var ledger = @load(lock)
  @refuse_if_in_history(lock, ledger, name)
  ledger.rush(name)
  @save(lock, ledger)
}

// Returns the job that's still being cut there, if any.
pub fn Spool.disable(self, table_name: Name) -> Name? {
  claim before Ledger.disable(ledger, given) { is_loaded(ledger) and given == table_name }
  claim before Spool.save(_, _, saved) {
    any Ledger.disable(changed, _) returned _ { identical(changed, saved) }
  }

  claim if succeeds { Spool.save returned _ }

  lock = @lock_ledger()
  var ledger = @load(lock)
  ledger.disable(table_name)
  cutting = ledger.job_cutting_on(table_name)
  @save(lock, ledger)
  cutting
}

pub fn Spool.enable(self, table_name: Name) {
  claim before Ledger.enable(ledger, given) { is_loaded(ledger) and given == table_name }
  claim before Spool.save(_, _, saved) {
    any Ledger.enable(changed, _) returned _ { identical(changed, saved) }
  }

  claim if succeeds { Spool.save returned _ }

  lock = @lock_ledger()
  var ledger = @load(lock)
  ledger.enable(table_name)
  @save(lock, ledger)
}

// Fails unless they're the ones that were submitted, since damaged instructions ruin cloth too.
pub fn Spool.read_instructions(self, name: Name) -> List<u8> {
  // They come from this job's own file, and match the fingerprint that the ledger has for it.
  claim if succeeds {
    is_read(@instructions_file(name), result)
      and last Spool.load returned ledger
      and ledger.jobs.get(name)?.instructions == fingerprint_of(result)
  }

  instructions = io.read(@instructions_file(name))
  if @read().jobs.get(name)?.instructions != fingerprint_of(instructions) {
    fail error.other("they've changed since the job was submitted")
  }

  instructions
}

fn fingerprint_of(instructions: [u8]) -> Fingerprint {
  Fingerprint { size: instructions.size, checksum: crc.crc32(0, instructions) }
}

fn Spool.ledger_file(self) -> Path { "{@folder}/ledger.json" }

fn Spool.instructions_file(self, name: Name) -> Path { "{@folder}/instructions/{name}" }

fn Spool.history_folder(self) -> Path { "{@folder}/history" }

fn Spool.history_file(self, name: Name) -> Path { "{@history_folder()}/{name}" }

// The locks stay with a folder that's moved away, so they give no right to one in its place.
fn Spool.lock_ledger(self) -> LedgerLock {
  lock = io.lock("{@folder}/instructions/")
  if not (io.stat(@folder) is some(now) and now.is_same_file(@opened)) {
    fail error.other("{@folder.display()} was replaced while it was in use")
  }

  LedgerLock { _held: lock }
}

// This needs the ledger's lock, so that a command that looks for a worker can't be mistaken for
// one.
fn Spool.try_worker_lock(self, _lock: LedgerLock) -> io.Lock? {
  claim if succeeds and result is none { io.lock failed io.Error { reason: :busy, .. } }

  io.lock("{@folder}/", 0s) catch io.Error { reason: :busy, .. } { none }
}

// If no worker is running, any cut that one left behind is held, whoever is the first to look.
fn Spool.load(self, lock: LedgerLock) -> Ledger {
  // The result is what the file says, with every hold and every open job.
  claim before decode<Ledger, StagedJobs>(_, saved) { is_read(@ledger_file(), saved) }
  claim if succeeds {
    any decode<Ledger, StagedJobs>(_, _) returned read {
      every name, job in read.jobs {
        match job.stage {
          :cutting(table_name) =>
            result.stage_of(name) == job.stage or result.stage_of(name) == :held(table_name)
          :sending(_) => result.stage_of(name) == job.stage or result.stage_of(name) == :queued
          :queued | :held(_) | :finished | :canceled => result.jobs.get(name) == job
        }
      }
    }
  }

  // It has no job that the file lacks, and no hold is renumbered.
  claim if succeeds {
    any decode<Ledger, StagedJobs>(_, _) returned read {
      every name: Name {
        result.jobs.has(name) == read.jobs.has(name)
          and result.jobs.get(name)?.hold_number == read.jobs.get(name)?.hold_number
      }
    }
  }

  // It has the file's order, routes and tables.
  claim if succeeds {
    any decode<Ledger, StagedJobs>(_, _) returned read {
      result.jobs.keys() == read.jobs.keys()
        and has_same_tables(result, read)
        and every name, job in read.jobs {
          result.jobs.get(name) is some(loaded) and loaded.route == job.route
        }
    }
  }

  // Jobs are taken out of a worker's hands exactly when there's no worker.
  claim before Ledger.recover(_) { Spool.try_worker_lock returned some(_) }
  claim if succeeds { Ledger.recover called or Spool.try_worker_lock returned none }

  var ledger = decode<Ledger, StagedJobs>(@ledger_file(), io.read(@ledger_file()))
  if @try_worker_lock(lock) is not none { ledger.recover() }
  ledger
}

// The ledger would say that there's no such job.
fn Spool.refuse_if_in_history(self, lock: LedgerLock, ledger: Ledger, name: Name) {
  if not ledger.jobs.has(name) and @load_closed_job(lock, name) is some(closed) {
    fail Refusal.wrong_stage(closed.stage)
  }
}

// A job that this doesn't find may be submitted and cut, so any doubt has to be a failure.
fn Spool.load_closed_job(self, _lock: LedgerLock, name: Name) -> Job? {
  claim before io.read(path, _) { path == @history_file(name) }
  claim if succeeds and result is none {
    io.read never returned _
      and io.read failed io.Error { reason: :missing, .. }
      and io.exists returned true
  }

  saved = io.read(@history_file(name)) catch io.Error { reason: :missing, .. } {
    if not io.exists(@history_folder()) { fail error.other("the spool's history is missing") }
    return none
  }

  decode<Job, Staged>(@history_file(name), saved)
}

// A Job that has lost its stage would be read as queued, and the saved format can't give up that
// default. But the stage is always written, so a file has to fit one of these too.
data Staged { stage: Stage }
data StagedJobs { jobs: Map<Text, Staged> }

Staged is Json
StagedJobs is Json

fn decode<T: Json + Owned, Required: Json + Owned>(file: Path, saved: [u8]) -> T {
  {
    _ = json.decode<Required>(saved)
    json.decode_saved<T>(saved)
  } catch e {
    fail error.other("{file.display()} is damaged: {e}")
  }
}

// Saving the ledger is what makes a change count. A crash before that may leave a job in the
// history too, so the history only speaks for jobs that aren't in the ledger.
fn Spool.save(self, _lock: LedgerLock, take ledger: Ledger) {
  // Every open job is written as it is, and a closed one is only left out once it's in the history.
  claim before Spool.write_ledger(_, written) {
    every name, job in (old ledger).jobs {
      if job.stage is :finished | :canceled {
        Spool.write_closed_job(_, name, job) returned _
      } else {
        written.jobs.get(name) == job
      }
    }
  }

  claim before Spool.write_ledger(_, written) {
    every name, job in written.jobs { (old ledger).jobs.get(name) == job }
  }

  claim before Spool.write_ledger(_, written) { written.jobs.keys() == (old ledger).open_names() }
  claim before Spool.write_ledger(_, written) { has_same_tables(written, old ledger) }
  claim if succeeds { Spool.write_ledger returned _ }

  // Only a closed job loses its instructions, and only once that's saved.
  claim before io.remove(path, _) {
    Spool.write_ledger returned _ and any name, job in (old ledger).jobs {
      job.stage is :finished | :canceled and path == @instructions_file(name)
    }
  }

  closed = ledger.jobs.entry_list().filter(entry => entry.value.stage.is_closed())
  for at, entry in closed {
    invariant every done in closed[..at] {
      Spool.write_closed_job(_, done.key, done.value) returned _
    }

    @write_closed_job(entry.key, entry.value)
  }

  ledger.drop_closed_jobs()
  @write_ledger(ledger)

  // The change has been made, so a file that's left over mustn't make it look as if it failed.
  for entry in closed {
    io.remove(@instructions_file(entry.key), durable: false) catch e {
      Log.line("a closed job's instructions couldn't be removed: {e}")
    }
  }
}

fn Spool.write_ledger(self, ledger: Ledger) {
  claim if succeeds { is_written_as_json(@ledger_file(), ledger) }

  io.save(@ledger_file(), json.encode(ledger))
}

fn Spool.write_closed_job(self, name: Name, job: Job) {
  claim if succeeds { is_written_as_json(@history_file(name), job) }

  io.save(@history_file(name), json.encode(job))
}

spec fn has_same_tables(a: Ledger, b: Ledger) -> Bool {
  identical(a.disabled, b.disabled) and a.worker_tables == b.worker_tables
}

// The rest are terms for the claims above. Each asks about the calls that have been made so far.

// Whether this is the ledger as it was just loaded.
spec fn is_loaded(ledger: Ledger) -> Bool {
  last Spool.load returned loaded and identical(loaded, ledger)
}

spec fn taken_over(ledger: Ledger, table_names: [Name]) -> Ledger {
  var settled = ledger
  settled.recover()
  settled.begin_worker(table_names)
  settled
}

// Whether this is the ledger as an event has just left it.
spec fn is_changed(ledger: Ledger) -> Bool {
  Ledger.apply.calls.size == 1
    and any Ledger.apply(changed, _, _) returned _ { identical(changed, ledger) }
}

spec fn is_read(file: Path, contents: [u8]) -> Bool {
  any io.read(path, _) returned bytes { path == file and bytes == contents }
}

spec fn is_written(file: Path, contents: [u8]) -> Bool {
  any io.save(path, bytes, durable) returned _ { path == file and bytes == contents and durable }
}

spec fn is_written_as_json<T: Json>(file: Path, value: T) -> Bool {
  any io.save(path, bytes, durable) returned _ {
    path == file and json.spells(bytes, value) and durable
  }
}
