// The folder that the worker and the operator's commands share. It has:
//
//   ledger.json        the open jobs and their stages
//   instructions/JOB   a copy of each open job's cutting instructions
//   history/JOB        each finished or canceled job, so that the ledger doesn't grow over the years
//
// Its two locks are on folders, since people tend to delete a lock file that looks stale.
import crc
import error
import io
import json { Json }
import ./ledger { Event, Fingerprint, Job, Ledger, Name, Refusal }
import ./schedule { Assignment }

pub type Spool { folder: Path }

// Makes an empty spool, and fails if there's one already.
pub fn Spool.create(folder: Path) {
  spool = Spool { folder }
  io.make_folders("{folder}/instructions")
  _lock = spool.lock_ledger()
  if io.exists(spool.ledger_file()) { fail error.other("{folder.display()} is a spool already") }

  // An empty ledger would forget the jobs that were open, and free the held tables.
  if not io.list_names("{folder}/instructions").is_empty() {
    fail error.other("{folder.display()} has lost its ledger, and still has jobs' instructions")
  }

  io.make_folders(spool.history_folder())
  spool.save(Ledger.new())
}

// A missing ledger is never taken for an empty one, since a mistyped path or a disk that isn't
// mounted would then free the held tables.
pub fn Spool.open(folder: Path) -> Spool {
  spool = Spool { folder }
  if not io.exists(spool.ledger_file()) {
    fail error.other("{folder.display()} isn't a spool (the command init makes one)")
  }

  spool
}

// Makes this process the spool's only worker, for as long as it keeps the result.
pub fn Spool.take_over(self) -> io.Lock {
  _lock = @lock_ledger()
  ledger = @load()
  worker_lock = @try_worker_lock() else fail error.other("another worker is using this spool")
  @save(ledger)
  worker_lock
}

pub fn Spool.read(self) -> Ledger {
  _lock = @lock_ledger()
  @load()
}

pub fn Spool.find(self, name: Name) -> Job? {
  _lock = @lock_ledger()
  ledger = @load()
  if ledger.jobs.get(name) is some(job) { job } else { @load_closed_job(name) }
}

pub fn Spool.submit(self, name: Name, instructions: [u8]) {
  fingerprint = fingerprint_of(instructions)
  _lock = @lock_ledger()
  var ledger = @load()
  if @load_closed_job(name) is not none { fail Refusal.name_in_use }
  ledger.submit(name, fingerprint)

  // The instructions go first, so that a crash can't leave a job without them.
  io.save(@instructions_file(name), instructions)
  @save(ledger)
}

// Gives a table the job that `pick` chooses, if any.
pub fn Spool.assign(self, pick: fn(Ledger) -> Assignment?) -> Assignment? {
  _lock = @lock_ledger()
  var ledger = @load()
  assignment = try pick(ledger)
  ledger.apply(assignment.job, :assign(assignment.table_name), "")
  @save(ledger)
  assignment
}

// If this returns, the event will survive a power cut.
pub fn Spool.record(self, name: Name, event: Event, note: Str) {
  claim if succeeds {
    Ledger.apply(_, name, event, _) returned _ and Spool.save returned _
  }

  _lock = @lock_ledger()
  var ledger = @load()
  if not ledger.jobs.has(name) and @load_closed_job(name) is some(closed) {
    fail Refusal.wrong_stage(closed.stage)
  }

  ledger.apply(name, event, note)
  @save(ledger)
}

// Fails unless they're the ones that were submitted, since damaged instructions ruin cloth too.
pub fn Spool.read_instructions(self, name: Name) -> List<u8> {
  instructions = io.read(@instructions_file(name))
  if @read().jobs.get(name)?.instructions != fingerprint_of(instructions) {
    fail error.other("they've changed since the job was submitted")
  }

  instructions
}

fn fingerprint_of(instructions: [u8]) -> Fingerprint {
  Fingerprint { size: instructions.size, checksum: crc.crc32(0, instructions) }
}

fn Spool.ledger_file(self) -> Path { "{@folder}/ledger.json" }

fn Spool.instructions_file(self, name: Name) -> Path { "{@folder}/instructions/{name}" }

fn Spool.history_folder(self) -> Path { "{@folder}/history" }

fn Spool.history_file(self, name: Name) -> Path { "{@history_folder()}/{name}" }

fn Spool.lock_ledger(self) -> io.Lock { io.lock("{@folder}/instructions/") }

// This is only called under the ledger's lock, so a command that looks for a worker can't be
// mistaken for one.
fn Spool.try_worker_lock(self) -> io.Lock? {
  io.lock("{@folder}/", 0s) catch io.Error { reason: :busy, .. } { none }
}

// If no worker is running, any cut that one left behind is held, whoever is the first to look.
fn Spool.load(self) -> Ledger {
  var ledger = decode<Ledger>(@ledger_file(), io.read(@ledger_file()))
  if @try_worker_lock() is not none { ledger.recover() }
  ledger
}

// A job that this doesn't find may be submitted and cut, so any doubt has to be a failure.
fn Spool.load_closed_job(self, name: Name) -> Job? {
  saved = io.read(@history_file(name)) catch io.Error { reason: :missing, .. } {
    if not io.exists(@history_folder()) { fail error.other("the spool's history is missing") }
    return none
  }

  decode<Job>(@history_file(name), saved)
}

fn decode<T: Json + Owned>(file: Path, saved: [u8]) -> T {
  json.decode_saved<T>(saved) catch e { fail error.other("{file.display()} is damaged: {e}") }
}

// Saving the ledger is what makes a change count. A crash before that may leave a job in the
// history too, so the history only speaks for jobs that aren't in the ledger.
fn Spool.save(self, take ledger: Ledger) {
  closed = ledger.jobs.entry_list().filter(entry => entry.value.stage.is_closed())
  for entry in closed { io.save(@history_file(entry.key), json.encode(entry.value)) }
  ledger.drop_closed_jobs()
  io.save(@ledger_file(), json.encode(ledger))

  // The change has been made, so a file that's left over mustn't make it look as if it failed.
  for entry in closed {
    io.remove(@instructions_file(entry.key), durable: false) catch e {
      Log.line("a closed job's instructions couldn't be removed: {e}")
    }
  }
}
