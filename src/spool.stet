// The folder that the worker and the operator's commands share. It has:
//
//   ledger.json        the jobs and their stages
//   ledger.lock        held while the ledger is read or changed
//   instructions/JOB   a copy of each job's cutting instructions
import crc
import error
import io
import json
import ./ledger { Event, Fingerprint, Ledger, Name }
import ./schedule { Assignment }

pub type Spool { folder: Path }

// Makes an empty spool, and fails if there's one already.
pub fn Spool.create(folder: Path) {
  spool = Spool { folder }
  io.make_folders("{folder}/instructions")
  _lock = spool.lock_ledger()
  if io.exists(spool.ledger_file()) { fail error.other("{folder.display()} is a spool already") }
  spool.save(Ledger.new())
}

// A missing ledger is never taken for an empty one, since a mistyped path or a disk that isn't
// mounted would then free the held tables.
pub fn Spool.open(folder: Path) -> Spool {
  spool = Spool { folder }
  if not io.exists(spool.ledger_file()) {
    fail error.other("{folder.display()} isn't a spool (the command init makes one)")
  }

  spool
}

pub fn Spool.read(self) -> Ledger {
  _lock = @lock_ledger()
  @load()
}

pub fn Spool.submit(self, name: Name, instructions: [u8]) {
  fingerprint = fingerprint_of(instructions)
  _lock = @lock_ledger()
  var ledger = @load()
  ledger.submit(name, fingerprint)

  // The instructions go first, so that a crash can't leave a job without them.
  io.save(@instructions_file(name), instructions)
  @save(ledger)
}

// Gives a table the job that `pick` chooses, if any.
pub fn Spool.assign(self, pick: fn(Ledger) -> Assignment?) -> Assignment? {
  _lock = @lock_ledger()
  var ledger = @load()
  assignment = try pick(ledger)
  ledger.apply(assignment.job, :assign(assignment.table_name), "")
  @save(ledger)
  assignment
}

// If this returns, the event will survive a power cut.
pub fn Spool.record(self, name: Name, event: Event, note: Str) {
  _lock = @lock_ledger()
  var ledger = @load()
  ledger.apply(name, event, note)
  @save(ledger)
}

// Fails unless they're the ones that were submitted, since damaged instructions ruin cloth too.
pub fn Spool.read_instructions(self, name: Name) -> List<u8> {
  instructions = io.read(@instructions_file(name))
  if @read().jobs.get(name)?.instructions != fingerprint_of(instructions) {
    fail error.other("they've changed since the job was submitted")
  }

  instructions
}

fn fingerprint_of(instructions: [u8]) -> Fingerprint {
  Fingerprint { size: instructions.size, checksum: crc.crc32(0, instructions) }
}

fn Spool.ledger_file(self) -> Path { "{@folder}/ledger.json" }

fn Spool.instructions_file(self, name: Name) -> Path { "{@folder}/instructions/{name}" }

fn Spool.lock_ledger(self) -> io.Lock { io.lock("{@folder}/ledger.lock") }

fn Spool.load(self) -> Ledger {
  saved = io.read(@ledger_file())
  json.decode_saved<Ledger>(saved) catch e {
    fail error.other("{@ledger_file().display()} is damaged: {e}")
  }
}

fn Spool.save(self, ledger: Ledger) { io.save(@ledger_file(), json.encode(ledger)) }
