// The record of the jobs, and the rules for how each moves from one stage to the next.
import json { Json }

// The name of a job or a table. It has to be safe as a file name and as one word of a message.
pub type Name = Text
  where is_name(it),
    "has to be 1 to 64 letters, digits, dots, dashes or underscores, and begin with a letter or digit"

fn is_name(text: Str) -> Bool {
  first = text.get(0) else return false
  text.size <= 64
    and (first.is_letter() or first.is_digit())
    and text.bytes.all(byte => byte.is_letter() or byte.is_digit() or byte is '.' | '-' | '_')
}

// A table is held exactly when a job is held on it, so the two can't get out of step.
pub type Stage =
  | queued
  | sending(Name)  // The table is being sent the instructions, and hasn't been told to start.
  | cutting(Name)  // The start command may have reached the table.
  | held(Name)     // Nobody knows how much the table has cut.
  | finished
  | canceled

pub fn Stage.table_name(self) -> Name? {
  // The ledger's claim about tables means nothing without this.
  claim if self is :sending(name) | :cutting(name) | :held(name) { result == name }

  match self {
    :sending(name) | :cutting(name) | :held(name) => name
    :queued | :finished | :canceled => none
  }
}

pub fn Stage.is_closed(self) -> Bool { self is :finished | :canceled }

// Each job's holds are numbered in order, so that a decision can say which one it's about.
pub type HoldNumber = Int where it >= 1, "has to be 1 or more"

pub type RushCount = Int where it >= 0

pub table Decision | past_tense: Str {
  finish           | "finished"
  requeue          | "requeued"
  cancel           | "canceled"
}

// An attempt names its table until the start, since its job may be taken from it and given to
// another.
pub type Event =
  | assign(Name)                   // The worker picked this table.
  | release(Name, reason: Text)    // The worker gave up, and never sent the start command.
  | start(Name)                    // The worker is about to send the start command.
  | done                           // The table said that it finished.
  | lose_track(reason: Text)       // The table didn't say so.
  | decide(Decision, HoldNumber?)  // An operator said what to do, and about which hold.

table next_stage(stage: Stage, event: Event) -> Stage? {
  :queued                            | :assign(name)        => :sending(name)
  :sending(_) or :cutting(_)         | :release(_, _)       => :queued
  :sending(name)                     | :start(_)            => :cutting(name)
  :cutting(_)                        | :done                => :finished
  :cutting(name)                     | :lose_track(_)       => :held(name)
  :held(_)                           | :decide(:finish, _)  => :finished
  :held(_)                           | :decide(:requeue, _) => :queued
  :queued or :sending(_) or :held(_) | :decide(:cancel, _)  => :canceled
  _                                  | _                    => none
}

// The only tables that may cut a job. Where a job has no route, any table may.
pub type Route = List<Name> where not it.is_empty(), "has to name a table"

// Returns the route that has each of these tables once, sorted by name.
pub fn route_to(table_names: [Name]) -> Route? {
  claim (result is none) == table_names.is_empty()
  claim if result is some(route) {
    every name: Name { route.has(name) == table_names.has(name) }
  }

  var sorted = table_names.sorted()
  sorted.dedup()
  Route.of(sorted)
}

pub fn allows(route: Route?, table_name: Name) -> Bool {
  // The claims about where a job is cut mean nothing without this.
  claim if route is some(names) { result == names.has(table_name) } else { result }

  route is not some(names) or names.has(table_name)
}

// The size and the CRC-32 of a job's instructions.
pub data Fingerprint { size: Size, checksum: u32 }

pub data Job {
  instructions: Fingerprint,
  stage: Stage = :queued,
  // This tells an operator how the job came to its stage, or to the queue if it's being sent.
  note: Text = "",
  // The hold that the job is in, or else its next. It goes up when a hold ends, so that a hold
  // that begins with a crash, when nothing can be saved, has its number already.
  hold_number: HoldNumber = 1,
  route: Route? = none,
  // The ledger's count of rushes just after this job's latest, or 0 if it has had none.
  last_rush: RushCount = 0,
}

pub Job is Json { is_saved = true }

// Whether the job is back in the queue after an attempt, each of which leaves a note.
pub fn Job.has_come_back(self) -> Bool { @stage is :queued and not @note.is_empty() }

// Fails unless the job is in this hold. With none, it mustn't be held.
fn Job.require_hold(self, number: HoldNumber?) {
  if @stage is :held(table_name) {
    if number != @hold_number { fail Refusal.wrong_hold(table_name, @hold_number) }
  } else if number is not none {
    fail Refusal.wrong_stage(@stage)
  }
}

fn Job.note_after(self, event: Event) -> Text {
  match event {
    :assign(_) => @note
    :release(table_name, reason) => not_started_note(table_name, reason)
    :start(_) => ""
    :done => "cut on {@stage.table_name() else panic("a cut is on a table")}"
    :lose_track(reason) => reason
    :decide(decision, _) => "{decision.past_tense} by an operator"
  }
}

fn not_started_note(table_name: Name, reason: Str) -> Text {
  "not started on {table_name}: {reason}"
}

// Takes a job back from the table that it's being sent to.
fn Job.recall(edit self, table_name: Name, reason: Str) {
  @stage = :queued
  @note = not_started_note(table_name, reason)
}

// The jobs are in the queue's order: as they were submitted, except that a rush moves one to the
// front.
pub type Ledger {
  pub readonly jobs: Map<Name, Job>,
  pub readonly disabled: Set<Name> = Set(),
  // The tables that the latest worker was given.
  pub readonly worker_tables: List<Name> = [],
  // A worker can't count rushes by the order, since it may miss some, and some move nothing.
  pub readonly rush_count: RushCount = 0,
}
  // No table has two jobs, and a held job counts as one.
  // allow(slow-guard): The inner loop only runs once for each table.
  claim every name, job in @jobs {
    if job.stage.table_name() is some(table_name) {
      every other_name, other in @jobs {
        other_name == name or other.stage.table_name() != table_name
      }
    }
  }
  // No open job is lost, or given other instructions.
  claim every method {
    every name, job in old @jobs {
      job.stage is :finished | :canceled or @jobs.get(name)?.instructions == job.instructions
    }
  }
  // An open job's hold number goes up when a hold ends, and never changes otherwise.
  claim every method {
    every name, job in old @jobs {
      job.stage is :finished | :canceled
        or (@jobs.get(name) is some(now)
          and if job.stage is :held(_) and now.stage != job.stage {
            now.hold_number == job.hold_number + 1
          } else {
            now.hold_number == job.hold_number
          })
    }
  }
  // It takes an event to end a hold, or to reopen a job whose cut may have begun.
  claim every method except [apply] {
    every name, job in old @jobs {
      match job.stage {
        :cutting(table_name) => @stage_of(name) == job.stage or @stage_of(name) == :held(table_name)
        :held(_) => @stage_of(name) == job.stage
        :finished | :canceled => @stage_of(name) == job.stage or not @jobs.has(name)
        :queued | :sending(_) => true
      }
    }
  }
  // An open job keeps its route through every event, even the one that closes it.
  claim every method except [reroute] {
    every name, job in old @jobs {
      job.stage is :finished | :canceled
        or (@jobs.get(name) is some(now) and now.route == job.route)
    }
  }
  // A job that's being sent has the note that it had in the queue.
  claim every method {
    every name, job in old @jobs {
      if @jobs.get(name) is some(now) and now.stage is :sending(_) { now.note == job.note }
    }
  }
  // A job keeps its place through every event, route and restart.
  claim every method except [submit, rush, drop_closed_jobs] { @jobs.keys() == (old @jobs).keys() }
  // A table is only disabled or enabled on purpose, so never by a decision or a restart.
  claim every method except [disable, enable] { identical(@disabled, old @disabled) }
  claim every method except [begin_worker] { @worker_tables == old @worker_tables }
  claim every method except [rush] { @rush_count == old @rush_count }

pub Ledger is Json { is_saved = true }

pub type Refusal =
  | name_in_use
  | no_such_job
  | table_in_use
  | table_ruled_out
  | wrong_stage(Stage)
  | wrong_hold(table_name: Name, needed: HoldNumber)

pub fn Ledger.new() -> Ledger { Ledger { jobs: Map() } }

pub fn Ledger.stage_of(self, name: Name) -> Stage? {
  // Most of the claims here are about this function's answers.
  claim if @jobs.get(name) is some(job) { result == job.stage } else { result is none }

  @jobs.get(name)?.stage
}

// The names of the open jobs, in the queue's order.
pub spec fn Ledger.open_names(self) -> [Name] {
  @jobs.entry_list()
    .filter(entry => entry.value.stage is not (:finished | :canceled))
    .map(entry => entry.key)
}

pub fn Ledger.is_table_free(self, table_name: Name) -> Bool {
  every _, job in @jobs { job.stage.table_name() != table_name }
}

// Whether the table is enabled and the job's route allows it, however busy either of them is.
pub fn Ledger.may_cut(self, table_name: Name, name: Name) -> Bool {
  @jobs.get(name) is some(job) and allows(job.route, table_name) and not @disabled.has(table_name)
}

// Returns those of these jobs that are queued, and that the table may cut.
pub fn Ledger.queued_for(self, table_name: Name, names: [Name]) -> List<Name> {
  if @disabled.has(table_name) { return [] }
  names.filter(
    name => @jobs.get(name) is some(job) and job.stage is :queued and allows(job.route, table_name)
  )
}

pub fn Ledger.job_cutting_on(self, table_name: Name) -> Name? {
  for name, job in @jobs {
    if job.stage == :cutting(table_name) { return name }
  }

  none
}

// How many queued jobs name each table. A table that none names is left out.
pub fn Ledger.waiting_counts(self) -> Map<Name, Int> {
  var counts = Map<Name, Int>()
  for _, job in @jobs {
    if job.stage is :queued and job.route is some(route) {
      for table_name in route { counts.increment(table_name) }
    }
  }

  counts
}

pub fn Ledger.submit(edit self, name: Name, instructions: Fingerprint, route: Route? = none) {
  // Submitting a job again doesn't queue it again.
  claim fails == (old @jobs).has(name)
  claim if fails { identical(self, old self) } else { @stage_of(name) == :queued }
  claim if succeeds { @jobs.get(name)?.instructions == instructions }
  claim if succeeds { @jobs.get(name)?.hold_number == 1 }
  claim if succeeds { @jobs.keys() == (old @jobs).keys() + [name] }
  claim if succeeds { @jobs.get(name) is some(job) and job.route == route }
  claim every other: Name { other == name or @jobs.get(other) == (old @jobs).get(other) }

  if @jobs.has(name) { fail Refusal.name_in_use }
  @jobs[name] = Job { instructions, route }
}

pub fn Ledger.apply(edit self, name: Name, event: Event) {
  claim if fails { identical(self, old self) }
  claim every other: Name { other == name or @jobs.get(other) == (old @jobs).get(other) }
  claim @jobs.has(name) == (old @jobs).has(name)

  // Each event is accepted at just these stages.
  spec was = (old self).stage_of(name)
  spec its_hold = (old @jobs).get(name)?.hold_number
  claim succeeds == match event {
    :assign(table_name) => was == :queued
      and (old self).is_table_free(table_name)
      and (old self).may_cut(table_name, name)
    :release(table_name, _) => was == :sending(table_name) or was == :cutting(table_name)
    :start(table_name) => was == :sending(table_name) and (old self).may_cut(table_name, name)
    :done | :lose_track(_) => was is some(:cutting(_))
    :decide(_, some(number)) => was is some(:held(_)) and its_hold == number
    :decide(decision, none) => decision is :cancel and was is some(:queued | :sending(_))
  }

  // It then has just this effect, and a job stays on the table that it was given.
  claim if succeeds {
    match event {
      :assign(table_name) => @stage_of(name) == :sending(table_name)
      :release(_, _) | :decide(:requeue, _) => @stage_of(name) == :queued
      :start(table_name) => @stage_of(name) == :cutting(table_name)
      :lose_track(_) => was is some(:cutting(table_name)) and @stage_of(name) == :held(table_name)
      :done | :decide(:finish, _) => @stage_of(name) == :finished
      :decide(:cancel, _) => @stage_of(name) == :canceled
    }
  }

  // Those two restate the rules. The rest are about harm, and have to hold whatever the rules say.

  // Nothing counts as cut that was never started, and no operator frees a table during its cut.
  claim if succeeds and @stage_of(name) == :finished { was is some(:cutting(_) | :held(_)) }
  claim if was is some(:cutting(_)) and event is :decide(_, _) { fails }

  // No cut begins on the wrong table, or on one that's out of service.
  claim if succeeds and @jobs.get(name) is some(job) and job.stage is :cutting(table_name) {
    allows(job.route, table_name) and not @disabled.has(table_name)
  }

  // A cut that may have begun ends as finished or held, unless its start command never went out.
  claim if was is some(:cutting(table_name)) and succeeds {
    (event is :release(released_by, _) and released_by == table_name)
      or @stage_of(name) == :finished
      or @stage_of(name) == :held(table_name)
  }

  // Only a decision that names this very hold ends it, and any such decision does.
  claim if was is some(:held(_)) {
    succeeds == (event is :decide(_, named) and named == its_hold)
  }

  claim if was is some(:held(_)) and succeeds {
    if event is :decide(:requeue, _) {
      @stage_of(name) == :queued
    } else {
      @stage_of(name) is some(:finished | :canceled)
    }
  }

  // A decision can't be accepted twice, since it closes its job or leaves its number behind.
  claim if succeeds and event is :decide(_, named) {
    @stage_of(name) is some(:finished | :canceled)
      or (named is some(number) and @jobs.get(name) is some(job) and job.hold_number > number)
  }

  // A job is only finished or canceled on someone's word, and then it never changes.
  claim if succeeds and @stage_of(name) == :finished { event is :done | :decide(:finish, _) }
  claim if succeeds and @stage_of(name) == :canceled { event is :decide(:cancel, _) }
  claim if was is some(:finished | :canceled) { fails }

  job = @jobs.get(name) else fail Refusal.no_such_job
  stage = next_stage(job.stage, event) else fail Refusal.wrong_stage(job.stage)
  if event is :assign(table_name) and not @is_table_free(table_name) { fail Refusal.table_in_use }
  if event is :assign(table_name) | :start(table_name) and not @may_cut(table_name, name) {
    fail Refusal.table_ruled_out
  }

  if event is :release(table_name, _) | :start(table_name)
      and job.stage.table_name() != table_name {
    fail Refusal.wrong_stage(job.stage)
  }

  if event is :decide(_, named) { job.require_hold(named) }

  hold_number = if job.stage is :held(_) {
    job.hold_number.checked_add(1) else panic("a job never runs out of hold numbers")
  } else {
    job.hold_number
  }

  @jobs[name] = Job { ..copy job, stage, note: job.note_after(event), hold_number }
}

pub fn Ledger.reroute(edit self, name: Name, route: Route?) {
  spec was = (old self).stage_of(name)
  claim succeeds == (was is some(:queued | :sending(_) | :held(_)))
  claim if fails { identical(self, old self) }
  claim if succeeds { @jobs.get(name) is some(job) and job.route == route }

  // The job stays as it was, unless it's being sent to a table that's now ruled out.
  claim if was is some(:sending(table_name)) and not allows(route, table_name) {
    @stage_of(name) == :queued
  } else {
    @stage_of(name) == was
  }

  // Every job keeps its place, and no other changes.
  claim @jobs.keys() == (old @jobs).keys()
  claim every other: Name { other == name or @jobs.get(other) == (old @jobs).get(other) }

  edit job = @jobs.get(name) else fail Refusal.no_such_job
  if job.stage is not (:queued | :sending(_) | :held(_)) { fail Refusal.wrong_stage(job.stage) }
  job.route = route
  if job.stage is :sending(table_name) and not allows(route, table_name) {
    job.recall(table_name, "it was routed elsewhere")
  }
}

pub fn Ledger.rush(edit self, name: Name) {
  claim succeeds == ((old self).stage_of(name) is some(:queued | :sending(_) | :held(_)))
  claim if fails { identical(self, old self) }
  claim if succeeds { @rush_count == old @rush_count + 1 }

  // The job is first, and the others follow in the order that they had.
  claim if succeeds {
    @jobs.keys() == [name] + (old @jobs).keys().filter(other => other != name)
  }

  // No job is lost, and nothing about one changes but its place and the record of this rush.
  claim every other: Name { other == name or @jobs.get(other) == (old @jobs).get(other) }
  claim if succeeds and (old @jobs).get(name) is some(was) {
    @jobs.get(name) == Job { ..was, last_rush: @rush_count }
  }

  edit job = @jobs.get(name) else fail Refusal.no_such_job
  if job.stage is not (:queued | :sending(_) | :held(_)) { fail Refusal.wrong_stage(job.stage) }
  @rush_count = @rush_count.checked_add(1) else panic("a spool never runs out of rushes")
  job.last_rush = @rush_count

  var jobs = Map<Name, Job>()
  jobs[name] = job
  names = @jobs.keys()
  for at, other in names {
    invariant jobs.keys() == [name] + names[..at].filter(key => key != name)
    invariant every key: Name {
      jobs.get(key) == if key == name or names[..at].has(key) { @jobs.get(key) } else { none }
    }

    if other != name { jobs[other] = @jobs[other] }
  }

  @jobs = jobs
}

pub fn Ledger.disable(edit self, table_name: Name) {
  claim every other: Name {
    @disabled.has(other) == (other == table_name or (old @disabled).has(other))
  }

  // A job that's being sent there is queued in its old place, and no other changes.
  claim @jobs.keys() == (old @jobs).keys()
  claim every name, job in old @jobs {
    if job.stage == :sending(table_name) {
      @stage_of(name) == :queued
    } else {
      @jobs.get(name) == job
    }
  }

  @disabled.add(table_name)
  for _, edit job in @jobs {
    if job.stage == :sending(table_name) { job.recall(table_name, "the table was disabled") }
  }
}

pub fn Ledger.enable(edit self, table_name: Name) {
  claim every other: Name {
    @disabled.has(other) == (other != table_name and (old @disabled).has(other))
  }

  claim identical(@jobs, old @jobs)

  @disabled.swap_remove(table_name)
}

// Settles the jobs that were in a worker's hands when it ended.
pub fn Ledger.recover(edit self) {
  claim every name: Name { @jobs.has(name) == (old @jobs).has(name) }

  // A cut that may have begun is held, a job that was being sent is queued, and the rest stay put.
  claim every name, job in old @jobs {
    match job.stage {
      :cutting(table_name) => @stage_of(name) == :held(table_name)
      :sending(_) => @stage_of(name) == :queued
      :queued | :held(_) | :finished | :canceled => @jobs.get(name) == job
    }
  }

  for _, edit job in @jobs {
    match job.stage {
      :sending(table_name) => job.recall(table_name, "the worker ended")
      :cutting(table_name) => {
        job = Job { ..job, stage: :held(table_name), note: "the worker ended during the cut" }
      }
      :queued | :held(_) | :finished | :canceled => {}
    }
  }
}

pub fn Ledger.begin_worker(edit self, table_names: [Name]) {
  claim @worker_tables == table_names and identical(@jobs, old @jobs)

  @worker_tables = table_names
}

pub fn Ledger.drop_closed_jobs(edit self) {
  // No open job is lost or changed.
  claim every name, job in old @jobs {
    job.stage is :finished | :canceled or @jobs.get(name) == job
  }

  // Nothing else is left.
  claim every name, job in @jobs {
    job.stage is not (:finished | :canceled) and (old @jobs).get(name) == job
  }

  // They keep their order.
  claim @jobs.keys() == (old self).open_names()

  @jobs.retain((_, job) => not job.stage.is_closed())
}
