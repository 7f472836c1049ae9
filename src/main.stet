// spooler SPOOL COMMAND
//
// Feeds queued jobs to fabric cutting tables, and lets an operator manage them.
must only panic explicitly

import cli
import error
import io
import settings
import ./attempt { Timeouts }
import ./ledger { Decision, HoldNumber, Name, Refusal, Route, route_to }
import ./protocol { Cutter }
import ./spool { Spool }
import ./status
import ./worker

// Only an attempt, whose claims say when, tells a table to start.
claim never uses protocol.Link.start except [attempt.run]

// Only an attempt or an operator's command records an event, so the worker never ends a hold.
claim never uses Spool.record except [attempt.run, decide]

// Each of those has one caller, whose claims say what it's called for.
claim never uses attempt.run except [worker.carry_out]
claim never uses decide except [run]

// Each way to change the spool has claims of its own, and there's no other.
claim never uses Spool.save except [
  Spool.create,
  Spool.take_over,
  Spool.submit,
  Spool.assign,
  Spool.record,
  Spool.reroute,
  Spool.rush,
  Spool.disable,
  Spool.enable,
]

claim never uses Spool.write_ledger except [Spool.save]

claim never uses files except [
  files.read,
  io.lock,
  Spool.create,
  Spool.save,
  Spool.submit,
  Spool.sync,
]

// Feeds queued jobs to fabric cutting tables. SPOOL is the folder that keeps the jobs.
data Options { spool: cli.File, command: Command }

type Command =
  | init                                              // make an empty spool
  | submit(job: Name, file: cli.File, SubmitOptions)  // queue a file of cutting instructions
  | route(job: Name, RouteOptions)                    // change which tables may cut a job
  | rush(job: Name)                                   // move a job to the front of the queue
  | status(job: Name?)                                // list the open jobs, or show any one job
  | finish(job: Name, DecisionOptions)                // mark a held job as cut, and free its table
  | requeue(job: Name, DecisionOptions)               // cut a held job again, and free its table
  | cancel(job: Name, DecisionOptions)                // drop a job that's held or hasn't started
  | tables                                            // list the tables, and what's on them
  | disable(table: Name)                              // give a table no more jobs
  | enable(table: Name)                               // give a disabled table jobs again
  | run(RunOptions)                                   // feed the tables until stopped

data SubmitOptions {
  on: List<Name>,   // a table that may cut the job, given once for each; without it, any may
  is_rushed: Bool,  // queue the job at the front
}

data RouteOptions {
  on: List<Name>,  // a table that may cut the job, given once for each
  is_any: Bool,    // let any table cut it
} where is_any == on.is_empty(), "either --on or --any is needed, and not both"

data DecisionOptions {
  hold: HoldNumber?,  // the hold to end, as status numbers it; a held job needs this
}

data RunOptions {
  tables: List<(Name, settings.Peer)>,  // a table to feed, given once for each
  reply_timeout: Timeout = 10s,         // how long to wait for each reply before the start
  cut_timeout: Timeout = 30m,           // how long a table may be silent while it cuts
  retry_pause: Timeout = 1s,            // how long a table rests after a first failure
  grace: Grace = 60s,                   // how long a shutdown waits for running cuts
}
  where tables.size > 0, "--table is needed",
    Set.of(tables.map(entry => entry.0)).size == tables.size, "two tables have the same name"

type Timeout = Duration where it > 0s, "has to be more than 0s"
type Grace = Duration where it >= 0s, "can't be negative"

Options is cli.Cli { spool as "SPOOL", command as "COMMAND" }
SubmitOptions is cli.Cli { on as "--on TABLE", is_rushed as "--rush" }
RouteOptions is cli.Cli { on as "--on TABLE", is_any as "--any" }
DecisionOptions is cli.Cli { hold as "--hold N" }
RunOptions is cli.Cli { tables as "--table NAME=HOST:PORT" }

fn RunOptions.worker_settings(self) -> worker.Settings {
  worker.Settings {
    cutters: @tables.map(((name, address)) => Cutter { name, address }),
    timeouts: Timeouts { reply: @reply_timeout, cut: @cut_timeout },
    retry_pause: @retry_pause,
    grace: @grace,
  }
}

// The job and the tables that a command names.
data Names { job: Name? = none, tables: List<Name> = [] }

fn Command.names(self) -> Names {
  match self {
    :submit(job, _, given) => Names { job, tables: given.on }
    :route(job, given) => Names { job, tables: given.on }
    :rush(job) | :finish(job, _) | :requeue(job, _) | :cancel(job, _) => Names { job }
    :status(job) => Names { job }
    :disable(table_name) | :enable(table_name) => Names { tables: [table_name] }
    // A worker's tables become the known ones, so there's nothing to check them against.
    :init | :tables | :run(_) => Names {}
  }
}

// Returns the tables that the command names, and that the latest worker wasn't given.
fn unknown_tables(spool: Spool, command: Command) -> Set<Name> {
  named = Set.of(command.names().tables)
  if named.is_empty() { return named }
  named.difference(Set.of(spool.read().worker_tables))
}

fn submit(spool: Spool, job: Name, file: Path, given: SubmitOptions) {
  instructions = io.read(file)
  if instructions.is_empty() { fail error.other("{file.display()} is empty") }
  spool.submit(job, instructions, route_to(given.on), given.is_rushed)
  Console.print("{job} is queued")
}

fn reroute(spool: Spool, job: Name, route: Route?) {
  spool.reroute(job, route)
  Console.print("{job} may be cut on {status.route_text(route) else "any table"}")
}

fn rush(spool: Spool, job: Name) {
  spool.rush(job)
  Console.print("{job} is rushed")
}

fn disable(spool: Spool, table_name: Name) {
  cutting = spool.disable(table_name)
  Console.print("{table_name} is disabled")
  if cutting is some(job) { Console.print("{job} is still being cut there") }
}

fn enable(spool: Spool, table_name: Name) {
  spool.enable(table_name)
  Console.print("{table_name} is enabled")
}

fn print_status(spool: Spool, job: Name?) {
  jobs = match job {
    some(name) => Map.of_pairs([(name, spool.find(name) else fail Refusal.no_such_job)])
    none => spool.read().jobs
  }

  show(spool, status.job_table(jobs))
}

fn print_tables(spool: Spool) { show(spool, status.table_list(spool.read())) }

// Prints what has been read from the spool, once that would survive a power cut.
fn show(spool: Spool, listing: Str) {
  // An operator needs to see the holds even if the disk is failing.
  spool.sync() catch e { Log.line("a power cut may undo what's shown here: {e}") }
  io.write_stdout(listing)
}

fn decide(spool: Spool, job: Name, decision: Decision, hold: HoldNumber?) {
  claim before Spool.record(_, decided, event) {
    decided == job and event == :decide(decision, hold)
  }

  spool.record(job, :decide(decision, hold))
  Console.print("{job} is {decision.past_tense}")
}

fn run(options: Options) {
  // A decision is only made by the command of that name, for the job and the hold that it names.
  claim before decide(_, job, decision, hold) {
    match decision {
      :finish => options.command is :finish(named, given) and named == job and given.hold == hold
      :requeue => options.command is :requeue(named, given) and named == job and given.hold == hold
      :cancel => options.command is :cancel(named, given) and named == job and given.hold == hold
    }
  }

  // So is a change to a job's route or place, or to a table's service.
  claim before Spool.submit(_, job, _, route, is_rushed) {
    options.command is :submit(named, _, given)
      and named == job
      and route == route_to(given.on)
      and is_rushed == given.is_rushed
  }

  claim before Spool.reroute(_, job, route) {
    options.command is :route(named, given) and named == job and route == route_to(given.on)
  }

  claim before Spool.rush(_, job) { options.command is :rush(named) and named == job }
  claim before Spool.disable(_, table_name) {
    options.command is :disable(named) and named == table_name
  }

  claim before Spool.enable(_, table_name) {
    options.command is :enable(named) and named == table_name
  }

  folder = options.spool.path()
  spool = if options.command is :init { Spool.create(folder) } else { Spool.open(folder) }

  // This read comes first, so that it can't make a change that has been saved look as if it failed.
  unknown = unknown_tables(spool, options.command)
  match options.command {
    :init => {}
    :submit(job, file, given) => submit(spool, job, file.path(), given)
    :route(job, given) => reroute(spool, job, route_to(given.on))
    :rush(job) => rush(spool, job)
    :status(job) => print_status(spool, job)
    :finish(job, given) => decide(spool, job, :finish, given.hold)
    :requeue(job, given) => decide(spool, job, :requeue, given.hold)
    :cancel(job, given) => decide(spool, job, :cancel, given.hold)
    :tables => print_tables(spool)
    :disable(table_name) => disable(spool, table_name)
    :enable(table_name) => enable(spool, table_name)
    :run(given) => worker.run(spool, given.worker_settings())
  } catch Refusal(refusal) {
    // A refusal can tell an operator that their earlier try worked.
    spool.sync()
    fail refusal
  }

  for name in unknown {
    Log.line("spooler: warning: the latest worker wasn't given {name}, so check its spelling")
  }
}

fn report_refusal(command: Command, refusal: Refusal) -> u8 {
  // The job's name comes first, except that `submit` and `status` give the reason alone.
  if command.names().job is some(job) and command is not (:submit(_, _, _) | :status(_)) {
    io.report(1, "spooler: {job}: {status.explain(refusal)}")
  } else {
    io.report(1, "spooler: {status.explain(refusal)}")
  }
}

fn main() -> u8 {
  options = cli.read<Options>("spooler") catch e { return cli.report(e) }
  run(options) catch e {
    return match e {
      Refusal(refusal) => report_refusal(options.command, refusal)
      io.Error(reason) => io.report(1, "spooler: {reason}")
      error.Error(reason) => io.report(1, "spooler: {reason}")
    }
  }

  0
}
