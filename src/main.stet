// spooler SPOOL COMMAND
//
// Feeds queued jobs to fabric cutting tables, and lets an operator manage them.
import cli
import error
import io
import ./ledger { Name, Refusal }
import ./spool { Spool }
import ./status

// Feeds queued jobs to fabric cutting tables. SPOOL is the folder that keeps the jobs.
data Options { spool: cli.File, command: Command }

type Command =
  | init                               // make an empty spool
  | submit(job: Name, file: cli.File)  // queue a file of cutting instructions
  | status                             // list the jobs

Options is cli.Cli { spool as "SPOOL", command as "COMMAND" }

fn submit(spool: Spool, job: Name, file: Path) {
  instructions = io.read(file)
  if instructions.is_empty() { fail error.other("{file.display()} is empty") }
  spool.submit(job, instructions)
  Console.print("{job} is queued")
}

fn run(options: Options) {
  folder = options.spool.path()
  match options.command {
    :init => Spool.create(folder)
    :submit(job, file) => submit(Spool.open(folder), job, file.path())
    :status => io.write_stdout(status.job_table(Spool.open(folder).read().jobs))
  }
}

fn main() -> u8 {
  options = cli.read<Options>("spooler") catch e { return cli.report(e) }
  run(options) catch e {
    return match e {
      Refusal(refusal) => io.report(1, "spooler: {status.explain(refusal)}")
      io.Error(reason) => io.report(1, "spooler: {reason}")
      error.Error(reason) => io.report(1, "spooler: {reason}")
    }
  }

  0
}
