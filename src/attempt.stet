// One attempt to have a table cut a job.
import ./ledger { Name, Refusal }
import ./protocol { Cutter, Fault, Link }
import ./schedule { Outcome }
import ./spool { Spool }

pub data Timeouts { reply: Duration, cut: Duration }

// Takes a job that's assigned to this table as far as it will go, and records where it ended.
pub fn run(spool: Spool, job: Name, cutter: Cutter, timeouts: Timeouts) -> Outcome {
  var link = Link.open(cutter, timeouts.reply) catch fault {
    release(spool, job, cutter, fault.reason)
    return :unreachable
  }

  link.load(job, read_instructions(spool, job)) catch fault {
    release(spool, job, cutter, fault.reason)
    return :failed
  }

  // This has to be on the disk before the command goes out, or a crash could lead to a second cut.
  spool.record(job, :start, "") catch Refusal(_) {
    Log.line("job {job}: not started on {cutter.name}, because it was canceled")
    return :no_retry
  }

  Log.line("job {job}: starting on {cutter.name}")
  cut(edit link, job, timeouts.cut) catch fault {
    spool.record(job, :lose_track, fault.reason)
    Log.line("job {job}: HELD on {cutter.name} for an operator: {fault.reason}")
    return :no_retry
  }

  spool.record(job, :done, "cut on {cutter.name}")
  Log.line("job {job}: finished on {cutter.name}")
  :no_retry
}

// One job's bad file shouldn't stop the worker, so it's a fault like a table's.
fn read_instructions(spool: Spool, job: Name) -> List<u8> fails Fault {
  spool.read_instructions(job) catch e { fail Fault { reason: "can't read its instructions: {e}" } }
}

fn cut(edit link: Link, job: Name, max_silence: Duration) fails Fault {
  link.start(job)
  link.wait_for_done(job, max_silence)
}

fn release(spool: Spool, job: Name, cutter: Cutter, reason: Str) {
  spool.record(job, :release, "not started on {cutter.name}: {reason}") catch Refusal(_) {
    Log.line("job {job}: not started on {cutter.name}, because it was canceled")
    return
  }

  Log.line("job {job}: queued again, not started on {cutter.name}: {reason}")
}
