// One attempt to have a table cut a job.
//
// A shutdown or a recall only interrupts the waits for the table, and never a change to the spool.
import tasks
import ./ledger { Name, Refusal }
import ./protocol { Cutter, Fault, Link }
import ./schedule { Outcome }
import ./shutdown { Phase, Shutdown }
import ./spool { Spool }
import ./status

pub data Timeouts { reply: Duration, cut: Duration }

const shutting_down = "the worker shut down"

// How often to look whether a job that's being sent has been recalled.
const recall_poll_interval = 500ms

// Why an attempt stopped short of the start command.
type Halt =
  | no_answer   // The table didn't give its name.
  | not_ready   // It did, but then the sending broke off, or the table backed out.
  | called_off  // It was ready, but the spool or a shutdown ruled out the start.

// What has become of the job of an attempt that stopped short.
type Fate =
  | queued    // The attempt put it back.
  | canceled  // An operator had canceled it.
  | recalled  // A `route` or a `disable` had taken it back, so it may be anywhere by now.

// A recall cuts the sending short, so it mustn't count against the table or the job. A cancel
// doesn't, so that try counts as it would have.
table outcome_of(halt: Halt, fate: Fate) -> Outcome {
  :no_answer                | :recalled            => :recalled(was_answered: false)
  :not_ready or :called_off | :recalled            => :recalled(was_answered: true)
  :no_answer                | :queued or :canceled => :unreachable
  :not_ready                | :queued or :canceled => :failed
  :called_off               | :queued or :canceled => :withdrawn
}

// Takes a job that's assigned to this table as far as it will go, and records where it ended.
pub fn run(spool: Spool, job: Name, cutter: Cutter, timeouts: Timeouts) -> Outcome {
  // The start command goes out at most once: after the job is loaded, after the spool has recorded
  // the start, and not during a shutdown.
  claim Link.start.calls.size <= 1
  claim before Link.start(_, started) {
    started == job
      and Link.load(_, job, _) returned _
      and last Spool.record(_, job, :start(cutter.name)) returned _
      and last Shutdown.has_reached(:draining) returned false
  }

  // The looks for a shutdown and for a table that has backed out follow the save, which can be
  // slow.
  claim before Link.start(_, _) {
    after Spool.record(_, _, _) returned _ {
      Shutdown.has_reached(:draining) returned false and Link.require_silence returned _
    }
  }

  // A job only goes back to the queue if that command was never sent, and is only finished on the
  // table's word. An operator's decisions are never made for them.
  claim before Spool.record(_, recorded, event) {
    recorded == job and match event {
      :start(table_name) | :release(table_name, _) =>
        table_name == cutter.name and not Link.start called
      :lose_track(_) => Link.start called
      :done => Link.start called and Link.wait_for_done(_, job, _) returned _
      :assign(_) | :decide(_, _) => false
    }
  }

  // The table is loaded with the bytes that the spool has for this job, on the attempt's only link.
  claim before Link.open(opened, timeout) {
    opened.name == cutter.name and timeout == timeouts.reply and Link.open never called
  }

  claim before Link.load(_, loaded, instructions) {
    loaded == job
      and Link.load never called
      and any Spool.read_instructions(_, name) returned read {
        name == job and read == instructions
      }
  }

  // A job that wasn't started is back in the queue, unless the ledger refused, as it does after a
  // cancel or a recall.
  claim if succeeds {
    Link.start called
      or Spool.record failed Refusal(_)
      or any Spool.record(_, recorded, event) returned _ {
        recorded == job and event is :release(table_name, _) and table_name == cutter.name
      }
  }

  // One that was started is finished if the table said so, and otherwise held.
  claim if succeeds {
    Link.start never called
      or Spool.record(_, job, :done) returned _
      or any Spool.record(_, recorded, event) returned _ {
        recorded == job and event is :lose_track(_) and Link.wait_for_done never returned _
      }
  }

  // The schedule hears of a cut, which gives a failed job a turn, exactly if there may have been
  // one.
  claim if succeeds { (result is :cut) == (Link.start called) }

  var link = while_wanted(spool, job, cutter, () => Link.open(cutter, timeouts.reply)) catch fault {
    return give_up(spool, job, cutter.name, :no_answer, fault.reason)
  }

  while_wanted(
    spool,
    job,
    cutter,
    () => link.load(job, read_instructions(spool, job)),
  ) catch fault {
    return give_up(spool, job, cutter.name, :not_ready, fault.reason)
  }

  // This has to be on the disk before the command goes out, or a crash could lead to a second cut.
  spool.record(job, :start(cutter.name)) catch Refusal(_) {
    return give_up(spool, job, cutter.name, :called_off, "the spool refused its start")
  }

  // That save can be slow, so these two tests come after it.
  if Shutdown.has_reached(:draining) {
    return give_up(spool, job, cutter.name, :called_off, shutting_down)
  }

  link.require_silence() catch fault {
    return give_up(spool, job, cutter.name, :not_ready, fault.reason)
  }

  link.start(job) catch fault { return hold(spool, job, fault.reason) }
  Log.line("job {job}: started on {cutter.name}")
  until(:expired, () => link.wait_for_done(job, timeouts.cut)) catch fault {
    return hold(spool, job, fault.reason)
  }

  spool.record(job, :done)
  Log.line("job {job}: finished on {cutter.name}")
  :cut
}

// Runs `talk`, and makes it fail if a shutdown reaches this phase first.
fn until<R: Owned>(phase: Phase, talk: fn() -> R fails Fault) -> R fails Fault {
  tasks.cancel_when(talk, () => shutdown.wait_for(phase)) catch fault {
    fail if Shutdown.has_reached(phase) { Fault { reason: shutting_down } } else { fault }
  }
}

// Runs `talk`, and makes it fail at a shutdown or a recall. A slow table would otherwise go on
// being sent a job that it won't cut, while its own jobs wait.
fn while_wanted<R: Owned>(spool: Spool, job: Name, cutter: Cutter, talk: fn() -> R fails Fault) -> R
    fails Fault {
  until(:draining, () => tasks.cancel_when(talk, () => wait_for_recall(spool, job, cutter.name)))
}

// This also returns if the task is canceled.
fn wait_for_recall(spool: Spool, job: Name, table_name: Name) {
  while tasks.sleep(recall_poll_interval) is :woke {
    // If the spool has failed, the attempt's next save finds that out, and no cut starts without
    // it.
    found = spool.find(job) catch _ { continue }

    // A cancel is no recall, so hanging up would count as the table's failure, and make it rest.
    // The sending goes on instead, and the spool then refuses the start.
    if found?.stage == :canceled { continue }
    if found?.stage != :sending(table_name) { return }
  }
}

// One job's bad file shouldn't stop the worker, so it's a fault like a table's.
fn read_instructions(spool: Spool, job: Name) -> List<u8> fails Fault {
  spool.read_instructions(job) catch e { fail Fault { reason: "can't read its instructions: {e}" } }
}

fn give_up(spool: Spool, job: Name, table_name: Name, halt: Halt, reason: Str) -> Outcome {
  fate = put_back(spool, job, table_name, reason)
  Log.line(match fate {
    :queued => "job {job}: queued again, not started on {table_name}: {reason}"
    :canceled => "job {job}: not started on {table_name}, because it was canceled"
    :recalled => "job {job}: not started on {table_name}, because an operator ruled that table out"
  })

  outcome_of(halt, fate)
}

fn put_back(spool: Spool, job: Name, table_name: Name, reason: Str) -> Fate {
  spool.record(job, :release(table_name, reason)) catch Refusal(refusal) {
    // The job has left this table, and only a cancel or a recall takes it from an attempt.
    return if refusal is :wrong_stage(:canceled) { :canceled } else { :recalled }
  }

  :queued
}

fn hold(spool: Spool, job: Name, reason: Str) -> Outcome {
  held = spool.record(job, :lose_track(reason))
  status.log_if_held(job, held)
  :cut
}
