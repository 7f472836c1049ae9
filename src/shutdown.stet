// Tells the worker's tasks how far a shutdown has got.
import tasks

pub type Phase =
  | running
  | draining  // Nothing new may start, and running cuts have the grace period to finish.
  | expired   // The grace period is over.

const advanced = tasks.Notify.new()

pub shared port Shutdown = Progress { advance_to, has_reached }

pub type Progress { phase: Phase }

pub fn Progress.new() -> Progress { Progress { phase: :running } }

pub fn Progress.has_reached(self, phase: Phase) -> Bool { Int(@phase) >= Int(phase) }

pub fn Progress.advance_to(edit self, phase: Phase) {
  // A shutdown never goes back, as it might if a save fails after the grace period.
  claim @has_reached(phase) and @has_reached(old @phase)

  if not @has_reached(phase) { @phase = phase }
  advanced.wake_all()
}

// This also returns if the task is canceled.
pub fn wait_for(phase: Phase) { _ = advanced.wait_until(() => Shutdown.has_reached(phase)) }
