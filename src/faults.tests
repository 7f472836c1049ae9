// The whole program under crashes, power cuts, disk failures and a bad network. The fake tables
// fail these tests if a job is cut twice, or a table that may be in use is offered another.
import server/scenarios { run_command, wait }
import ./commands { expect_success }
import ./factory {
  command_for, instructions_for, north, south, stage_of, start_worker, status_of, with_jobs,
}
import ./fake_tables { Factory, Floor, started_cuts }

with scenarios, Factory = Floor.new()

fn was_cut(job: Str) -> Bool { Factory.cuts().any(cut => cut.job == job) }

// Plays an operator who looks at the table of each held job, to see whether its cloth was cut.
fn settle_holds(jobs: [Str]) {
  for job in jobs {
    if stage_of(job) == "finished" { expect was_cut(job) }
    status = status_of(job)
    if status.words().list() is ["held", table_name, ..] {
      Factory.inspect(table_name)
      decision = if was_cut(job) { "finish" } else { "requeue" }
      expect_success(command_for(decision, job, status))
    }
  }
}

// Restarts the worker, which has to leave the holds alone. Then settles them, and expects every
// job to end up cut once, from its own instructions.
fn expect_recovery(jobs: [Str]) {
  _ = start_worker("{north} {south}")
  wait(12s)
  settle_holds(jobs)
  wait(12s)
  for job in jobs { expect stage_of(job) == "finished" }
  expect Factory.cuts().size == jobs.size
  for cut in Factory.cuts() { expect cut.instructions == instructions_for(cut.job).bytes }
}

test "whatever fails during a run, each job is cut exactly once" {
  set_time_limit(120s)
  jobs: [Str] = ["coat", "skirt"]
  with_jobs(jobs, () => {
    worker = simulate(() => {
      running = start_worker("{north} {south}")
      wait(7s)
      running
    })

    worker.signal(:kill)
    expect_recovery(jobs)
  })
}

test "whatever fails during a retry and a shutdown, each job is cut exactly once" {
  set_time_limit(120s)
  jobs: [Str] = ["coat", "skirt"]
  with_jobs(jobs, () => {
    Factory.plan_trouble("north", :later_ack, :disconnect)
    worker = simulate(() => {
      running = start_worker("{north} --grace 1s")
      wait(2s)
      running.signal(:term)
      wait(2s)
      running
    })

    expect worker.wait_for_exit(10s) is not none
    expect_recovery(jobs)
  })
}

test "whatever fails as a job is taken from its table, it's cut once, and not there" {
  set_time_limit(120s)
  command = each("route coat --on south", "disable north")
  with_jobs(["coat"], () => {
    Factory.plan_delay("north", :ready, 400ms)
    (worker, result) = simulate(() => {
      running = start_worker("{north} {south}")
      wait(200ms)
      answer = run_command("spool {command}")
      wait(1s)
      (running, answer)
    })

    worker.signal(:kill)
    was_taken = result.exit_code == 0 and not result.stdout.contains("still being cut")
    expect_recovery(["coat"])
    if was_taken { expect started_cuts() == ["coat on south"] }
  })
}
