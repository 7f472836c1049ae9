// Taking a table out of service, putting it back, and seeing the tables.
import sim
import server/scenarios { CommandResult, power_loss, run_command, start_command, wait }
import ./commands { expect_success }
import ./factory { north, south, stage_of, start_worker, status_of, submit, unplugged, with_jobs }
import ./fake_tables { Factory, Floor, lay_out_new_cloth, started_cuts, steps_before_start }
import ./ledger { Decision }

with scenarios, Factory = Floor.new()

fn disable_north() {
  expect run_command("spool disable north") == CommandResult { stdout: "north is disabled\n" }
}

fn enable_north() {
  expect run_command("spool enable north") == CommandResult { stdout: "north is enabled\n" }
}

test "a running worker gives a table no jobs until it's enabled, and both commands can be repeated" {
  with_jobs([], () => {
    _ = start_worker(north)
    wait(1s)
    for _ in 0..2 { disable_north() }
    submit("coat")
    wait(5s)
    expect Factory.visits() == 0
    for _ in 0..2 { enable_north() }
    wait(1s)
    expect started_cuts() == ["coat on north"]
  })
}

test "a table stays disabled through a decision and a restart, and its jobs wait for it" {
  with_jobs([], () => {
    for job in ["coat", "vest"] { submit(job, "--on north") }
    submit("cuff")
    Factory.plan_trouble("north", :done, :disconnect)
    worker = start_worker("{north} {south}")
    wait(7s)
    expect stage_of("coat") == "held" and status_of("cuff") == "finished - cut on south"

    disable_north()
    lay_out_new_cloth("coat", "north")
    decision = each(Decision.all)
    expect_success("spool {decision.name} coat --hold 1")
    wait(3s)
    if each(true, false) { worker.signal(:kill) } else { power_loss() }
    wait(1s)
    _ = start_worker("{north} {south}")
    wait(3s)
    expect Factory.visits() == 2

    enable_north()
    wait(1s)
    next = if decision is :requeue { "coat" } else { "vest" }
    expect started_cuts()[2..] == ["{next} on north"]
  })
}

test "a job that's being sent to a table that's disabled is queued again, as no failure" {
  step = each(steps_before_start)
  with_jobs(["coat", "vest"], () => {
    Factory.plan_delay("north", step, each(200ms, 1500ms))
    if each(true, false) {
      Factory.plan_trouble("north", step, each(:refuse, :disconnect, :stall))
    }

    _ = start_worker("{north} --retry-pause 1h")
    wait(100ms)
    disable_north()
    expect status_of("coat") == "queued - not started on north: the table was disabled"
    wait(5s)
    expect started_cuts().is_empty() and Factory.visits() == 1

    enable_north()
    wait(1s)
    expect started_cuts() == ["coat on north"]
  })
}

test "a table that stalls, and is disabled and enabled at once, is sent its job afresh" {
  with_jobs(["coat"], () => {
    Factory.plan_trouble("north", each(steps_before_start), :stall)
    _ = start_command("spool run {north} --reply-timeout 1h --retry-pause 1h")
    wait(1s)
    disable_north()
    enable_north()
    wait(1s)
    expect started_cuts() == ["coat on north"] and Factory.visits() == 2
  })
}

test "a cut goes on when its table is disabled, and the operator is told" {
  with_jobs(["coat", "vest"], () => {
    _ = start_worker(north)
    wait(1s)
    expect run_command("spool disable north")
      == CommandResult { stdout: "north is disabled\ncoat is still being cut there\n" }
    wait(7s)
    expect status_of("coat") == "finished - cut on north" and Factory.visits() == 1
  })
}

test "neither disabling nor enabling a table ends its hold" {
  with_jobs(["coat", "vest"], () => {
    _ = start_worker(north)
    wait(1s)
    power_loss()
    if each(true, false) { disable_north() }
    enable_north()
    _ = start_worker(north)
    wait(7s)
    expect status_of("coat") == "held north hold 1: the worker ended during the cut"
    expect Factory.visits() == 1
  })
}

test "a disable that races with the start either stops the cut or says that it's running" {
  with_jobs(["coat"], () => {
    delay = 5ms * each(0..12)
    result = simulate(only: [], () => {
      sim.set_max_delay(50ms)  // A task that's seconds late would look like a table that stalls.
      _ = start_worker(north)
      wait(delay)
      run_command("spool disable north")
    })

    wait(7s)
    was_cutting = result.stdout.contains("coat is still being cut there")
    expect result.exit_code == 0 and started_cuts().is_empty() != was_cutting
    expect stage_of("coat") == if was_cutting { "finished" } else { "queued" }
  })
}

test "the list has each table that's disabled, given to the worker, or used or named by an open job" {
  with_jobs(["coat", "vest"], () => {
    expect run_command("spool tables").stdout == "TABLE  SERVICE  STAGE  JOB  WAITING\n"
    _ = start_worker(north)
    wait(1s)
    power_loss()
    Factory.plan_trouble("south", :ready, :stall)
    expect_success("spool route vest --on south --on west")
    submit("hood", "--on east --on south")
    submit("cuff", "--on east")
    submit("cape", "--on attic")
    for command in ["cancel cape", "disable Z1", "enable cellar", "disable unplugged"] {
      expect_success("spool {command}")
    }

    _ = start_worker("{unplugged} {south}")
    wait(1s)
    expect run_command("spool tables").stdout == """
      TABLE      SERVICE   STAGE    JOB   WAITING
      Z1         disabled  free     -     0
      east       unknown   free     -     2
      north      unknown   held     coat  0
      south      enabled   sending  vest  1
      unplugged  disabled  free     -     0
      west       unknown   free     -     0

      """
  })
}

test "the latest worker's tables outlast it, and a worker that's refused doesn't replace them" {
  with_jobs(["coat"], () => {
    worker = start_worker("{north} {south}")
    wait(1s)
    expect run_command("spool run {unplugged}").exit_code == 1
    expect_success("spool disable north")
    expect run_command("spool tables").stdout.contains("north  disabled  cutting  coat  0")
    wait(6s)
    if each(true, false) { worker.signal(:term) } else { power_loss() }
    wait(1s)
    expect run_command("spool tables").stdout == """
      TABLE  SERVICE   STAGE  JOB  WAITING
      north  disabled  free   -    0
      south  enabled   free   -    0

      """
  })
}

test "a table that the latest worker wasn't given is accepted, with one warning" {
  command = each(
    "submit vest coat.cut --on X --on X",
    "route coat --on X --on south",
    "disable X",
    "enable X",
  )
  with_jobs(["coat"], () => {
    for tables in [north, "--table south=127.0.0.1:7009"] {
      Factory.refuse_always("coat")
      worker = start_worker(tables)
      wait(500ms)
      worker.signal(:term)
      wait(500ms)
    }

    result = run_command("spool {command.replace("X", "north")}")
    expect result.exit_code == 0
    expect result.stderr
      == "spooler: warning: the latest worker wasn't given north, so check its spelling\n"
    expect run_command("spool {command.replace("X", "south").replace("vest", "cuff")}").stderr == ""
  })
}
