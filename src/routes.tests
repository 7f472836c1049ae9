// A job only goes to the tables that may cut it.
import sim
import server/scenarios { CommandResult, power_loss, run_command, start_command, wait }
import ./commands { expect_success, refused }
import ./factory {
  north, route_of, south, stage_of, start_worker, status_of, submit, unplugged, with_jobs,
}
import ./fake_tables { Factory, Floor, lay_out_new_cloth, started_cuts, steps_before_start }

with scenarios, Factory = Floor.new()

test "a job's tables are shown once each, sorted by name" {
  with_jobs(["vest"], () => {
    submit("hood", "--on south --on east --on south")
    expect run_command("spool status").stdout == """
      JOB   STAGE   TABLE  ON          NOTE
      vest  queued  -      *
      hood  queued  -      east,south

      """
  })
}

test "a job that waits for a table that's busy, down or unknown holds up no other" {
  with_jobs([], () => {
    submit("tent", "--on unplugged --on west")
    for job in ["coat", "vest"] { submit(job, "--on north") }
    submit("cuff")
    _ = start_worker("{north} {south} {unplugged}")
    wait(1s)
    expect started_cuts().sorted() == ["coat on north", "cuff on south"]
    wait(20s)
    expect Factory.offers().sorted() == ["coat on north", "cuff on south", "vest on north"]
    expect stage_of("vest") == "finished"
  })
}

test "a job keeps its tables through a retry, a power cut, a requeue and its end" {
  with_jobs([], () => {
    submit("coat", "--on south")
    Factory.plan_trouble("south", :ready, :refuse)
    _ = start_worker("{north} {south}")
    wait(3s)
    power_loss()
    _ = start_worker("{north} {south}")
    lay_out_new_cloth("coat", "south")
    expect_success("spool requeue coat --hold 1")
    wait(7s)
    expect Factory.offers() == ["coat on south", "coat on south", "coat on south"]
    expect status_of("coat") == "finished - cut on south" and route_of("coat") == "south"
  })
}

test "a job that may go anywhere leaves a table to one that names it" {
  with_jobs(["cuff"], () => {
    submit("coat", "--on north")
    _ = start_worker(each("{north} {south}", "{south} {north}"))
    wait(1s)
    expect status_of("cuff") == "cutting south" and status_of("coat") == "cutting north"
  })
}

test "a route replaces or lifts a queued job's list, and the job keeps its place" {
  with_jobs([], () => {
    submit("coat", "--on west")
    submit("vest")
    expect run_command("spool route coat --on south --on east --on south").stdout
      == "coat may be cut on east,south\n"
    expect route_of("coat") == "east,south"
    expect run_command("spool route coat --any")
      == CommandResult { stdout: "coat may be cut on any table\n" }
    _ = start_worker(north)
    wait(1s)
    expect started_cuts() == ["coat on north"]
  })
}

test "a job that's routed away as it's sent is cut elsewhere, whatever the first table does next" {
  step = each(steps_before_start)
  with_jobs([], () => {
    submit("coat", "--on north")
    Factory.plan_delay("north", step, each(100ms, 400ms, 1500ms))
    if each(true, false) {
      Factory.plan_trouble("north", step, each(:refuse, :disconnect, :stall))
    }

    _ = start_worker("{north} {south} --retry-pause 1h")
    wait(50ms)
    expect_success("spool route coat --on south")
    wait(3s)
    expect status_of("coat") == "cutting south" and started_cuts() == ["coat on south"]
  })
}

test "a job that's routed away keeps its place, and the table's trouble with it is no failure" {
  step = each(steps_before_start)
  with_jobs(["coat", "vest"], () => {
    Factory.plan_delay("north", step, 200ms)
    Factory.plan_trouble("north", step, each(:refuse, :disconnect, :stall))
    _ = start_worker("{north} --retry-pause 1h")
    wait(100ms)
    expect_success("spool route coat --on south")
    expect status_of("coat") == "queued - not started on north: it was routed elsewhere"
    expect_success("spool route coat --any")
    wait(3s)
    expect started_cuts() == ["coat on north"]
  })
}

test "a table that stalls on a job that's routed away gets its next job within a second" {
  with_jobs([], () => {
    for job in ["coat", "vest"] { submit(job, "--on north") }
    Factory.plan_trouble("north", each(steps_before_start), :stall)
    _ = start_command("spool run {north} {south} --reply-timeout 1h --retry-pause 1h")
    wait(each(100ms, 600ms, 5s))
    next_table = each("south", "west")
    expect_success("spool route coat --on {next_table}")
    wait(1s)
    expect status_of("vest") == "cutting north"
    expect stage_of("coat") == if next_table == "south" { "cutting" } else { "queued" }
  })
}

test "a route that keeps the table that a job is being sent to doesn't disturb it" {
  with_jobs([], () => {
    submit("coat", "--on north")
    Factory.plan_delay("north", :ready, 1500ms)
    _ = start_worker("{north} {south}")
    wait(100ms)
    expect_success("spool route coat {each("--on north --on south", "--any")}")
    wait(2s)
    expect Factory.visits() == 1 and started_cuts() == ["coat on north"]
  })
}

test "a job that's cutting, closed or unknown can't be routed" {
  with_jobs(["coat"], () => {
    _ = start_worker("{north} {south}")
    for stage in ["cutting", "finished"] {
      wait(3s)
      expect run_command("spool route coat --on south")
        == refused("coat: not possible, because the job is {stage}")
    }

    expect status_of("coat") == "finished - cut on north" and route_of("coat") == "*"
    expect run_command("spool route cape --any") == refused("cape: there's no such job")
  })
}

test "a held job that's routed stays held where it is, until it's requeued" {
  with_jobs(["coat"], () => {
    Factory.plan_trouble("north", :done, :disconnect)
    _ = start_worker("{north} {south}")
    wait(7s)
    expect_success("spool route coat --on south")
    expect_success("spool enable north")
    wait(7s)
    expect status_of("coat") == "held north hold 1: no DONE coat: disconnected"
    expect Factory.visits() == 1

    Factory.allow_another_cut("coat")
    expect_success("spool requeue coat --hold 1")
    wait(1s)
    expect started_cuts() == ["coat on north", "coat on south"]
  })
}

test "a route that races with the start either moves the cut or is refused" {
  with_jobs(["coat"], () => {
    delay = 5ms * each(0..12)
    was_routed = simulate(only: [], () => {
      sim.set_max_delay(50ms)  // A task that's seconds late would look like a table that stalls.
      _ = start_worker("{north} {south}")
      wait(delay)
      run_command("spool route coat --on south").exit_code == 0
    })

    wait(7s)
    table_name = if was_routed { "south" } else { "north" }
    expect started_cuts() == ["coat on {table_name}"]
    expect status_of("coat") == "finished - cut on {table_name}"
  })
}
