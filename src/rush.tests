// Moving a job to the front of the queue.
import sim
import server/scenarios { CommandResult, power_loss, run_command, wait, wait_for }
import ./commands { expect_success, refused }
import ./factory { listed_jobs, north, south, stage_of, start_worker, status_of, submit, with_jobs }
import ./fake_tables {
  Factory, Floor, Trouble, lay_out_new_cloth, started_cuts, steps_before_start,
}

with scenarios, Factory = Floor.new()

fn rush(job: Str) {
  expect run_command("spool rush {job}") == CommandResult { stdout: "{job} is rushed\n" }
}

test "the job that was rushed last is first, and the others keep their order" {
  with_jobs(["coat", "20", "vest", "3"], () => {
    rush("vest")
    expect listed_jobs() == "vest coat 20 3"
    for _ in 0..2 { rush("3") }
    expect listed_jobs() == "3 vest coat 20"
    rush("vest")
    submit("cuff")
    expect listed_jobs() == "vest 3 coat 20 cuff"
  })
}

test "a job that's cutting, closed or unknown can't be rushed, and nothing moves" {
  with_jobs([], () => {
    submit("tent", "--on west")
    for job in ["coat", "vest"] { submit(job) }
    expect_success("spool cancel vest")
    _ = start_worker(north)
    wait(1s)
    expect run_command("spool rush coat")
      == refused("coat: not possible, because the job is cutting")
    expect run_command("spool rush vest")
      == refused("vest: not possible, because the job is canceled")
    expect run_command("spool rush belt") == refused("belt: there's no such job")
    expect listed_jobs() == "tent coat"
    wait(6s)
    expect run_command("spool rush coat")
      == refused("coat: not possible, because the job is finished")
  })
}

test "a rush doesn't interrupt a sending, whether of that job or another" {
  with_jobs(["coat", "vest"], () => {
    Factory.plan_delay("north", each(steps_before_start), 1500ms)
    _ = start_worker(north)
    wait(100ms)
    rush("vest")
    if each(true, false) { rush("coat") }
    expect status_of("coat") == "sending north"
    wait(2s)
    expect Factory.visits() == 1 and started_cuts() == ["coat on north"]
  })
}

test "a job that's rushed as it's sent has its new place when it's queued again" {
  with_jobs([], () => {
    submit("tent", "--on west")
    submit("coat")
    Factory.plan_trouble("north", :ready, :stall)
    _ = start_worker(north)
    wait(100ms)
    expect_success("spool route tent --any")
    rush("coat")
    if each(true, false) {
      power_loss()
      _ = start_worker(north)
    } else {
      for command in ["disable", "enable"] { expect_success("spool {command} north") }
    }

    wait(2s)
    expect started_cuts() == ["coat on north"]
  })
}

test "a rushed job keeps its note but not its failures, and its table's pause goes on" {
  with_jobs(["coat", "vest", "cuff"], () => {
    Factory.plan_trouble("north", :accept, :refuse)
    _ = start_worker("{north} --retry-pause 4s")
    wait(1s)
    failure = status_of("coat")
    for job in ["cuff", "coat"] { rush(job) }
    wait(2s)
    expect status_of("coat") == failure and Factory.visits() == 1
    wait(15s)
    expect started_cuts() == ["coat on north", "cuff on north", "vest on north"]
  })
}

test "a job that was refused along with 19 others is cut first once it's rushed" {
  jobs = List.filled_by(40, at => "j{at + 1}")
  with_jobs(jobs.map(job => job[..]), () => {
    for _ in 0..20 { Factory.plan_trouble("north", :accept, :refuse) }
    _ = start_worker(north)
    wait_for(1m, () => Factory.offers().size == 20)
    wait(100ms)
    rush("j20")
    wait_for(5m, () => Factory.cuts().size == 40)
    expect Factory.cuts().map(cut => cut.job) == ["j20"] + jobs[..19] + jobs[20..]
  })
}

test "a rush drops a job's failures even if it's first already" {
  with_jobs(["coat"], () => {
    for job in ["coat", "vest"] { Factory.refuse_always(job) }
    _ = start_worker(north)
    wait_for(10m, () => Factory.offers().size == 14)
    submit("vest")
    wait_for(1m, () => Factory.offers().size == 15)
    wait(100ms)
    rush("coat")
    wait(1500ms)
    expect Factory.offers()[14..] == ["vest on north", "coat on north"]
  })
}

test "a rush shortens no pause that has begun, and a try that it overtakes costs only a first pause" {
  with_jobs(["coat"], () => {
    for trouble in [Trouble.refuse, Trouble.refuse, Trouble.stall] {
      Factory.plan_trouble("north", :accept, trouble)
    }

    _ = start_worker(north)
    wait_for(1m, () => Factory.offers().size == 3)
    submit("vest")
    is_during_try = each(true, false)
    if is_during_try { rush("coat") }
    wait(2500ms)
    if not is_during_try {
      rush("coat")
      wait(3s)
    }

    expect status_of("coat") == "queued - not started on north: no ACCEPT coat: silent for 2s"
    expect Factory.visits() == 3
    wait(1s)
    expect started_cuts() == ["coat on north"]
  })
}

test "a rushed job chooses its table first" {
  with_jobs(["coat", "vest"], () => {
    rush("vest")
    _ = start_worker("{north} {south}")
    wait(1s)
    expect status_of("vest") == "cutting north" and status_of("coat") == "cutting south"
  })
}

test "a running worker cuts rushed jobs next, once the cut that's running has ended" {
  with_jobs(["coat", "vest", "cuff"], () => {
    _ = start_worker(north)
    wait(1s)
    expect run_command("spool rush coat")
      == refused("coat: not possible, because the job is cutting")
    rush("cuff")
    submit("hood", "--rush")
    wait(21s)
    expect started_cuts() == ["coat on north", "hood on north", "cuff on north", "vest on north"]
    expect status_of("coat") == "finished - cut on north"
  })
}

test "a rushed job waits for its own table, and holds up no other" {
  with_jobs(["coat", "vest"], () => {
    submit("hood", "--rush --on south")
    expect_success("spool disable south")
    _ = start_worker("{north} {south}")
    wait(12s)
    expect Factory.offers() == ["coat on north", "vest on north"]
    expect_success("spool enable south")
    wait(6s)
    expect status_of("hood") == "finished - cut on south"
  })
}

test "a held job that's rushed stays held, and is first once it's requeued" {
  with_jobs(["coat"], () => {
    Factory.plan_trouble("north", :done, :disconnect)
    worker = start_worker(north)
    wait(7s)
    submit("vest", "--rush")
    rush("coat")
    wait(3s)
    if each(true, false) { worker.signal(:kill) } else { power_loss() }
    wait(1s)
    _ = start_worker(north)
    wait(3s)
    expect status_of("coat") == "held north hold 1: no DONE coat: disconnected"
    expect Factory.visits() == 1

    lay_out_new_cloth("coat", "north")
    expect_success("spool requeue coat --hold 1")
    wait(7s)
    expect started_cuts()[1..] == ["coat on north", "vest on north"]
  })
}

test "a rushed job that's refused gets one turn for each cut" {
  with_jobs(["coat", "vest"], () => {
    submit("hood", "--rush")
    Factory.refuse_always("hood")
    _ = start_worker(north)
    wait(20s)
    expect Factory.offers()[..5].map(offer => offer.cut(' ').0).join(" ")
      == "hood coat hood vest hood"
  })
}

test "a rush that races with the worker's saves isn't lost, and doesn't undo them" {
  with_jobs(["coat", "vest", "cuff"], () => {
    delay = 10ms * each(0..6)
    simulate(only: [], () => {
      sim.set_max_delay(50ms)  // A task that's seconds late would look like a table that stalls.
      _ = start_worker(north)
      wait(delay)
      rush("cuff")
    })

    wait(18s)
    expect started_cuts().join(", ") is "coat on north, cuff on north, vest on north"
      | "cuff on north, coat on north, vest on north"
    for job in ["coat", "vest", "cuff"] { expect stage_of(job) == "finished" }
  })
}

test "one rush, after 100 older jobs, sends no retries ahead of the rushed job" {
  set_time_limit(120s)
  older = List.filled_by(110, at => "a{at + 1}")
  retried = List.filled_by(40, at => "b{at + 1}")
  with_jobs([], () => {
    for job in older { submit(job, "--on north") }
    for job in retried {
      submit(job, "--on south")
      Factory.plan_trouble("south", :accept, :refuse)
    }

    expect_success("spool disable north")
    _ = start_worker("{north} {south} --retry-pause 10ms")
    wait_for(1m, () => Factory.offers().size == 40)
    expect_success("spool disable south")
    for job in retried { expect_success("spool route {job} --on north") }

    expect_success("spool enable north")

    wait_for(10m, () => Factory.cuts().size == 101)
    submit("recut", "--rush")
    wait_for(10m, () => Factory.cuts().size == 151)
    expect Factory.cuts()[101..].map(cut => cut.job) == ["recut"] + older[101..] + retried
  })
}
