// What an operator's decisions do, and that each only ends the hold that its operator saw.
import tasks
import unix
import server/scenarios { CommandResult, HostProcess, power_loss, read_file, run_command, wait }
import ./commands { expect_success, refused }
import ./factory { command_for, north, stage_of, start_worker, status_of, with_jobs }
import ./fake_tables { Factory, Floor, lay_out_new_cloth, started_cuts, steps_before_start }
import ./ledger { Decision }

with scenarios, Factory = Floor.new()

// Leaves the coat held on north, which has been inspected, and the worker running.
fn with_skirt_behind_held_coat(scene: fn()) {
  with_jobs(["coat", "skirt"], () => {
    Factory.plan_trouble("north", :done, :disconnect)
    _ = start_worker(north)
    wait(7s)
    expect stage_of("coat") == "held"
    Factory.inspect("north")
    scene()
  })
}

test "finishing or canceling a held job frees its table, and doesn't cut it again" {
  (command, stage) = each(("finish", "finished"), ("cancel", "canceled"))
  with_skirt_behind_held_coat(() => {
    expect run_command("spool {command} coat --hold 1")
      == CommandResult { stdout: "coat is {stage}\n" }
    wait(12s)
    expect status_of("coat") == "{stage} - {stage} by an operator"
    expect started_cuts() == ["coat on north", "skirt on north"]
  })
}

test "a requeued job is cut once more, in its old place in the queue" {
  with_skirt_behind_held_coat(() => {
    Factory.allow_another_cut("coat")
    expect run_command("spool requeue coat --hold 1")
      == CommandResult { stdout: "coat is requeued\n" }
    wait(20s)
    expect started_cuts() == ["coat on north", "coat on north", "skirt on north"]
  })
}

test "a cut that a crash interrupted can be decided with no worker running" {
  with_jobs(["coat"], () => {
    _ = start_worker(north)
    wait(1s)
    decision = "spool {each("finish", "requeue", "cancel")} coat {each("", "--hold 1")}"
    expect run_command(decision) == refused("coat: not possible, because the job is cutting")
    power_loss()
    expect_success("spool finish coat --hold 1")
    expect stage_of("coat") == "finished"
  })
}

test "a job that's canceled as it's sent keeps its table until the sending ends" {
  step = each(steps_before_start)
  with_jobs(["coat", "vest"], () => {
    Factory.plan_delay("north", step, 1500ms)
    _ = start_worker("{north} --retry-pause 1h")
    wait(100ms)
    expect_success("spool cancel coat")
    wait(1s)
    expect Factory.visits() == 1
    wait(1s)

    // Instructions are only read after the greeting. If they're gone by then, the table rests.
    expect started_cuts().join("") == if step is :greeting { "" } else { "vest on north" }
  })
}

test "a cancel that races with the start either stops the cut or is refused" {
  with_jobs(["coat"], () => {
    delay = 5ms * each(0..12)
    canceled = simulate(only: [], () => {
      _ = start_worker(north)
      wait(delay)
      run_command("spool cancel coat").exit_code == 0
    })

    wait(7s)
    expect started_cuts().is_empty() == canceled
    expect stage_of("coat") == if canceled { "canceled" } else { "finished" }
  })
}

test "of two operators who decide one hold at once, only one succeeds" {
  with_skirt_behind_held_coat(() => {
    (finish, requeue) = simulate(only: [], () => {
      Factory.allow_another_cut("coat")
      tasks.all(
        () => run_command("spool finish coat --hold 1"),
        () => run_command("spool requeue coat --hold 1"),
      )
    })

    expect finish.exit_code + requeue.exit_code == 1
    wait(12s)
    expect Factory.cuts().count(cut => cut.job == "coat") == 1 + finish.exit_code
  })
}

test "a cancel that was meant for a queued job doesn't free the table that it's now held on" {
  with_jobs(["coat", "vest"], () => {
    Factory.plan_trouble("north", :done, :disconnect)
    _ = start_worker(north)
    wait(7s)
    expect run_command("spool cancel coat").exit_code == 1
    wait(7s)
    expect stage_of("coat") == "held" and started_cuts() == ["coat on north"]
  })
}

test "a requeue that's given twice doesn't end the next hold too" {
  with_jobs(["coat"], () => {
    for _ in 0..2 { Factory.plan_trouble("north", :done, :disconnect) }
    _ = start_worker(north)
    wait(7s)
    requeue = command_for("requeue", "coat", status_of("coat"))
    lay_out_new_cloth("coat", "north")
    expect_success(requeue)
    wait(7s)
    again = run_command(requeue)
    expect again.exit_code == 1
    expect again.stderr.contains("north") and again.stderr.contains("--hold 2")
    wait(7s)
    expect stage_of("coat") == "held" and started_cuts().size == 2
  })
}

test "a kill after two holds leaves hold 3, and finishing that frees the table" {
  with_jobs(["coat", "vest"], () => {
    worker = start_worker(north)
    for number in 1..=2 {
      Factory.plan_trouble("north", :done, :disconnect)
      wait(7s)
      lay_out_new_cloth("coat", "north")
      expect_success("spool requeue coat --hold {number}")
    }

    wait(1s)
    worker.signal(:kill)
    wait(1s)
    expect status_of("coat") == "held north hold 3: the worker ended during the cut"
    _ = start_worker(north)
    wait(7s)
    expect status_of("coat") == "held north hold 3: the worker ended during the cut"

    expect_success("spool finish coat --hold 3")
    wait(1s)
    expect status_of("vest") == "cutting north"
  })
}

// The stages of a coat that's held, requeued, held again and finished.
const life: List<Text> = [
  "queued", "sending", "cutting", "held", "queued", "sending", "cutting", "held", "finished",
]

type Cause = hang_up | kill | power_cut | shutdown

// Takes the coat to the next stage of that life. Each hold has this cause.
fn advance(edit worker: HostProcess?, stage: Str, cause: Cause) {
  match stage {
    "sending" => {
      Factory.plan_trouble("north", :ready, :stall)
      worker = start_worker("{north} --grace 0s")
      wait(500ms)
    }
    "cutting" => wait(4s)
    "held" => {
      match cause {
        :hang_up => Factory.plan_trouble("north", :done, :disconnect)
        :kill => stop(edit worker, :kill)
        :shutdown => stop(edit worker, :term)
        :power_cut => {
          power_loss()
          worker = none
        }
      }

      wait(5s)
    }
    else => {
      stop(edit worker, :term)
      lay_out_new_cloth("coat", "north")
      decision = if stage == "queued" { "requeue" } else { "finish" }
      expect_success(command_for(decision, "coat", status_of("coat")))
    }
  }

  expect stage_of("coat") == stage
}

fn stop(edit worker: HostProcess?, signal: unix.SignalKind) {
  running = worker.take() else return
  running.signal(signal)
  expect running.wait_for_exit(2s) is not none
}

test "however late a decision comes, it does what its operator meant or changes nothing" {
  set_time_limit(120s)
  seen_at = each(0..life.size)
  given_at = each(seen_at..life.size)
  decision = each(Decision.all)
  is_held = life[given_at] == "held"
  cause = if is_held { each(Cause.all) } else { Cause.hang_up }
  with_jobs(["coat"], () => {
    var worker: HostProcess? = none
    for at in 1..=seen_at { advance(edit worker, life[at], cause) }
    command = command_for(decision.name, "coat", status_of("coat"))
    for at in seen_at + 1..=given_at { advance(edit worker, life[at], cause) }

    is_as_meant = if life[seen_at] == "held" {
      given_at == seen_at
    } else {
      decision is :cancel and life[given_at] is "queued" | "sending"
    }

    saved = read_file("spool/ledger.json")
    expect run_command(command).exit_code == if is_as_meant { 0 } else { 1 }
    expect (read_file("spool/ledger.json") != saved) == is_as_meant
  })
}

test "holds are numbered in order whatever their causes, and a restart keeps their numbers" {
  with_jobs(["coat"], () => {
    var worker: HostProcess? = none
    for number in 1..=2 {
      cause = each(Cause.all)
      for stage in ["sending", "cutting", "held"] { advance(edit worker, stage, cause) }
      logged = "job coat: HELD on north for an operator: hold {number}: "
      if worker is some(running) { expect running.stderr().contains(logged) }
      shown = status_of("coat")
      expect shown.starts_with("held north hold {number}: ")

      power_loss()
      expect status_of("coat") == shown
      worker = start_worker(north)
      wait(1s)
      expect status_of("coat") == shown
      expect worker is some(restarted) and restarted.stderr().contains(logged)
      advance(edit worker, "queued", cause)
    }
  })
}

test "a cut is held even if its worker is killed while the next one is starting" {
  set_time_limit(120s)
  with_jobs(["coat"], () => {
    first = start_worker(north)
    wait(1s)
    delay = 1ms * each(0..30)
    simulate(only: [], () => {
      _ = start_worker(north)
      wait(delay)
      first.signal(:kill)
      wait(1s)
    })

    expect status_of("coat") == "held north hold 1: the worker ended during the cut"
  })
}
