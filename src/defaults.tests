// The timeouts that README.md promises for a worker that's given none.
import server/scenarios { HostProcess, start_command, wait }
import ./factory { north, stage_of, status_of, with_jobs }
import ./fake_tables { Factory, Floor, Step, Trouble }

with scenarios, Factory = Floor.new()

// Gives a coat to a table that has this trouble, as soon as the scene begins.
fn with_trouble(step: Step, trouble: Trouble, scene: fn(HostProcess)) {
  with_jobs(["coat"], () => {
    Factory.plan_trouble("north", step, trouble)
    scene(start_command("spool run {north}"))
  })
}

test "a table has 10 seconds for each reply before the start" {
  with_trouble(:ready, :stall, _ => {
    wait(9500ms)
    expect stage_of("coat") == "sending"
    wait(1s)
    expect status_of("coat") == "queued - not started on north: no READY coat: silent for 10s"
  })
}

test "a table may cut in silence for 30 minutes" {
  with_trouble(:done, :stall, _ => {
    wait(30m - 1s)
    expect stage_of("coat") == "cutting"
    wait(2s)
    expect stage_of("coat") == "held"
  })
}

test "a table rests for a second after its first failure" {
  with_trouble(:accept, :refuse, _ => {
    wait(900ms)
    expect Factory.visits() == 1
    wait(600ms)
    expect Factory.visits() == 2
  })
}

test "a shutdown waits 60 seconds for a running cut" {
  with_trouble(:done, :stall, worker => {
    wait(1s)
    worker.signal(:term)
    expect worker.wait_for_exit(59s) is none
    expect worker.wait_for_exit(2s) == 0
    expect status_of("coat") == "held north hold 1: the worker shut down"
  })
}
