import io
import tasks
import unix
import server/scenarios { main_host, set_disk_fault, wait }
import ./factory { north, south, stage_of, start_worker, status_of, with_jobs }
import ./fake_tables { Factory, Floor, Step, started_cuts }

with scenarios, Factory = Floor.new()

test "an idle worker stops at once" {
  with_jobs([], () => {
    worker = start_worker(north)
    wait(1s)
    worker.signal(each(:term, :int, :hup))
    expect worker.wait_for_exit(1s) == 0
  })
}

test "a shutdown waits for a running cut, and starts nothing new" {
  with_jobs(["coat", "skirt"], () => {
    worker = start_worker(north)
    wait(1s)
    worker.signal(:term)
    expect worker.wait_for_exit(5s) == 0
    expect stage_of("coat") == "finished" and status_of("skirt") == "queued -"
    expect Factory.visits() == 1
  })
}

test "a cut that outlasts the grace period is held, and one that doesn't is finished" {
  with_jobs(["long-coat", "skirt"], () => {
    worker = start_worker("{north} {south} --grace 10s")
    wait(1s)
    worker.signal(:term)
    expect worker.wait_for_exit(9s) is none
    expect worker.wait_for_exit(2s) == 0
    expect status_of("long-coat") == "held north hold 1: the worker shut down"
    expect stage_of("skirt") == "finished"
  })
}

test "Ctrl-C ends the grace period, and other signals don't" {
  with_jobs(["long-coat"], () => {
    worker = start_worker(north)
    for signal in [unix.SignalKind.int, :term, :hup, :int] {
      expect worker.wait_for_exit(1s) is none
      worker.signal(signal)
    }

    expect worker.wait_for_exit(1s) == 0
    expect status_of("long-coat") == "held north hold 1: the worker shut down"
  })
}

test "a job that's being sent goes back to the queue at once" {
  with_jobs(["coat"], () => {
    Factory.plan_trouble("north", each(Step.greeting, Step.later_ack, Step.ready), :stall)
    worker = start_worker(north)
    wait(500ms)
    worker.signal(:term)
    expect worker.wait_for_exit(500ms) == 0
    expect status_of("coat") == "queued - not started on north: the worker shut down"
  })
}

test "on a slow disk, no cut starts after the signal, and no job is held without a start" {
  with_jobs(["coat"], () => {
    set_disk_fault(:slow(500ms))
    worker = start_worker(north)
    wait(1250ms + 500ms * each(0..6))
    started = started_cuts()
    worker.signal(:term)
    expect worker.wait_for_exit(20s) == 0
    expect started_cuts() == started
    expect stage_of("coat") == if started.is_empty() { "queued" } else { "finished" }
  })
}

test "if the disk fills, the worker starts nothing new, waits for running cuts and fails" {
  with_jobs(["long-coat", "skirt", "vest"], () => {
    worker = start_worker("{north} {south}")
    wait(1s)
    set_disk_fault(:full)
    wait(6s)
    set_disk_fault(:ok)
    expect worker.wait_for_exit(50s) == 1
    expect worker.stderr().contains("the spool failed")
    expect ["long-coat", "skirt", "vest"].map(job => stage_of(job))
      == ["finished", "held", "queued"]
  })
}

test "a command that's stuck with the ledger's lock doesn't keep the worker from ending" {
  with_jobs(["coat"], () => {
    worker = start_worker("{north} --grace 10s")
    wait(1s)
    main_host().run_function(() => {
      _lock = io.lock("spool/instructions/") catch e { panic("the ledger is free: {e}") }
      worker.signal(:term)
      _ = tasks.sleep(16s)
    })

    expect worker.exit_code() == 1 and stage_of("coat") == "held"
  })
}

test "the last saves may wait for the ledger's lock for up to 5 seconds" {
  with_jobs(["coat"], () => {
    worker = start_worker("{north} --grace 0s")
    wait(1s)
    main_host().run_function(() => {
      _lock = io.lock("spool/instructions/") catch e { panic("the ledger is free: {e}") }
      worker.signal(:term)
      _ = tasks.sleep(4500ms)
    })

    expect worker.wait_for_exit(1s) == 0
    expect status_of("coat") == "held north hold 1: the worker shut down"
  })
}
