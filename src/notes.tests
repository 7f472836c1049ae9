// What a job's note and the log tell an operator.
import server/scenarios { run_command, wait }
import ./commands { expect_success }
import ./factory { north, start_worker, status_of, with_jobs }
import ./fake_tables { Factory, Floor, Step }

with scenarios, Factory = Floor.new()

test "the note and the log say when a table hangs up in the middle of its DONE" {
  with_jobs(["coat"], () => {
    Factory.plan_trouble("north", :done, :half_reply)
    worker = start_worker(north)
    wait(6s)
    note = "hold 1: no DONE coat: disconnected in the middle of a reply"
    expect status_of("coat") == "held north {note}"
    expect worker.stderr().contains("no DONE coat: disconnected in the middle of a reply")
  })
}

test "a job keeps its note while it's sent again, and loses it once it's cutting" {
  with_jobs(["coat"], () => {
    for step in [Step.accept, Step.done] { Factory.plan_trouble("north", step, :half_reply) }
    Factory.plan_delay("north", :ready, 1500ms)
    _ = start_worker(north)
    reason = "disconnected in the middle of a reply"
    wait(2s)
    expect status_of("coat") == "sending north not started on north: no ACCEPT coat: {reason}"
    wait(2s)
    expect status_of("coat") == "cutting north"
    wait(5s)
    expect status_of("coat") == "held north hold 1: no DONE coat: {reason}"
  })
}

test "the log says why a job wasn't started, and what became of it" {
  (command, logged) = each(
    ("rush coat", `queued again, not started on north: "no READY coat: disconnected"`),
    ("cancel coat", "not started on north, because it was canceled"),
    ("disable north", "not started on north, because an operator ruled that table out"),
  )

  with_jobs(["coat"], () => {
    Factory.plan_delay("north", :ready, 200ms)
    Factory.plan_trouble("north", :ready, :disconnect)
    worker = start_worker(north)
    wait(100ms)
    expect_success("spool {command}")
    wait(500ms)
    expect worker.stderr().contains("job coat: {logged}\n")
  })
}
