// What a job's note tells an operator.
import server/scenarios { wait }
import ./factory { north, start_worker, status_of, with_jobs }
import ./fake_tables { Factory, Floor }

with scenarios, Factory = Floor.new()

test "the note and the log say when a table hangs up in the middle of its DONE" {
  with_jobs(["coat"], () => {
    Factory.plan_trouble("north", :done, :half_reply)
    worker = start_worker(north)
    wait(6s)
    note = "hold 1: no DONE coat: disconnected in the middle of a reply"
    expect status_of("coat") == "held north {note}"
    expect worker.stderr().contains("no DONE coat: disconnected in the middle of a reply")
  })
}
