// A job only goes to the tables that may cut it.
import server/scenarios { power_loss, run_command, wait }
import ./factory {
  north, route_of, south, stage_of, start_worker, status_of, submit, unplugged, with_jobs,
}
import ./fake_tables { Factory, Floor, started_cuts }

with scenarios, Factory = Floor.new()

test "a job's tables are shown once each, sorted by name" {
  with_jobs(["vest"], () => {
    submit("hood", "--on south --on east --on south")
    expect run_command("spool status").stdout == """
      JOB   STAGE   TABLE  ON          NOTE
      vest  queued  -      *
      hood  queued  -      east,south

      """
  })
}

test "a job that waits for a table that's busy, down or unknown holds up no other" {
  with_jobs([], () => {
    submit("tent", "--on unplugged --on west")
    for job in ["coat", "vest"] { submit(job, "--on north") }
    submit("cuff")
    _ = start_worker("{north} {south} {unplugged}")
    wait(1s)
    expect started_cuts().sorted() == ["coat on north", "cuff on south"]
    wait(20s)
    expect Factory.offers().sorted() == ["coat on north", "cuff on south", "vest on north"]
    expect stage_of("vest") == "finished"
  })
}

test "a job keeps its tables through a retry, a power cut, a requeue and its end" {
  with_jobs([], () => {
    submit("coat", "--on south")
    Factory.plan_trouble("south", :ready, :refuse)
    _ = start_worker("{north} {south}")
    wait(3s)
    power_loss()
    _ = start_worker("{north} {south}")
    Factory.inspect("south")
    Factory.allow_another_cut("coat")
    expect run_command("spool requeue coat --hold 1").exit_code == 0
    wait(7s)
    expect Factory.offers() == ["coat on south", "coat on south", "coat on south"]
    expect status_of("coat") == "finished - cut on south" and route_of("coat") == "south"
  })
}

test "a job that may go anywhere leaves a table to one that names it" {
  with_jobs(["cuff"], () => {
    submit("coat", "--on north")
    _ = start_worker(each("{north} {south}", "{south} {north}"))
    wait(1s)
    expect status_of("cuff") == "cutting south" and status_of("coat") == "cutting north"
  })
}
