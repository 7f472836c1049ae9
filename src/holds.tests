// A decision only ends the hold that its operator saw.
import server/scenarios { run_command, wait }
import ./factory { command_for, north, stage_of, start_worker, status_of, with_jobs }
import ./fake_tables { Factory, Floor, started_cuts }

with scenarios, Factory = Floor.new()

fn lay_out_new_cloth() {
  Factory.inspect("north")
  Factory.allow_another_cut("coat")
}

test "a cancel that was meant for a queued job doesn't free the table that it's now held on" {
  with_jobs(["coat", "vest"], () => {
    Factory.plan_trouble("north", :done, :disconnect)
    _ = start_worker(north)
    wait(7s)
    expect run_command("spool cancel coat").exit_code == 1
    wait(7s)
    expect stage_of("coat") == "held" and started_cuts() == ["coat on north"]
  })
}

test "a requeue that's given twice doesn't end the next hold too" {
  with_jobs(["coat"], () => {
    for _ in 0..2 { Factory.plan_trouble("north", :done, :disconnect) }
    _ = start_worker(north)
    wait(7s)
    requeue = command_for("requeue", "coat", status_of("coat"))
    lay_out_new_cloth()
    expect run_command(requeue).exit_code == 0
    wait(7s)
    expect run_command(requeue).exit_code == 1
    wait(7s)
    expect stage_of("coat") == "held" and started_cuts().size == 2
  })
}
