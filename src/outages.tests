// Which table a job takes once an outage is over.
import server/scenarios { run_command, start_command, wait, wait_for }
import ./commands { expect_success }
import ./factory { east, north, south, start_worker, status_of, submit, with_jobs }
import ./fake_tables { Factory, Floor, Step, started_cuts }

with scenarios, Factory = Floor.new()

test "a table that missed 50 connections gets a job after one try on each of the others" {
  with_jobs([], () => {
    for _ in 0..50 { Factory.plan_trouble("south", :greeting, :disconnect) }
    submit("vest", "--on south")
    _ = start_command("spool run {south} {north} {east} --retry-pause 10ms --reply-timeout 1s")
    wait_for(1m, () => Factory.visits() == 50)
    expect_success("spool cancel vest")
    wait(1s)

    step = each(Step.accept, Step.greeting)
    for name in ["north", "east", "north", "east"] { Factory.plan_trouble(name, step, :stall) }
    submit("coat")
    wait_for(1m, () => Factory.cuts().size == 1)
    expect Factory.visits() == 53
    expect started_cuts() == ["coat on south"]
  })
}

test "a missed connection only counts against a table if no other job needs the other one" {
  with_jobs(["cuff"], () => {
    Factory.plan_trouble("north", :greeting, :disconnect)
    _ = start_worker("{north} {south}")
    wait(7s)
    expect status_of("cuff") == "finished - cut on south"

    submit("coat")
    is_alone = each(true, false)
    if not is_alone { submit("vest", "--on south") }
    expect status_of("coat") == "queued -"  // The worker hasn't looked yet.
    wait(1s)
    expect status_of("coat") == if is_alone { "cutting south" } else { "cutting north" }
    expect is_alone or status_of("vest") == "cutting south"
  })
}

test "a table has recovered once it gives its name, even if that job is then routed away" {
  with_jobs([], () => {
    submit("cuff", "--on north")
    Factory.plan_trouble("north", :greeting, :disconnect)
    step = each(Step.greeting, Step.accept)
    Factory.plan_trouble("north", step, :stall)
    _ = start_worker("{north} {south}")
    wait(2s)
    expect_success("spool route cuff --on west")
    wait(1s)
    submit("coat")
    wait(1s)
    expect status_of("coat") == if step is :accept { "cutting north" } else { "cutting south" }
  })
}
