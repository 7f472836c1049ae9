// The order in which a table is offered jobs, when it refuses some of them.
import server/scenarios { power_loss, run_command, wait, wait_for }
import ./commands { expect_success }
import ./factory { north, start_worker, submit, with_jobs }
import ./fake_tables { Factory, Floor, cut_time }

with scenarios, Factory = Floor.new()

const mixed_jobs: [Str] = ["bad1", "bad2", "bad3", "good1", "good2", "good3", "good4", "good5"]

// Waits for this many cuts to begin, and returns the jobs that have been offered by then.
fn offers_until_cut(count: Int) -> Text {
  wait_for(1m, () => Factory.cuts().size == count)
  Factory.offers().map(offer => "{offer.cut(' ').0}").join(" ")
}

test "20 refused jobs cost a table one pause between cuts" {
  refused = List.filled_by(20, index => "bad{index}")
  with_jobs(refused.map(job => job[..]) + ["good1", "good2", "good3"], () => {
    for job in refused { Factory.refuse_always(job) }
    _ = start_worker(north)
    wait_for(26s, () => Factory.cuts().size == 1)
    wait((cut_time + 1500ms) * 2)
    expect Factory.cuts().size == 3
  })
}

test "refused jobs take turns, one between each cut and the next" {
  with_jobs(mixed_jobs, () => {
    for job in mixed_jobs[..3] { Factory.refuse_always(job) }
    _ = start_worker(north)
    expect offers_until_cut(5) == "bad1 bad2 bad3 good1 bad1 good2 bad2 good3 bad3 good4 bad1 good5"
  })
}

test "a canceled job's turn goes to the next, and a turn that ends in a cut earns another" {
  with_jobs(mixed_jobs, () => {
    for job in ["bad1", "bad3"] { Factory.refuse_always(job) }
    Factory.plan_trouble("north", :accept, :refuse)  // This one befalls bad2.
    _ = start_worker(north)
    expect offers_until_cut(1) == "bad1 bad2 bad3 good1"
    expect_success("spool cancel bad1")
    expect offers_until_cut(4) == "bad1 bad2 bad3 good1 bad2 bad3 good2 bad3 good3"
  })
}

test "a new worker forgets the failures" {
  with_jobs(mixed_jobs, () => {
    for job in mixed_jobs[..3] { Factory.refuse_always(job) }
    _ = start_worker(north)
    wait(1500ms)
    power_loss()
    _ = start_worker(north)
    expect offers_until_cut(1) == "bad1 bad2 bad1 bad2 bad3 good1"
  })
}

test "a failed job is tried again, even if refused jobs keep arriving and nothing is cut" {
  set_time_limit(120s)
  with_jobs(["coat"], () => {
    Factory.plan_trouble("north", :accept, :refuse)
    _ = start_worker(north)
    for number in 1..=120 {
      Factory.refuse_always("bad{number}")
      submit("bad{number}")
      wait_for(1m, () => Factory.offers().size >= number)
    }

    expect Factory.cuts().map(cut => cut.job) == ["coat"]
  })
}

test "a failed job is tried again, even if rushed jobs keep arriving" {
  set_time_limit(120s)
  with_jobs(["coat"], () => {
    Factory.plan_trouble("north", :accept, :refuse)
    _ = start_worker(north)
    wait(500ms)
    is_worker_new = each(true, false)
    if is_worker_new {
      power_loss()
      submit("first", "--rush")
      _ = start_worker(north)
    } else {
      submit("first", "--rush")
    }

    for number in 1..=101 {
      wait_for(1m, () => Factory.cuts().size == number)
      submit("hood{number}", "--rush")
    }

    // It goes ahead of the 100th job that's rushed under this worker.
    expect Factory.cuts().find_where(cut => cut.job == "coat")
      == if is_worker_new { 100 } else { 99 }
  })
}

test "each rush in a pause counts toward an overdue job, unless it's refused" {
  with_jobs(["coat", "vest"], () => {
    Factory.plan_trouble("north", :accept, :refuse)
    _ = start_worker("{north} --retry-pause 20s")
    wait(100ms)
    rushes = each(99, 100)
    for _ in 0..rushes { expect_success("spool rush vest") }
    for command in ["rush belt", "submit vest vest.cut --rush"] {
      expect run_command("spool {command}").exit_code == 1
    }

    expect Factory.visits() == 1
    expect offers_until_cut(1) == if rushes == 100 { "coat coat" } else { "coat vest" }
  })
}

test "a failed job is tried again, even if one that's always refused is rushed after every try" {
  set_time_limit(120s)
  with_jobs(["coat", "bad"], () => {
    Factory.plan_trouble("north", :accept, :refuse)
    Factory.refuse_always("bad")
    _ = start_worker(north)
    for number in 1..=100 {
      wait_for(1m, () => Factory.offers().size == number + 1)
      expect_success("spool rush bad")
    }

    expect offers_until_cut(1) == "coat {"bad ".repeat(100)}coat"
  })
}
