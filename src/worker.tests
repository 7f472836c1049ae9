// How the worker feeds the tables, and what it does when they or it fail.
import server/scenarios { power_loss, run_command, set_disk_fault, start_command, wait }
import ./commands { refused }
import ./factory {
  instructions_for, north, south, stage_of, start_worker, status_of, submit, unplugged, with_jobs,
}
import ./fake_tables { Factory, Floor, Trouble, Withdrawal, started_cuts, steps_before_start }

with scenarios, Factory = Floor.new()

test "the tables cut at the same time, each one job at a time, oldest first" {
  with_jobs(["coat", "skirt", "vest"], () => {
    _ = start_worker("{north} {south}")
    wait(2s)
    expect ["coat", "skirt", "vest"].map(job => status_of(job))
      == ["cutting north", "cutting south", "queued -"]

    wait(10s)
    expect status_of("coat") == "finished - cut on north"
    expect stage_of("skirt") == "finished" and stage_of("vest") == "finished"
    expect Factory.cuts().size == 3
    for cut in Factory.cuts() { expect cut.instructions == instructions_for(cut.job).bytes }
  })
}

test "an idle worker leaves the tables alone, and takes up a new job within a second" {
  with_jobs([], () => {
    _ = start_worker(north)
    wait(5s)
    expect Factory.visits() == 0
    submit("coat")
    wait(1s)
    expect started_cuts() == ["coat on north"]
  })
}

test "any trouble before the start is retried after a pause" {
  with_jobs(["coat"], () => {
    Factory.plan_trouble("north", each(steps_before_start), each(Trouble.all))
    _ = start_worker("{north} --retry-pause 4s")
    wait(3s)
    expect Factory.visits() == 1 and status_of("coat").starts_with("queued - not started on north")
    wait(10s)
    expect started_cuts() == ["coat on north"] and stage_of("coat") == "finished"
  })
}

test "a table that hangs up or refuses after its READY isn't told to start, and isn't held" {
  with_jobs(["coat"], () => {
    Factory.plan_withdrawal(
      each(
        Withdrawal { hangs_up: true },
        Withdrawal { words: copy "REFUSE the lid is open\n".bytes, hangs_up: false },
      )
    )

    _ = start_worker("{north} {south} --retry-pause 1h")
    wait(7s)
    expect status_of("coat") == "finished - cut on south"
  })
}

test "a table that backs out rests, and the operator is told what it said" {
  with_jobs(["coat"], () => {
    Factory.plan_withdrawal(Withdrawal { words: copy "REFUSE no cloth\n".bytes, hangs_up: true })
    _ = start_worker("{north} --retry-pause 4s")
    wait(3s)
    expect status_of("coat")
      == "queued - not started on north: unasked, the table said REFUSE no cloth"
    wait(10s)
    expect status_of("coat") == "finished - cut on north"
  })
}

// What a table might send unasked.
type Outburst = nothing | done | cutting | ready_again | blank_line | endless_line | noise(List<u8>)
type Tenths = Int where 0 <= it <= 9

fn Outburst.words(self) -> List<u8> {
  match self {
    :nothing => []
    :done => copy "DONE coat\n".bytes
    :cutting => copy "CUTTING coat\n".bytes
    :ready_again => copy "READY coat\n".bytes
    :blank_line => ['\n']
    :endless_line => List.filled(5000, 'x')
    :noise(bytes) => bytes
  }
}

test "only a table that waits in silence is told to start" (
  outburst: Outburst,
  tenths: Tenths,
  hangs_up: Bool,
) {
  words = outburst.words()
  with_jobs(["coat"], () => {
    set_disk_fault(:slow(500ms))  // Saving the start takes a second.
    backs_out = hangs_up or not words.is_empty()
    if backs_out {
      Factory.plan_withdrawal(Withdrawal { delay: 100ms * tenths, words, hangs_up })
    }

    _ = start_worker("{north} {south} --retry-pause 1h")
    wait(20s)
    table_name = if backs_out { "south" } else { "north" }
    expect status_of("coat") == "finished - cut on {table_name}"
    expect started_cuts() == ["coat on {table_name}"]
  })
}

test "a job goes past a table that's down and one that stalls, without waiting for their pauses" {
  with_jobs(["coat"], () => {
    Factory.plan_trouble("north", :later_ack, :stall)
    _ = start_worker("{unplugged} {north} {south} --retry-pause 1h")
    wait(3s)
    expect started_cuts() == ["coat on south"]
  })
}

test "a job that's always refused doesn't block the next" {
  with_jobs(["tent", "coat"], () => {
    Factory.refuse_always("tent")
    _ = start_worker(north)
    wait(12s)
    expect stage_of("coat") == "finished"
    expect status_of("tent")
      == "queued - not started on north: no ACCEPT tent: the table said REFUSE too wide"
  })
}

test "a table that didn't answer still gets the oldest job" {
  with_jobs(["coat", "skirt"], () => {
    Factory.plan_trouble("north", :greeting, :disconnect)
    _ = start_worker(north)
    wait(3s)
    expect started_cuts() == ["coat on north"]
  })
}

test "any trouble after the start holds the job and its table, and the other table goes on" {
  with_jobs(["coat", "skirt", "vest"], () => {
    Factory.plan_trouble("north", :done, each(Trouble.all))
    _ = start_worker("{north} {south}")
    wait(30s)
    expect status_of("coat").starts_with("held north hold 1: no DONE coat: ")
    expect started_cuts().sorted() == ["coat on north", "skirt on south", "vest on south"]
    expect Factory.visits() == 3
  })
}

test "the worker needs tables with different names, and timeouts above zero" {
  with_jobs([], () => {
    options = each("", "{north} {north}", "--table north", "{north} --cut-timeout 0s")
    expect run_command("spool run {options}").exit_code == 2
  })
}

test "a table that finishes after the cut timeout stays held" {
  with_jobs(["coat", "skirt"], () => {
    _ = start_command("spool run {north} --cut-timeout 3s")
    wait(20s)
    expect status_of("coat") == "held north hold 1: no DONE coat: silent for 3s"
    expect Factory.visits() == 1
  })
}

test "a hold survives a power cut" {
  with_jobs(["coat", "skirt"], () => {
    Factory.plan_trouble("north", :done, :disconnect)
    _ = start_worker(north)
    wait(7s)
    power_loss()
    restarted = start_worker(north)
    wait(10s)
    expect status_of("coat") == "held north hold 1: no DONE coat: disconnected"
    expect Factory.visits() == 1 and restarted.stderr().contains("job coat: HELD on north")
  })
}

test "a crash holds the job that was being cut, and requeues the one that was being sent" {
  with_jobs(["coat", "skirt"], () => {
    Factory.plan_trouble("south", :ready, :stall)
    crashing = start_worker("{north} {south}")
    wait(1s)
    if each(true, false) { power_loss() } else { crashing.signal(:kill) }
    wait(1s)
    expect status_of("coat") == "held north hold 1: the worker ended during the cut"
    expect status_of("skirt") == "queued - not started on south: the worker ended"

    _ = start_worker("{north} {south}")
    wait(10s)
    expect stage_of("coat") == "held" and started_cuts() == ["coat on north", "skirt on south"]
  })
}

test "a held table can't be reached by giving it a new name" {
  with_jobs(["coat", "skirt"], () => {
    _ = start_worker(north)
    wait(1s)
    power_loss()
    _ = start_worker("--table east=127.0.0.1:7001")
    wait(10s)
    expect Factory.offers() == ["coat on north"]
  })
}

test "a second worker is refused, and doesn't disturb the first" {
  with_jobs(["coat"], () => {
    _ = start_worker(north)
    wait(1s)
    expect run_command("spool run {south}") == refused("another worker is using this spool")
    wait(6s)
    expect stage_of("coat") == "finished"
  })
}
