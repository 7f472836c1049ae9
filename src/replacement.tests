// A spool that's replaced while its worker runs, as when someone moves it to a larger disk.
import io
import server/scenarios { main_host, read_file, wait }
import ./factory { north, south, stage_of, start_worker, submit, unplugged, with_jobs }
import ./fake_tables { Factory, Floor, Step }

with scenarios, Factory = Floor.new()

// Moves the spool aside, and puts a copy of it in its place.
fn replace_with_copy() {
  main_host().run_function(() => {
    copy_and_swap() catch e { panic("the spool can be replaced: {e}") }
  })
}

fn copy_and_swap() {
  _lock = io.lock("spool/instructions/")  // The copy is up to date.
  for part in ["instructions", "history"] {
    io.make_folders("copy/{part}")
    for job in io.list_names("spool/{part}") {
      io.copy_file("spool/{part}/{job}", "copy/{part}/{job}")
    }
  }

  io.copy_file("spool/ledger.json", "copy/ledger.json")

  // With two renames, the worker could find no spool at all between them.
  if not io.swap("copy", "spool") { panic("the disk can swap folders") }
}

test "a worker whose spool is replaced stops, and doesn't send the tables its jobs" {
  with_jobs([], () => {
    worker = start_worker(north)
    wait(1s)
    replace_with_copy()
    submit("coat")
    wait(1s)
    expect Factory.offers().size == 0
    expect worker.exit_code() == 1 and worker.stderr().contains("was replaced")
  })
}

test "whatever its worker was doing, a replaced spool is left to the next one" {
  jobs: [Str] = ["coat", "skirt"]
  with_jobs(jobs, () => {
    // The first table is caught at each step, or resting, or cutting. A second may be down.
    if each(true, false) {
      Factory.plan_trouble("north", each(Step.all), each(:stall, :refuse))
    }

    worker = start_worker("{north} {each("", unplugged)}")
    wait(500ms)
    replace_with_copy()
    saved = read_file("spool/ledger.json")
    held = jobs.filter(job => stage_of(job) == "held")
    has_successor = each(true, false)
    if has_successor { _ = start_worker("{north} {south}") }

    wait(15s)
    expect worker.exit_code() == 1 and worker.stderr().contains("was replaced")
    if has_successor {
      for job in jobs {
        expect stage_of(job) == if held.has(job) { "held" } else { "finished" }
      }
    } else {
      expect read_file("spool/ledger.json") == saved
    }
  })
}
