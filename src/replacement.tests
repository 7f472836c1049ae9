// A spool that's replaced while its worker runs, as when someone moves it to a larger disk.
import io
import server/scenarios { main_host, wait }
import ./factory { north, start_worker, submit, with_jobs }
import ./fake_tables { Factory, Floor }

with scenarios, Factory = Floor.new()

// Moves the spool aside, and puts a copy of it in its place.
fn replace_with_copy() {
  main_host().run_function(() => {
    copy_and_swap() catch e { panic("the spool can be replaced: {e}") }
  })
}

fn copy_and_swap() {
  io.make_folders("copy/history")
  io.make_folders("copy/instructions")
  io.copy_file("spool/ledger.json", "copy/ledger.json")
  for job in io.list_names("spool/instructions") {
    io.copy_file("spool/instructions/{job}", "copy/instructions/{job}")
  }

  io.rename("spool", "aside")
  io.rename("copy", "spool")
}

test "a worker whose spool is replaced stops, and doesn't send the tables its jobs" {
  with_jobs([], () => {
    worker = start_worker(north)
    wait(1s)
    replace_with_copy()
    submit("coat")
    wait(1s)
    expect Factory.offers().size == 0
    expect worker.exit_code() == 1 and worker.stderr().contains("was replaced")
  })
}
