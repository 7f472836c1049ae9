// The operator's commands, with no worker running.
import server/scenarios {
  CommandResult, check_all_or_nothing, check_concurrent, power_loss, read_file, run_command,
  set_disk_fault, write_file,
}
import ./commands { expect_failure, expect_success, refused }

with scenarios

fn with_spool(scene: fn()) {
  scenarios.run(main, autostart: false, files: [("a.cut", "X0Y0"), ("empty.cut", "")], () => {
    expect run_command("spool init") == CommandResult {}
    scene()
  })
}

test "jobs are listed in the order that they were submitted" {
  with_spool(() => {
    expect run_command("spool submit skirt a.cut") == CommandResult { stdout: "skirt is queued\n" }
    expect_success("spool submit coat a.cut")
    expect run_command("spool status").stdout == """
      JOB    STAGE   TABLE  ON  NOTE
      skirt  queued  -      *
      coat   queued  -      *

      """
  })
}

test "a second job of the same name is refused, and doesn't replace the first's instructions" {
  with_spool(() => {
    expect_success("spool submit coat a.cut")
    write_file("a.cut", "X9Y9")
    expect run_command("spool submit coat a.cut") == refused("that job has been submitted already")
    expect read_file("spool/instructions/coat") == "X0Y0"
  })
}

test "mistakes on the command line are refused" {
  with_spool(() => {
    expect run_command("spool submit coat empty.cut") == refused(`"empty.cut" is empty`)
    expect run_command("spool submit coat b.cut") == refused(`"b.cut": no such file or folder`)
    expect run_command("spool submit ../coat a.cut").exit_code == 2
    expect run_command("spool init") == refused(`"spool" is a spool already`)
    expect run_command("spoil status")
      == refused(`"spoil" isn't a spool (the command init makes one)`)
  })
}

test "a queued job can be canceled, but not finished or requeued" {
  with_spool(() => {
    expect run_command("spool cancel coat") == refused("coat: there's no such job")
    expect_success("spool submit coat a.cut")
    expect run_command("spool {each("finish", "requeue")} coat")
      == refused("coat: not possible, because the job is queued")
    expect run_command("spool cancel coat") == CommandResult { stdout: "coat is canceled\n" }
    expect run_command("spool requeue coat")
      == refused("coat: not possible, because the job is canceled")
    expect run_command("spool submit coat a.cut") == refused("that job has been submitted already")
  })
}

// Has the coat held and the vest queued, as they were saved before holds had numbers.
fn with_old_spool(scene: fn()) {
  with_spool(() => {
    start = `{"instructions":{"size":5,"checksum":1509581228},`
    coat = start + `"stage":{"held":"north"},"note":"no DONE coat: disconnected"}`
    vest = start + `"stage":"queued","note":""}`
    write_file("spool/ledger.json", `{"jobs":{"coat":` + coat + `,"vest":` + vest + "}}")
    write_file("spool/history/cuff", start + `"stage":"finished","note":"cut on north"}`)
    for job in ["coat", "vest"] { write_file("spool/instructions/{job}", "X0Y0*") }
    scene()
  })
}

test "a decision that doesn't name its job's hold is refused, says why and changes nothing" {
  held = "the job is held on north, so check that table and then decide with --hold 1"
  (job, option, reason) = each(
    ("coat", "", held),
    ("coat", "--hold 2", held),
    ("vest", "--hold 1", "not possible, because the job is queued"),
    ("cuff", "--hold 1", "not possible, because the job is finished"),
    ("cape", "--hold 1", "there's no such job"),
  )

  with_old_spool(() => {
    saved = read_file("spool/ledger.json")
    expect run_command("spool {each(Decision.all).name} {job} {option}")
      == refused("{job}: {reason}")
    expect read_file("spool/ledger.json") == saved
  })
}

test "a job that's held in an old spool is in hold 1" {
  with_old_spool(() => {
    expect run_command("spool status coat").stdout == """
      JOB   STAGE  TABLE  ON  NOTE
      coat  held   north  *   hold 1: no DONE coat: disconnected

      """
    decision = each(Decision.all)
    expect run_command("spool {decision.name} coat --hold 1")
      == CommandResult { stdout: "coat is {decision.past_tense}\n" }
    if decision is :requeue {
      expect run_command("spool cancel coat") == CommandResult { stdout: "coat is canceled\n" }
    }
  })
}

test "a hold's number has to be a whole number from 1 up" {
  with_old_spool(() => {
    number = each("0", "-1", "1.5", "one", "")
    expect run_command("spool {each(Decision.all).name} coat --hold {number}").exit_code == 2
  })
}

test "a route needs either --on or --any, and a table's name has to be a name" {
  with_old_spool(() => {
    command = each(
      "route vest",
      "route vest --any --on west",
      "route vest --on",
      "route vest --on east,west",
      "submit hood a.cut --on ../west",
      "disable",
      "disable .west",
      "enable *",
    )

    expect run_command("spool {command}").exit_code == 2
  })
}

fn with_warnings(stdout: Str, table_names: [Str]) -> CommandResult {
  warnings = table_names.map(
    name => "spooler: warning: the latest worker wasn't given {name}, so check its spelling\n"
  )
  CommandResult { stdout, stderr: warnings.join("") }
}

test "an old spool has every job on any table, no table disabled and no latest worker" {
  with_old_spool(() => {
    saved = read_file("spool/ledger.json") else panic("there's a ledger")
    write_file("spool/ledger.json", saved.replace(`disconnected"`, `disconnected","hold_number":2`))
    expect run_command("spool submit hood a.cut --on south --on east --on south")
      == with_warnings("hood is queued\n", ["south", "east"])
    expect run_command("spool submit hood a.cut --on north")
      == refused("that job has been submitted already")
    expect run_command("spool route coat --on south")
      == with_warnings("coat may be cut on south\n", ["south"])
    expect run_command("spool route hood --any --on west").exit_code == 2
    expect run_command("spool route cuff --any")
      == refused("cuff: not possible, because the job is finished")
    expect run_command("spool disable north") == with_warnings("north is disabled\n", ["north"])
    expect run_command("spool status").stdout == """
      JOB   STAGE   TABLE  ON          NOTE
      coat  held    north  south       hold 2: no DONE coat: disconnected
      vest  queued  -      *
      hood  queued  -      east,south

      """
    expect run_command("spool tables").stdout == """
      TABLE  SERVICE   STAGE  JOB   WAITING
      east   unknown   free   -     1
      north  disabled  held   coat  0
      south  unknown   free   -     1

      """
  })
}

test "an old spool keeps its order until a job is rushed, and a refusal moves nothing" {
  with_old_spool(() => {
    saved = read_file("spool/ledger.json") else panic("there's a ledger")
    write_file("spool/ledger.json", saved.replace(`disconnected"`, `disconnected","hold_number":2`))
    expect run_command("spool submit hood a.cut --rush --on south")
      == with_warnings("hood is queued\n", ["south"])
    expect run_command("spool status").stdout == """
      JOB   STAGE   TABLE  ON     NOTE
      hood  queued  -      south
      coat  held    north  *      hold 2: no DONE coat: disconnected
      vest  queued  -      *

      """
    expect run_command("spool rush vest") == CommandResult { stdout: "vest is rushed\n" }
    expect run_command("spool rush coat") == CommandResult { stdout: "coat is rushed\n" }
    expect run_command("spool submit hood a.cut --rush")
      == refused("that job has been submitted already")
    expect run_command("spool rush cuff")
      == refused("cuff: not possible, because the job is finished")
    expect run_command("spool rush belt") == refused("belt: there's no such job")
    expect run_command("spool status").stdout == """
      JOB   STAGE   TABLE  ON     NOTE
      coat  held    north  *      hold 2: no DONE coat: disconnected
      vest  queued  -      *
      hood  queued  -      south

      """
  })
}

test "a spool from before rushes were counted opens with its notes, which a rush keeps" {
  with_old_spool(() => {
    start = `{"instructions":{"size":5,"checksum":1509581228},"hold_number":1,`
    cut_short = `"note":"no DONE coat: disconnected in the middle of a reply"}`
    silent = `"note":"not started on north: no TABLE north: silent for 10s"}`
    jobs = [
      `"coat":` + start + `"stage":{"held":"south"},` + cut_short,
      `"hood":` + start + `"stage":{"sending":"east"},` + silent,
      `"vest":` + start + `"stage":"queued",` + silent,
    ]

    tables = `"disabled":[],"worker_tables":["north","south","east"]`
    write_file("spool/ledger.json", `{"jobs":{` + jobs.join(",") + "}," + tables + "}")
    write_file("spool/instructions/hood", "X0Y0*")
    for job in ["vest", "vest", "coat"] {
      expect run_command("spool rush {job}") == CommandResult { stdout: "{job} is rushed\n" }
    }

    saved = read_file("spool/ledger.json")
    expect run_command("spool rush cuff")
      == refused("cuff: not possible, because the job is finished")
    expect read_file("spool/ledger.json") == saved
    expect run_command("spool status").stdout == """
      JOB   STAGE   TABLE  ON  NOTE
      coat  held    south  *   hold 1: no DONE coat: disconnected in the middle of a reply
      vest  queued  -      *   not started on north: no TABLE north: silent for 10s
      hood  queued  -      *   not started on east: the worker ended

      """
    expect run_command("spool requeue coat --hold 1")
      == CommandResult { stdout: "coat is requeued\n" }
    expect run_command("spool status").stdout == """
      JOB   STAGE   TABLE  ON  NOTE
      coat  queued  -      *   requeued by an operator
      vest  queued  -      *   not started on north: no TABLE north: silent for 10s
      hood  queued  -      *   not started on east: the worker ended

      """
  })
}

test "a spool with routes, rushes and a cut that its worker left behind opens as it was saved" {
  start = `{"instructions":{"size":5,"checksum":1509581228},`
  coat = start + `"stage":{"cutting":"north"},"note":"","hold_number":3,"last_rush":2}`
  vest = start + `"stage":"queued","note":"","hold_number":1,"route":["south"],"last_rush":0}`
  cuff = start + `"stage":"finished","note":"cut on north","hold_number":1,"last_rush":1}`
  rest = `"disabled":["south"],"worker_tables":["south","north"],"rush_count":2}`
  with_spool(() => {
    write_file("spool/ledger.json", `{"jobs":{"coat":` + coat + `,"vest":` + vest + "}," + rest)
    write_file("spool/history/cuff", cuff)
    for job in ["coat", "vest"] { write_file("spool/instructions/{job}", "X0Y0*") }

    expect run_command("spool init") == refused(`"spool" is a spool already`)
    expect run_command("spool submit hood empty.cut") == refused(`"empty.cut" is empty`)
    jobs = """
      JOB   STAGE   TABLE  ON     NOTE
      coat  held    north  *      hold 3: the worker ended during the cut
      vest  queued  -      south

      """
    expect run_command("spool status") == CommandResult { stdout: jobs }

    expect run_command("spool finish coat --hold 3")
      == CommandResult { stdout: "coat is finished\n" }
    finished = """
      JOB   STAGE     TABLE  ON  NOTE
      coat  finished  -      *   finished by an operator

      """
    expect run_command("spool status coat") == CommandResult { stdout: finished }

    expect run_command("spool enable south") == CommandResult { stdout: "south is enabled\n" }
    expect run_command("spool route vest --any")
      == CommandResult { stdout: "vest may be cut on any table\n" }
    tables = """
      TABLE  SERVICE  STAGE  JOB  WAITING
      north  enabled  free   -    0
      south  enabled  free   -    0

      """
    expect run_command("spool tables") == CommandResult { stdout: tables }
  })
}

test "a closed job leaves the list and gives up its instructions, but can still be looked up" {
  with_spool(() => {
    expect run_command("spool status coat") == refused("there's no such job")
    expect_success("spool submit coat a.cut")
    expect_success("spool cancel coat")
    expect run_command("spool status").stdout == "JOB  STAGE  TABLE  ON  NOTE\n"
    expect read_file("spool/instructions/coat") is none
    expect run_command("spool status coat").stdout == """
      JOB   STAGE     TABLE  ON  NOTE
      coat  canceled  -      *   canceled by an operator

      """
  })
}

test "a damaged ledger is reported, and left as it is" {
  with_spool(() => {
    damaged = each("", `{"jobs":`, "\{}")
    write_file("spool/ledger.json", damaged)
    expect_failure("spool submit coat a.cut", "is damaged")
    expect read_file("spool/ledger.json") == damaged
  })
}

test "two submissions at once act as if one ran after the other" {
  second = each("spool submit coat a.cut", "spool submit skirt a.cut", "spool status")
  with_spool(() => check_concurrent("spool submit coat a.cut", second, reads: ["spool status"]))
}

test "a route or a disable, and another change at once, act as if one ran after the other" {
  set_time_limit(120s)
  first = each("route vest --on east", "disable east")
  second = each("route vest --on west", "cancel vest", "enable east", "requeue coat --hold 1")
  with_old_spool(() => {
    check_concurrent("spool {first}", "spool {second}", reads: ["spool status", "spool tables"])
  })
}

test "a rush and another change at once act as if one ran after the other" {
  set_time_limit(120s)
  second = each("rush coat", "submit hood a.cut --rush", "cancel vest", "requeue coat --hold 1")
  with_old_spool(() => {
    check_concurrent("spool rush vest", "spool {second}", reads: ["spool status"])
  })
}

test "whatever fails, a job is rushed or nothing moves" {
  command = each("rush vest", "submit hood a.cut --rush")
  with_old_spool(() => check_all_or_nothing("spool {command}", reads: ["spool status"]))
}

test "whatever fails, a rush that has succeeded survives a power cut" {
  (command, job) = each(("rush vest", "vest"), ("submit hood a.cut --rush", "hood"))
  with_old_spool(() => {
    result = simulate(() => run_command("spool {command}"))
    power_loss()
    if result.exit_code == 0 {
      expect run_command("spool status").stdout.lines()[1].starts_with(job)
    }
  })
}

test "whatever fails, a job is submitted whole or not at all" {
  with_spool(() => check_all_or_nothing("spool submit coat a.cut", reads: ["spool status"]))
}

test "whatever fails, a job moves to the history or stays as it was" {
  with_spool(() => {
    expect_success("spool submit coat a.cut")

    // A closed job's instructions may be left over. The next test covers an open job's.
    check_all_or_nothing(
      "spool cancel coat",
      reads: ["spool status", "spool status coat"],
      ignored_files: ["spool/instructions/coat"],
    )
  })
}

test "whatever fails, a job that's still open has its instructions" {
  with_spool(() => {
    simulate(() => {
      _ = run_command("spool submit coat a.cut")
      _ = run_command("spool cancel coat")
    })

    if run_command("spool status").stdout.contains("coat") {
      expect read_file("spool/instructions/coat") == "X0Y0"
    }
  })
}

test "a job that's said to be submitted already survives a power cut" {
  with_spool(() => {
    simulate(() => { _ = run_command("spool submit coat a.cut") })
    again = run_command("spool submit coat a.cut")
    expect again.exit_code == 0 or again == refused("that job has been submitted already")
    power_loss()
    expect run_command("spool status").stdout.contains("coat")
  })
}

test "if the disk can't sync, a job isn't said to be submitted, and the status has a warning" {
  with_spool(() => {
    expect_success("spool submit coat a.cut")
    set_disk_fault(:error)
    again = run_command("spool submit coat a.cut")
    expect again.exit_code == 1 and not again.stderr.contains("submitted already")
    shown = run_command("spool status")
    expect shown.exit_code == 0 and shown.stdout.contains("coat")
    expect shown.stderr.contains("a power cut may undo")
  })
}
