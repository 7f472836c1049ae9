// What the commands and the worker make of a spool whose files are damaged, unreadable or gone.
import server/scenarios {
  check_all_or_nothing, main_host, power_loss, read_file, remove_file, run_command, wait,
  write_file,
}
import ./commands { expect_failure, expect_success }
import ./factory { instructions_for, north, stage_of, start_worker, status_of, with_jobs }
import ./fake_tables { Factory, Floor, started_cuts }

with scenarios, Factory = Floor.new()

// Leaves the coat cut and in the history, with the worker running.
fn with_finished_coat(scene: fn()) {
  with_jobs(["coat"], () => {
    _ = start_worker(north)
    wait(7s)
    expect stage_of("coat") == "finished"
    scene()
  })
}

fn expect_no_second_cut(reason: Str) {
  for command in ["submit coat coat.cut", "status coat", "requeue coat"] {
    expect_failure("spool {command}", reason)
  }

  wait(7s)
  expect started_cuts() == ["coat on north"]
}

test "a finished job whose record is damaged isn't taken for a new one" {
  with_finished_coat(() => {
    write_file("spool/history/coat", each("", `{"instructions":`, "\{}", "null"))
    expect_no_second_cut("is damaged")
  })
}

test "a finished job whose record can't be read isn't taken for a new one" {
  with_finished_coat(() => {
    main_host().edit_disk(disk => disk.denied.push("spool/history/coat"))
    expect_no_second_cut("denied")
  })
}

test "a history that's gone isn't taken for an empty one, and init doesn't replace it" {
  with_finished_coat(() => {
    main_host().run_function(() => {
      io.remove_tree("spool/history") catch e { panic("the history can be removed: {e}") }
    })

    expect_failure("spool init", "is a spool already")
    expect_no_second_cut("history is missing")
  })
}

// The coat is held on north.
fn with_held_coat_and_no_worker(scene: fn()) {
  with_jobs(["coat"], () => {
    Factory.plan_trouble("north", :done, :disconnect)
    worker = start_worker(north)
    wait(7s)
    worker.signal(:term)
    expect worker.wait_for_exit(1s) == 0 and stage_of("coat") == "held"
    scene()
  })
}

test "a ledger that's gone isn't taken for an empty one, and init doesn't forget its holds" {
  with_held_coat_and_no_worker(() => {
    remove_file("spool/ledger.json")
    expect_failure("spool init", "has lost its ledger")
    for command in ["status", "submit coat coat.cut", "run {north}"] {
      expect_failure("spool {command}", "isn't a spool")
    }
  })
}

test "whatever fails, a hold is decided or stays as it was" {
  with_held_coat_and_no_worker(() => {
    // A finished job's instructions may be left over.
    decision = each("finish", "requeue")
    left_over: List<Text> = if decision == "finish" { ["spool/instructions/coat"] } else { [] }
    check_all_or_nothing(
      "spool {decision} coat --hold 1",
      reads: ["spool status", "spool status coat"],
      ignored_files: left_over,
    )
  })
}

// Each change that an operator can make, with its job and the stage that it leads to.
const changes: List<(Text, Text, Text)> = [
  ("submit skirt coat.cut", "skirt", "queued"),
  ("finish coat --hold 1", "coat", "finished"),
  ("requeue coat --hold 1", "coat", "queued"),
  ("cancel coat --hold 1", "coat", "canceled"),
]

test "whatever befell a change, it survives a power cut once it has been repeated" {
  (command, job, stage) = each(changes)
  with_held_coat_and_no_worker(() => {
    simulate(() => { _ = run_command("spool {command}") })
    _ = run_command("spool {command}")
    power_loss()
    expect stage_of(job) == stage
  })
}

test "whatever befell a change, a power cut doesn't take back what the status then says" {
  (command, job, _) = each(changes)
  question = each("spool status", "spool status {job}")
  with_held_coat_and_no_worker(() => {
    simulate(() => { _ = run_command("spool {command}") })
    answer = run_command(question)
    power_loss()
    expect run_command(question) == answer
  })
}

const table_changes: List<Text> = ["route coat --on south", "disable north", "enable south"]

test "whatever fails, a route or a table's service changes whole or not at all" {
  command = each(table_changes)
  with_held_coat_and_no_worker(() => {
    expect_success("spool disable south")
    check_all_or_nothing("spool {command}", reads: ["spool status", "spool tables"])
  })
}

test "whatever befell a route or a table's service, a power cut doesn't take back the list" {
  command = each(table_changes)
  with_held_coat_and_no_worker(() => {
    expect_success("spool disable south")
    simulate(() => { _ = run_command("spool {command}") })
    answer = run_command("spool tables")
    power_loss()
    expect run_command("spool tables") == answer
    expect status_of("coat") == "held north hold 1: no DONE coat: disconnected"
  })
}

test "a held job whose stage is garbled isn't taken for a queued one" {
  with_held_coat_and_no_worker(() => {
    saved = read_file("spool/ledger.json") else panic("there's a ledger")
    write_file("spool/ledger.json", saved.replace(each("stage", "held"), "stagd"))
    for command in ["status", "run {north}"] { expect_failure("spool {command}", "is damaged") }
  })
}

test "a held job whose stage is missing isn't taken for a queued one" {
  with_held_coat_and_no_worker(() => {
    saved = read_file("spool/ledger.json") else panic("there's a ledger")
    write_file("spool/ledger.json", saved.replace(`"stage":{"held":"north"},`, ""))
    for command in ["status", "run {north}"] { expect_failure("spool {command}", "is damaged") }
  })
}

// Each stage that follows the start command or a cancel, as it's saved and as it's shown.
const later_stages: List<(Text, Text)> = [
  (`{"cutting":"north"}`, "held"),
  (`{"held":"north"}`, "held"),
  (`"finished"`, "finished"),
  (`"canceled"`, "canceled"),
]

test "whichever entries a job's record has lost, it's damaged or keeps its stage" {
  (saved_stage, stage) = each(later_stages)
  entries: List<Text> = [
    `"instructions": {"size": 1, "checksum": 0}`,
    `"stage": ` + saved_stage,
    `"note": "stage"`,
  ]

  var kept = List<Text>()
  for entry in entries {
    if each(true, false) { kept.push(entry) }
  }

  record = "\{{kept.join(", ")}}"
  with_jobs([], () => {
    if stage == "held" {
      whole = `{"instructions": {"size": 1, "checksum": 0}, "stage": "queued", "note": ""}`
      write_file("spool/ledger.json", `{"jobs": {"stage": ` + whole + `, "coat": ` + record + "}}")
    } else {
      write_file("spool/history/coat", record)
    }

    if kept.has(entries[0]) and kept.has(entries[1]) {
      expect stage_of("coat") == stage
    } else {
      expect_failure("spool status coat", "is damaged")
    }
  })
}

test "a worker that can't read the ledger fails, and leaves it as it is" {
  with_jobs([], () => {
    worker = start_worker(north)
    wait(1s)
    write_file("spool/ledger.json", "")
    expect worker.wait_for_exit(1s) == 1 and worker.stderr().contains("is damaged")
    expect read_file("spool/ledger.json") == ""
  })
}

test "instructions that were damaged in the spool aren't cut" {
  with_jobs(["coat", "skirt"], () => {
    write_file("spool/instructions/coat", instructions_for("goat"))
    _ = start_worker(north)
    wait(12s)
    expect started_cuts() == ["skirt on north"] and status_of("coat").contains("they've changed")
  })
}

type Damage = first_byte | last_byte | cut_short | lengthened | emptied | removed

test "a job whose instructions are damaged or gone is only sent once they're restored" {
  with_jobs(["coat"], () => {
    file = "spool/instructions/coat"
    good = instructions_for("coat")
    match each(Damage.all) {
      :first_byte => write_file(file, "!{good.last_bytes(good.size - 1)}")
      :last_byte => write_file(file, "{good.first_bytes(good.size - 1)}!")
      :cut_short => write_file(file, good.first_bytes(good.size - 1))
      :lengthened => write_file(file, "{good}!")
      :emptied => write_file(file, "")
      :removed => remove_file(file)
    }

    _ = start_worker(north)
    wait(2s)
    expect Factory.offers().is_empty()
    expect status_of("coat").starts_with("queued - not started on north: can't read its")

    write_file(file, good)
    wait(10s)
    expect Factory.cuts().map(cut => cut.instructions.utf8_lossy()) == [good]
  })
}

test "a decision that's saved is reported, even if the job's instructions can't be removed" {
  with_jobs(["coat"], () => {
    remove_file("spool/instructions/coat")
    write_file("spool/instructions/coat/in-the-way", "")
    result = run_command("spool cancel coat")
    expect result.exit_code == 0 and result.stderr.contains("couldn't be removed")
    expect stage_of("coat") == "canceled"
  })
}
