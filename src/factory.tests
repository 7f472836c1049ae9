// Helpers for tests that run the real main beside the fake tables.
import server/scenarios { HostProcess, run_command, start_command, wait, write_file }
import ./commands { expect_success }
import ./fake_tables
import ./main

pub const north = "--table north=127.0.0.1:7001"
pub const south = "--table south=127.0.0.1:7002"
pub const east = "--table east=127.0.0.1:7003"
pub const unplugged = "--table unplugged=127.0.0.1:7009"

// Runs a scene in which these jobs have been queued.
pub fn with_jobs(jobs: [Str], scene: fn()) {
  scenarios.run(main.main, autostart: false, beside: fake_tables.serve, () => {
    expect_success("spool init")
    for job in jobs { submit(job) }
    scene()
  })
}

// These fill two chunks, and differ for each job.
pub fn instructions_for(job: Str) -> Text { "{job};".repeat(5000).first_bytes(5000) }

pub fn submit(job: Str, options: Str = "") {
  write_file("{job}.cut", instructions_for(job))
  expect_success("spool submit {job} {job}.cut {options}")
}

pub fn start_worker(options: Str) -> HostProcess {
  start_command("spool run --reply-timeout 2s --cut-timeout 8s {options}")
}

// Returns the open jobs, in the order that the status lists them.
pub fn listed_jobs() -> Text {
  run_command("spool status").stdout.lines()[1..].map(line => line.cut(' ').0).join(" ")
}

fn status_words(job: Str) -> List<Text>? {
  [_, line] = run_command("spool status {job}").stdout.lines() else return none
  line.words().map(word => "{word}")
}

// Returns the job's stage, table and note from the status, with single spaces.
pub fn status_of(job: Str) -> Text {
  words = status_words(job) else return "unknown"
  (words[1..3] + words[4..]).join(" ")
}

// Returns the job's column ON.
pub fn route_of(job: Str) -> Text { status_words(job).map(words => words[3]) else "unknown" }

pub fn stage_of(job: Str) -> Text { status_of(job).cut(' ').0 }

// Returns the command for a decision, as an operator would write it who had seen this status.
pub fn command_for(decision: Str, job: Str, status: Str) -> Text {
  command = "spool {decision} {job}"
  ["held", _, "hold", number, ..] = status.words().list() else return command
  "{command} --hold {number.trim_suffix(":")}"
}
