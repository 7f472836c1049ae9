// Describes jobs and tables for an operator.
import unicode
import ./ledger { Job, Ledger, Name, Refusal, Route, Stage }

pub table stage_word(stage: Stage) -> Literal {
  :queued     => "queued"
  :sending(_) => "sending"
  :cutting(_) => "cutting"
  :held(_)    => "held"
  :finished   => "finished"
  :canceled   => "canceled"
}

pub fn explain(refusal: Refusal) -> LogLine {
  match refusal {
    :name_in_use => "that job has been submitted already"
    :no_such_job => "there's no such job"
    :table_in_use => "the table has another job"
    :table_ruled_out => "the table may not cut that job"
    :wrong_stage(stage) => "not possible, because the job is {stage_word(stage)}"
    :wrong_hold(table_name, needed) =>
      "the job is held on {table_name}, so check that table and then decide with --hold {needed}"
  }
}

pub fn route_text(route: Route?) -> Text? { route.map(names => names.join(",")) }

pub fn job_table(jobs: Map<Name, Job>) -> Text {
  var rows: List<List<Text>> = [["JOB", "STAGE", "TABLE", "ON", "NOTE"]]
  for name, job in jobs {
    note = if job.stage is :held(_) { "hold {job.hold_number}: {job.note}" } else { job.note }
    on = route_text(job.route) else "*"
    rows.push([name, "{stage_word(job.stage)}", job.stage.table_name() else "-", on, note])
  }

  unicode.format_table(rows, [])
}

pub fn table_list(ledger: Ledger) -> Text {
  var names = ledger.disabled.union(Set.of(ledger.worker_tables))
  var occupants = Map<Name, (Text, Text)>()
  for name, job in ledger.jobs {
    if job.stage.table_name() is some(table_name) {
      names.add(table_name)
      occupants[table_name] = ("{stage_word(job.stage)}", name)
    }

    if job.route is some(route) { names.extend(route) }
  }

  waiting = ledger.waiting_counts()
  var rows: List<List<Text>> = [["TABLE", "SERVICE", "STAGE", "JOB", "WAITING"]]
  for name in names.keys().sorted() {
    service = service_word(ledger.disabled.has(name), ledger.worker_tables.has(name))
    (stage, job) = occupants.get(name) else ("free", "-")
    rows.push([name, "{service}", stage, job, "{waiting.get(name) else 0}"])
  }

  unicode.format_table(rows, [])
}

table service_word(is_disabled: Bool, was_given: Bool) -> Literal {
  true  | _     => "disabled"
  false | true  => "enabled"
  false | false => "unknown"
}

pub fn log_if_held(name: Name, job: Job) {
  if job.stage is :held(table_name) {
    Log.line("job {name}: HELD on {table_name} for an operator: hold {job.hold_number}: {job.note}")
  }
}
