// Generated stories in which operators, failing tables and restarts take turns. The fake tables
// fail one if cloth would be ruined, and a Story checks what the operators are told.
import server/scenarios { CommandResult, HostProcess, power_loss, run_command, wait, write_file }
import ./commands { expect_success }
import ./factory {
  command_for, instructions_for, listed_jobs, north, route_of, south, start_worker, status_of,
  with_jobs,
}
import ./fake_tables { Factory, Floor, Step, Trouble }
import ./ledger { Decision }

with scenarios, Factory = Floor.new()

type Garment = coat | skirt | vest
type Table = north | south
type Stop = kill | power_cut | shutdown

table Route | options: Str            | shown: Str {
  anywhere  | "--any"                 | "*"
  north     | "--on north"            | "north"
  south     | "--on south"            | "south"
  both      | "--on south --on north" | "north,south"
  west      | "--on west"             | "west"
}

type Action =
  | submit(Garment, is_rushed: Bool)
  | rush(Garment)
  | decide(Garment, Decision)
  | repeat_decisions
  | route(Garment, Route)
  | disable(Table)
  | enable(Table)
  | plan_trouble(Table, Step, Trouble)
  | restart(Stop)
  | wait_for_a_cut

type Actions = List<Action> where it.size <= 16

// `seen` has the latest status of each job that has been submitted, and `accepted` has each
// decision that has succeeded. `order`, `routes` and `disabled` are what the operators have been
// told.
type Story {
  worker: HostProcess,
  seen: Map<Text, Text>,
  order: List<Text>,
  accepted: List<Text> = [],
  routes: Map<Text, Route> = Map(),
  disabled: Set<Text> = Set(),
  cuts_checked: Size = 0,
}

fn start() -> HostProcess {
  start_worker("{north} {south} --retry-pause 100ms --grace 1s")
}

fn is_closed(status: Str) -> Bool {
  status.starts_with("finished") or status.starts_with("canceled")
}

fn held_table(status: Str) -> Str? {
  ["held", table_name, ..] = status.words().list() else return none
  table_name
}

fn Story.act(edit self, action: Action) {
  match action {
    :submit(garment, is_rushed) => @submit(garment.name, is_rushed)
    :rush(garment) => @rush(garment.name)
    :decide(garment, decision) => @decide(garment.name, decision)
    :repeat_decisions => for command in @accepted { expect run_command(command).exit_code == 1 }
    :route(garment, route) => @route(garment.name, route)
    :disable(at) => @disable(at.name)
    :enable(at) => @enable(at.name)
    :plan_trouble(at, step, trouble) => Factory.plan_trouble(at.name, step, trouble)
    :restart(stop) => @restart(stop)
    :wait_for_a_cut => wait(6s)
  }

  wait(300ms)
  @look()
}

fn Story.submit(edit self, job: Str, is_rushed: Bool) {
  write_file("{job}.cut", instructions_for(job))
  result = run_command("spool submit {job} {job}.cut {if is_rushed { "--rush" } else { "" }}")
  expect result.exit_code == if @seen.has(job) { 1 } else { 0 }
  if @seen.has(job) { return }
  @seen[job] = "queued"
  @order.insert(if is_rushed { 0 } else { @order.size }, job)
}

fn Story.rush(edit self, job: Str) {
  if @was_accepted(job, run_command("spool rush {job}")) {
    @order.retain(other => other != job)
    @order.insert(0, job)
  }
}

// Any job but a held or a closed one may move on while the operator types.
fn Story.decide(edit self, job: Str, decision: Decision) {
  edit status = @seen.get(job) else return
  if status.starts_with("cutting") { return }
  table_name = held_table(status)
  if table_name is some(name) {
    Factory.inspect(name)
    if decision is :requeue { Factory.allow_another_cut(job) }
  }

  command = command_for(decision.name, job, status)
  was_accepted = run_command(command).exit_code == 0
  if table_name is not none {
    expect was_accepted
  } else if is_closed(status) or decision is not :cancel {
    expect not was_accepted
  }

  if not was_accepted { return }
  @accepted.push(command)
  status = if decision is :requeue {
    "queued"
  } else {
    "{decision.past_tense} - {decision.past_tense} by an operator"
  }
}

fn Story.route(edit self, job: Str, route: Route) {
  if @was_accepted(job, run_command("spool route {job} {route.options}")) { @routes[job] = route }
}

// Checks the answer to a command that's for a job that's queued, being sent or held.
fn Story.was_accepted(self, job: Str, result: CommandResult) -> Bool {
  if result.exit_code == 0 {
    expect @seen.get(job) is some(status) and not is_closed(status)
  } else if @seen.get(job) is some(status) and not is_closed(status) {
    expect held_table(status) is none
    expect result.stderr.contains("cutting") or result.stderr.contains("finished")
  }

  result.exit_code == 0
}

fn Story.disable(edit self, table_name: Str) {
  result = run_command("spool disable {table_name}")
  expect result.exit_code == 0
  if result.stdout.contains("still being cut") {
    wait(100ms)  // Its start command may be on the way.
    @check_new_cuts()
  }

  @disabled.add(table_name)
}

fn Story.enable(edit self, table_name: Str) {
  expect_success("spool enable {table_name}")
  @disabled.swap_remove(table_name)
}

fn Story.may_cut(self, table_name: Str, job: Str) -> Bool {
  route = @routes.get(job) else Route.anywhere
  not @disabled.has(table_name) and (route is :anywhere or route.shown.contains(table_name))
}

fn Story.check_new_cuts(edit self) {
  cuts = Factory.cuts()
  for cut in cuts[@cuts_checked..] { expect @may_cut(cut.table_name, cut.job) }
  @cuts_checked = cuts.size
}

fn Story.restart(edit self, stop: Stop) {
  match stop {
    :kill => @worker.signal(:kill)
    :power_cut => power_loss()
    :shutdown => @worker.signal(:term)
  }

  expect @worker.wait_for_exit(2s) is not none
  @look()
  @worker = start()
}

fn Story.look(edit self) {
  @check_new_cuts()
  for job, edit status in @seen {
    now = status_of(job)
    if is_closed(status) or held_table(status) is not none {
      expect now == status  // Only an operator ends a hold, and a closed job stays closed.
    } else if is_closed(now) {
      expect Factory.cuts()
        .any(cut => cut.job == job and now == "finished - cut on {cut.table_name}")
    }

    expect now != "unknown"  // No job is lost.
    status = now
  }

  listed = listed_jobs()
  expect listed == @order.filter(job => listed.contains(job)).join(" ")
}

// Requeues every held job until the tables have run out of troubles, and of jobs that they may cut.
fn Story.drain(edit self) {
  for _ in 0..40 {
    is_drained = @seen.all((job, status) => {
      is_closed(status)
        or (status.starts_with("queued") and not Table.all.any(at => @may_cut(at.name, job)))
    })

    if is_drained { return }
    @act(:wait_for_a_cut)
    for job in @seen.keys() { @decide(job, :requeue) }
  }

  panic("a job is stuck")
}

test "whatever happens, holds last, and no job is lost, cut twice or cut on the wrong table" (
  actions: Actions,
) {
  set_time_limit(120s)
  with_jobs(["coat"], () => {
    var story = Story { worker: start(), seen: Map.of_pairs([("coat", "queued")]), order: ["coat"] }
    story.act(:submit(:skirt, false))
    for action in actions { story.act(action) }
    story.drain()
    for job, _ in story.seen {
      expect route_of(job) == (story.routes.get(job) else Route.anywhere).shown
    }

    for job in story.routes.keys() { story.route(job, :anywhere) }
    for table_name in story.disabled.keys() { story.enable(table_name) }
    story.drain()
    expect story.seen.all((_, status) => is_closed(status))
    for cut in Factory.cuts() { expect cut.instructions == instructions_for(cut.job).bytes }
  })
}
