// Compares each job's choice among three tables with a model, which works from the whole history.
import ./ledger { Fingerprint, Ledger, Name, route_to }
import ./schedule { Assignment, Outcome, Schedule }

type Table = south | north | east

const table_names: List<Name> = ["south", "north", "east"]

// How a try can end. Its job is queued again even after a cut, as if by an operator.
table Ending     | outcome: Outcome | is_setback: Bool | was_answered: Bool? {
  refused        | :failed          | true             | true
  unanswered     | :unreachable     | true             | false
  requeued       | :cut             | false            | true
  recalled_early | :recalled(false) | false            | none
  recalled_late  | :recalled(true)  | false            | true
}

// `attempt` is a whole try. Other steps can come between one's `begin` and its `end`.
type Step =
  | attempt(Ending)
  | begin
  | end(Ending)
  | submit(List<Table>)
  | cancel(place: u8)
  | rush(place: u8, Times)

type Times = Int where 1 <= it <= 20
type Steps = List<Step> where it.size <= 60

data Try { job: Name, table_name: Name, began: MonotonicTime, ending: Ending }

type Shop {
  schedule: Schedule,
  ledger: Ledger,
  now: MonotonicTime,
  running: List<(Assignment, MonotonicTime)> = [],
  history: List<Try> = [],
  rushed_at: Map<Name, MonotonicTime> = Map(),
  rushes: Int = 0,
}

fn Shop.latest_setback(self, job: Name, table_name: Name) -> Int? {
  @history.find_last_where(past => {
    past.job == job
      and past.table_name == table_name
      and past.ending.is_setback
      and not (@rushed_at.get(job) is some(time) and past.began < time)
  })
}

fn Shop.missed_latest_connection(self, table_name: Name) -> Bool {
  tries = @history.filter(past => past.table_name == table_name)
  tries.filter_map(past => past.ending.was_answered).last() == false
}

// Narrows the tables down by each rule in turn.
fn Shop.preferred(self, job: Name, choices: [Name]) -> Name? {
  longest_ago = try choices.map(name => @latest_setback(job, name) else -1).min()
  due = choices.filter(name => (@latest_setback(job, name) else -1) == longest_ago)

  others = @ledger.jobs.filter_map((name, other) => if name != job and other.stage is :queued {
    other.route
  } else {
    none
  })

  fewest = try due.map(name => others.count(route => route.has(name))).min()
  spare = due.filter(name => others.count(route => route.has(name)) == fewest)
  spare.first_where(name => not @missed_latest_connection(name)) else spare.first()
}

// Returns the job that the table would take, if no other were free.
fn Shop.next_job_on(self, table_name: Name) -> Name? {
  var alone = copy @ledger
  for other in table_names {
    if other != table_name and alone.is_table_free(other) { alone.disable(other) }
  }

  @schedule.pick(alone, @now)?.job
}

fn Shop.begin(edit self) {
  @schedule.catch_up(@ledger, @now)
  picked = @schedule.pick(@ledger, @now) else return
  job = picked.job
  free = table_names.filter(name => @ledger.is_table_free(name) and @ledger.may_cut(name, job))
  expect picked.table_name == @preferred(job, free.filter(name => @next_job_on(name) == job))

  // Whatever the rules say, a job doesn't go back to a table while one that it hasn't tried is
  // free.
  if @latest_setback(job, picked.table_name) is not none {
    expect free.all(name => @latest_setback(job, name) is not none)
  }

  // Until a job can be overdue, none is passed over on a table where nothing counts against it.
  for older, _ in @ledger.jobs {
    if older == job or @rushes >= 100 { break }
    if @ledger.stage_of(older) == :queued and @ledger.may_cut(picked.table_name, older) {
      expect @latest_setback(older, picked.table_name) is not none
    }
  }

  @ledger.apply(job, :assign(picked.table_name))
  @schedule.begin(picked)
  @running.push((picked, @now))
}

fn Shop.end(edit self, at: Int, ending: Ending) {
  if @running.is_empty() { return }
  (ended, began) = @running.remove(at)
  @ledger.apply(ended.job, :release(ended.table_name, "refused"))
  @schedule.end(ended, ending.outcome, @ledger, @now)
  @history.push(Try { job: ended.job, table_name: ended.table_name, began, ending })
}

fn Shop.act(edit self, step: Step) {
  @now += 1m
  match step {
    :attempt(ending) => {
      @begin()
      @end(@running.size - 1, ending)
    }
    :begin => @begin()
    :end(ending) => @end(0, ending)
    :submit(list) => {
      route = route_to(list.map(named => "{named.name}"))
      @ledger.submit("job{@ledger.jobs.size}", Fingerprint { size: 1, checksum: 0 }, route)
    }
    :rush(place, times) => {
      job = @job_at(place)
      if @ledger.stage_of(job) == :canceled { return }
      for _ in 0..times { @ledger.rush(job) }
      @rushed_at[job] = @now
      @rushes += times
    }
    :cancel(place) => {
      job = @job_at(place)
      if @ledger.stage_of(job) == :queued { @ledger.apply(job, :decide(:cancel, none)) }
    }
  }
}

fn Shop.job_at(self, place: u8) -> Name { @ledger.jobs.keys()[place % @ledger.jobs.size] }

test "whatever has befallen the tables, each job takes the one that the model prefers" (
  steps: Steps,
) {
  var shop = Shop {
    schedule: Schedule.new(table_names, 1s),
    ledger: Ledger.new(),
    now: Clock.monotonic(),
  }

  shop.act(:submit([]))

  // A job has to come round to each table more than once.
  for _ in 0..4 {
    for step in steps { shop.act(step) }
  }
}
