import ./ledger { Fingerprint, route_to }
import ./rehearsal { Answered }

fn queue_of(jobs: [Name]) -> Ledger {
  var queued = Ledger.new()
  for job in jobs { queued.submit(job, Fingerprint { size: 1, checksum: 0 }) }
  queued
}

fn submit_to(edit jobs: Ledger, job: Name, table_names: [Name]) {
  jobs.submit(job, Fingerprint { size: 1, checksum: 0 }, route_to(table_names))
}

// Makes an attempt for each outcome, a minute apart, and returns what was picked each time.
fn picks(table_names: [Name], jobs: [Name], outcomes: [Outcome]) -> List<Text> {
  var schedule = Schedule.new(table_names, 1s), now = Clock.monotonic(), picked = List<Text>()
  for outcome in outcomes {
    assignment = schedule.pick(queue_of(jobs), now) else panic("a job is waiting")
    picked.push("{assignment.job} on {assignment.table_name}")
    schedule.begin(assignment)
    schedule.end(assignment, outcome, now)
    now += 1m
  }

  picked
}

test "a job that failed goes to another table, and every table gets a turn" {
  failure = each(Outcome.failed, Outcome.unreachable)
  expect picks(["a", "b", "c"], ["coat"], [failure, failure, failure, failure])
    == ["coat on a", "coat on b", "coat on c", "coat on a"]
}

// Ends an attempt at each job on this table, a minute apart, and returns the time after them.
fn Schedule.play(edit self, table_name: Name, attempts: [(Name, Outcome)]) -> MonotonicTime {
  var now = Clock.monotonic()
  for (job, outcome) in attempts {
    @end(Assignment { job, table_name }, outcome, now)
    now += 1m
  }

  now
}

test "a job's failure is forgotten once it has left the ledger" {
  var schedule = Schedule.new(["a"], 1s)
  now = schedule.play("a", [("coat", :failed), ("skirt", :failed)])
  schedule.catch_up(queue_of(["skirt"]), now)
  expect schedule.tracks["a"].failed_at.keys() == ["skirt"]
}

test "a table that's busy or held isn't picked" {
  var schedule = Schedule.new(["a", "b", "c"], 1s), jobs = queue_of(["coat", "skirt"])
  jobs.apply("coat", :assign("a"), "")
  jobs.apply("coat", :start("a"), "")
  jobs.apply("coat", :lose_track, "")
  schedule.begin(Assignment { job: "canceled", table_name: "b" })
  expect schedule.pick(jobs, Clock.monotonic()) == Assignment { job: "skirt", table_name: "c" }
}

// Has the table a make this many attempts, a minute apart, and returns the time after them.
fn Schedule.feed(edit self, edit jobs: Ledger, count: Int, outcome: Outcome) -> MonotonicTime {
  var now = Clock.monotonic() + 1h
  for _ in 0..count {
    picked = @next(jobs, now)
    expect picked.job != "tent"
    @end(picked, outcome, now)
    if outcome is :cut | :recalled(_) { jobs.apply(picked.job, :decide(:cancel, none), "") }
    now += 1m
  }

  now
}

fn Schedule.next(edit self, jobs: Ledger, now: MonotonicTime) -> Assignment {
  @catch_up(jobs, now)
  @pick(jobs, now) else panic("a job is waiting")
}

// Returns a queue with job0 to job109, and then a tent.
fn tent_at_the_back() -> Ledger {
  queue_of(List.filled_by(111, index => if index < 110 { "job{index}" } else { "tent" }))
}

// Rushes hood, or else a new job each time.
fn rush_often(edit jobs: Ledger, times: Int, is_one_job: Bool = true) {
  for at in 0..times {
    job: Name = if is_one_job { "hood" } else { "hood{at}" }
    if not jobs.jobs.has(job) { submit_to(edit jobs, job, []) }
    jobs.rush(job)
  }
}

// Has the table try the tent, which comes back to the queue.
fn Schedule.try_tent(edit self, edit jobs: Ledger, table_name: Name, outcome: Outcome) {
  @try_in_vain(edit jobs, Assignment { job: "tent", table_name }, outcome, Clock.monotonic())
}

fn Schedule.try_in_vain(
  edit self,
  edit jobs: Ledger,
  picked: Assignment,
  outcome: Outcome,
  now: MonotonicTime,
) {
  jobs.apply(picked.job, :assign(picked.table_name), "")
  @begin(picked)
  jobs.apply(picked.job, :release(picked.table_name), "not started")
  @note_rushes(jobs)
  @end(picked, outcome, now)
}

test "it takes 100 rushes to make a failed job overdue, however many jobs were tried ahead of it" {
  (tries, rushes) = (each(0, 99, 100), each(0, 1, 99, 100))
  var schedule = Schedule.new(["a"], 1s), jobs = tent_at_the_back()
  schedule.try_tent(edit jobs, "a", :failed)
  now = schedule.feed(edit jobs, tries, each(Outcome.cut, Outcome.failed, Outcome.recalled(true)))
  submit_to(edit jobs, "hood", [])
  rush_often(edit jobs, rushes, is_one_job: each(true, false))
  expect (schedule.next(jobs, now).job == "tent") == (rushes == 100)
}

test "only the rushes since a job's last try count, wherever that was" {
  var schedule = Schedule.new(["a", "b"], 1s), jobs = tent_at_the_back()
  schedule.try_tent(edit jobs, "a", :failed)
  rush_often(edit jobs, 60)
  schedule.try_tent(edit jobs, each("a", "b"), each(Outcome.failed, Outcome.unreachable))
  jobs.disable("b")
  rush_often(edit jobs, 99)
  expect schedule.next(jobs, Clock.monotonic() + 1m).job == "hood"
  rush_often(edit jobs, 1)
  expect schedule.next(jobs, Clock.monotonic() + 1m).job == "tent"
}

test "an overdue job goes first for one try, which the table has to answer" {
  var schedule = Schedule.new(["a"], 1s), jobs = tent_at_the_back(), now = Clock.monotonic() + 1m
  schedule.try_tent(edit jobs, "a", :failed)
  rush_often(edit jobs, 100)

  attempts: List<(Name, Outcome)> = [
    ("tent", :unreachable),
    ("tent", :recalled(true)),
    ("tent", :failed),
    ("hood", :cut),
    ("hood", :cut),
  ]

  for (job, outcome) in attempts {
    picked = schedule.next(jobs, now)
    expect picked.job == job
    schedule.try_in_vain(edit jobs, picked, outcome, now)
    now += 1m
  }
}

test "a recall that's reported after the job's next try doesn't make it overdue again" {
  var schedule = Schedule.new(["a", "b"], 1s), jobs = tent_at_the_back()
  schedule.try_tent(edit jobs, "b", :unreachable)
  rush_often(edit jobs, 100)
  now = Clock.monotonic() + 1m
  recalled = schedule.next(jobs, now)
  expect recalled.job == "tent" and recalled.table_name == "a"
  schedule.begin(recalled)
  schedule.try_tent(edit jobs, "b", :failed)
  schedule.end(recalled, :recalled(true), now)
  expect schedule.next(jobs, now).job == "hood"
}

test "a job that failed elsewhere becomes overdue too, but not one that has never been tried" {
  var schedule = Schedule.new(["a"], 1s), jobs = tent_at_the_back()
  has_failed = each(true, false)
  if has_failed {
    jobs.apply("tent", :assign("b"), "")
    jobs.apply("tent", :release("b"), "not started on b: too wide")
  }

  now = schedule.feed(edit jobs, 1, :cut)
  rush_often(edit jobs, 100)
  expect schedule.next(jobs, now).job == if has_failed { "tent" } else { "hood" }
}

test "neither unanswered tries nor those from behind a failed job let it go ahead of a rush" {
  var schedule = Schedule.new(["a"], 1s), jobs = tent_at_the_back()
  after_cut = schedule.play("a", [("tent", :failed), ("cuff", :cut)])
  outcome = each(Outcome.unreachable, Outcome.failed)
  if outcome is :failed {
    jobs.rush("tent")
    schedule.end(schedule.next(jobs, after_cut), :failed, after_cut)
  }

  now = schedule.feed(edit jobs, 105, outcome)
  submit_to(edit jobs, "hood", [])
  jobs.rush("hood")
  expect schedule.next(jobs, now).job == "hood"
}

// The table cuts some jobs, and then one is rushed, perhaps over and over.
data Stretch { cuts: Run, place: u8, rushes: Repeats }

type Run = Int where 0 <= it <= 110
type Repeats = Int where 1 <= it <= 33
type Stretches = List<Stretch> where it.size <= 3

test "however many jobs are ahead of the retries, under 100 rushes leave them in the listed order" (
  stretches: Stretches,
) {
  var schedule = Schedule.new(["a"], 1s), jobs = queue_of(List.filled_by(130, at => "job{at}"))
  for job in jobs.jobs.keys()[120..] {
    jobs.apply(job, :assign("b"), "")
    jobs.apply(job, :release("b"), "not started on b: too wide")
  }

  for stretch in stretches + [Stretch { cuts: 2, place: 0, rushes: 1 }] {
    listed = jobs.jobs.keys()
    for job in listed.first_items(stretch.cuts) {
      expect schedule.feed_all(edit jobs, Clock.monotonic(), _ => :cut) == [job]
    }

    left = jobs.jobs.keys()
    if left.is_empty() { return }
    for _ in 0..stretch.rushes { jobs.rush(left[left.size - 1 - stretch.place % left.size]) }
  }
}

// Makes an attempt on every idle table at once, as the worker does, and returns their jobs.
fn Schedule.feed_all(
  edit self,
  edit jobs: Ledger,
  now: MonotonicTime,
  outcome: fn(Name) -> Outcome,
) -> List<Name> {
  var running = List<Assignment>()
  @catch_up(jobs, now)
  while @pick(jobs, now) is some(picked) {
    jobs.apply(picked.job, :assign(picked.table_name), "")
    @begin(picked)
    running.push(picked)
  }

  for ended in running {
    @end(ended, outcome(ended.job), now)
    jobs.apply(ended.job, :release(ended.table_name), "not started")
    if outcome(ended.job) is not :failed { jobs.apply(ended.job, :decide(:cancel, none), "") }
  }

  jobs.drop_closed_jobs()
  running.map(ended => ended.job)
}

type Pattern = List<Answered> where 1 <= it.size <= 4

test "however rushed jobs keep every table busy, each failed job is tried again" (
  outcomes: Pattern,
  has_two_tables: Bool,
  is_worker_new: Bool,
) {
  set_time_limit(120s)
  table_names: List<Name> = if has_two_tables { ["a", "b"] } else { ["a"] }
  refused: List<Name> = ["tent", "sail"]
  var schedule = Schedule.new(table_names, 1s), jobs = queue_of(refused), waiting = copy refused
  for at in 0..2 {
    _ = schedule.feed_all(edit jobs, Clock.monotonic() + 1m * at, _ => :failed)
  }

  if is_worker_new { schedule = Schedule.new(table_names, 1s) }

  // Without cuts, each of the two has to wait for an extra turn of its own.
  for at in 2..210 {
    for table_name in table_names {
      submit_to(edit jobs, "{table_name}{at}", [])
      jobs.rush("{table_name}{at}")
    }

    tried = schedule.feed_all(edit jobs, Clock.monotonic() + 1m * at, job => {
      if refused.has(job) { :failed } else { outcomes[at % outcomes.size] }
    })

    waiting.retain(job => not tried.has(job))
    if waiting.is_empty() { break }
  }

  expect waiting == []
}

// One of four jobs is rushed this many times, and then each table refuses a job.
data Volley { job: Index, rushes: Many }

type Index = Int where 0 <= it <= 3
type Many = Int where 1 <= it <= 101
type Volleys = List<Volley> where 1 <= it.size <= 4

test "however often the same refused jobs are rushed, each failed job keeps being tried" (
  volleys: Volleys,
  has_two_tables: Bool,
) {
  table_names: List<Name> = if has_two_tables { ["a", "b"] } else { ["a"] }
  names: List<Name> = ["coat", "vest", "tent", "sail"]
  var schedule = Schedule.new(table_names, 1s), jobs = queue_of(names)
  for at in 0..4 {
    _ = schedule.feed_all(edit jobs, Clock.monotonic() + 1m * at, _ => :failed)
  }

  // After its 100 rushes, a job waits at most two rounds for each of the four.
  var rushes_seen = [0; 4], rounds_late = [0; 4]
  for at in 4..120 {
    volley = volleys[at % volleys.size]
    schedule.note_rushes(jobs)
    for _ in 0..volley.rushes { jobs.rush(names[volley.job]) }
    tried = schedule.feed_all(edit jobs, Clock.monotonic() + 1m * at, _ => :failed)
    for index in 0..4 {
      rushes_seen[index] = if tried.has(names[index]) {
        0
      } else {
        rushes_seen[index] + volley.rushes
      }

      rounds_late[index] = if rushes_seen[index] < 100 { 0 } else { rounds_late[index] + 1 }
      expect rounds_late[index] <= 8
    }
  }
}

test "a job prefers a table that's in demand to one on which it has failed" {
  var schedule = Schedule.new(["a", "b"], 1s), jobs = queue_of(["coat"])
  now = schedule.play("b", [("coat", :failed)])
  submit_to(edit jobs, "vest", ["a"])
  expect schedule.pick(jobs, now) == Assignment { job: "coat", table_name: "a" }
}

test "a job that would rather have another job's table waits to see whether it's left free" {
  var schedule = Schedule.new(["a", "b", "c"], 1s), jobs = Ledger.new()
  submit_to(edit jobs, "coat", ["a", "b"])
  submit_to(edit jobs, "vest", ["b", "c"])
  _ = schedule.play("b", [("coat", :failed)])
  now = schedule.play("a", [("coat", :failed)])
  expect schedule.pick(jobs, now) == Assignment { job: "vest", table_name: "c" }
  jobs.apply("vest", :assign("c"), "")
  expect schedule.pick(jobs, now) == Assignment { job: "coat", table_name: "b" }
}

// The worker is given a, b and c.
type Table = a | b | c | unknown
type Lists = List<List<Table>> where it.size <= 8

// Each job in turn takes the first of its free tables that the fewest other queued jobs name.
fn model_choices(lists: Lists) -> List<Text> {
  var free: List<Table> = [:a, :b, :c], placed = List<Int>(), choices = List<Text>()
  for job, list in lists {
    others = List.filled_by(lists.size, at => at).filter(at => at != job and not placed.has(at))
    options = free.filter(option => list.is_empty() or list.has(option))
    chosen =
      copy (options.min_by(option => others.count(at => lists[at].has(option))) else continue)
    free.retain(option => option != chosen)
    placed.push(job)
    choices.push("job{job} on {chosen.name}")
  }

  choices
}

test "whatever their lists, jobs choose the tables that the model does" (lists: Lists) {
  var schedule = Schedule.new(["a", "b", "c"], 1s), jobs = Ledger.new(), choices = List<Text>()
  for job, list in lists {
    submit_to(edit jobs, "job{job}", list.map(named => "{named.name}"))
  }

  while schedule.pick(jobs, Clock.monotonic()) is some(picked) {
    jobs.apply(picked.job, :assign(picked.table_name), "")
    schedule.begin(picked)
    choices.push("{picked.job} on {picked.table_name}")
  }

  expect choices == model_choices(lists)
}
