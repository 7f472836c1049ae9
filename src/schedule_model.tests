// Compares one table's schedule with a model, which works each answer out from the whole history.
import ./ledger { Event, Fingerprint, Ledger, Name, route_to }
import ./schedule { Outcome, Schedule }

// How an attempt can end.
table Ending | outcome: Outcome {
  refused    | :failed
  finished   | :cut
  requeued   | :cut
  canceled   | :withdrawn
  unanswered | :unreachable
  recalled   | :recalled(true)
}

// The lists that a job can have. The table that's being fed is north.
table On    | names: List<Name>  | has_north: Bool {
  anywhere  | []                 | true
  here      | ["north"]          | true
  both      | ["north", "south"] | true
  elsewhere | ["south"]          | false
}

// How many times in a row a job is rushed. A few of these add up to 99, 100 or 101.
table Burst | times: Int {
  once      | 1
  half      | 50
  nearly    | 99
}

// `refuse` is an attempt too. It has a case of its own so that refusals are drawn more often.
type Step =
  | attempt(Ending)
  | refuse
  | submit(On)
  | cancel(place: u8)
  | route(place: u8, On)
  | rush(place: u8, Burst)

// These are too few for an extra turn, which schedule_turns.tests covers.
type Steps = List<Step> where it.size <= 60

// `was_turn` says that the job had failed here, and had regained its place for this try.
data Attempt {
  job: Name,
  ending: Ending,
  was_turn: Bool,
  was_overdue: Bool,
  rushes_before: Int,
  was_rushed_since: Bool = false,
}

fn Attempt.is_cut(self) -> Bool { @ending is :finished | :requeued }

fn Attempt.counts_as_failure(self) -> Bool { @ending is :refused and not @was_rushed_since }

fn Attempt.is_void(self) -> Bool { @ending is :unanswered | :recalled }

// Returns the position of the job's latest failure, unless the table has started it since.
fn latest_failure(history: [Attempt], job: Name) -> Int? {
  at = try history.find_last_where(past => past.job == job and not past.is_void())
  if history[at].counts_as_failure() { at } else { none }
}

// Returns the overdue jobs, with the most rushes since their last try first.
fn overdue_jobs(history: [Attempt], queued: [Name], rushes: Int) -> List<Name> {
  var overdue = List<(Name, Int)>()
  for job in queued {
    tried = history.last_where(
      past => past.job == job and not (past.was_overdue and past.is_void())
    ) else continue
    if rushes - tried.rushes_before >= 100 { overdue.push((job, tried.rushes_before)) }
  }

  overdue.sorted_by(entry => entry.1).map(entry => entry.0)
}

fn whose_turn(history: [Attempt], queued: [Name], overdue: [Name]) -> Name? {
  latest = history.last_where(past => past.ending is not :unanswered)
  if not (latest is some(past) and past.was_turn and past.ending is :refused) {
    for job in overdue {
      if latest_failure(history, job) is not none { return job }
    }
  }

  last_cut = try history.find_last_where(past => past.is_cut())
  if history[last_cut + 1..].any(past => past.was_turn and not past.is_void()) { return none }
  longest_ago = try queued.filter_map(job => latest_failure(history, job)).min()
  if longest_ago < last_cut { history[longest_ago].job } else { none }
}

fn next_job(history: [Attempt], queued: [Name], overdue: [Name]) -> Name? {
  turn = whose_turn(history, queued, overdue)
  for job in overdue {
    if latest_failure(history, job) is none or job == turn { return job }
  }

  if queued.any(job => latest_failure(history, job) is none) {
    return queued.first_where(job => latest_failure(history, job) is none or job == turn)
  }

  fresh_start = history.find_last_where(past => past.is_cut() or past.ending is :canceled) else 0
  queued.min_by(
    job => history[fresh_start..].count(past => past.job == job and past.counts_as_failure())
  )
}

fn end_attempt(edit ledger: Ledger, job: Name, ending: Ending) {
  events: List<Event> = match ending {
    :refused | :unanswered => [:release("north", "refused")]
    :finished => [:start("north"), :done]
    :requeued => [
      :start("north"),
      :lose_track("silent"),
      :decide(:requeue, ledger.jobs[job].hold_number),
    ]
    :canceled => [:decide(:cancel, none)]
    :recalled => []
  }

  ledger.apply(job, :assign("north"))
  for event in events { ledger.apply(job, event) }
  if ending is :recalled { ledger.reroute(job, route_to(On.elsewhere.names)) }
}

test "whatever befalls its attempts, a table is offered jobs in the model's order" (steps: Steps) {
  var schedule = Schedule.new(["north"], 1s), ledger = Ledger.new(), history = List<Attempt>()
  var lists = Map<Name, On>(), order = List<Name>(), rushes = 0
  for at, step in List.filled(6, Step.submit(:anywhere)) + steps {
    now = Clock.monotonic() + 1m * at
    ledger.drop_closed_jobs()
    queued = order.filter(job => ledger.jobs.has(job))
    expect ledger.jobs.keys() == queued
    for_north = queued.filter(job => lists[job].has_north)
    overdue = overdue_jobs(history, for_north, rushes)
    schedule.catch_up(ledger, now)
    picked = schedule.pick(ledger, now)
    expect picked?.job == next_job(history, for_north, overdue)

    match step {
      :submit(on) => {
        ledger.submit("job{at}", Fingerprint { size: 1, checksum: 0 }, route_to(on.names))
        lists["job{at}"] = on
        order.push("job{at}")
      }
      :cancel(place) => if not queued.is_empty() {
        ledger.apply(queued[place % queued.size], :decide(:cancel, none))
      }
      :route(place, on) => if not queued.is_empty() {
        job = queued[place % queued.size]
        ledger.reroute(job, route_to(on.names))
        lists[job] = on
      }
      :rush(place, burst) => if not queued.is_empty() {
        job = queued[place % queued.size]
        for _ in 0..burst.times { ledger.rush(job) }
        rushes += burst.times
        for edit past in history {
          if past.job == job { past.was_rushed_since = true }
        }

        order.retain(other => other != job)
        order.insert(0, job)
      }
      :attempt(_) | :refuse => if picked is some(assignment) {
        ending = if step is :attempt(drawn) { drawn } else { Ending.refused }
        job = assignment.job
        was_turn = job == whose_turn(history, for_north, overdue)
        was_overdue = overdue.has(job)
        history.push(Attempt { job, ending, was_turn, was_overdue, rushes_before: rushes })
        if ending is :recalled { lists[job] = :elsewhere }

        schedule.begin(assignment)
        end_attempt(edit ledger, job, ending)
        schedule.end(assignment, ending.outcome, ledger, now)
      }
    }
  }
}
