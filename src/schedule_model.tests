// Compares one table's schedule with a model, which works each answer out from the whole history.
import ./ledger { Event, Fingerprint, Ledger, Name, route_to }
import ./schedule { Outcome, Schedule }

// How an attempt can end.
table Ending | outcome: Outcome {
  refused    | :failed
  finished   | :cut
  requeued   | :cut
  canceled   | :withdrawn
  unanswered | :unreachable
  recalled   | :recalled(true)
}

// The lists that a job can have. The table that's being fed is north.
table On    | names: List<Name>  | has_north: Bool {
  anywhere  | []                 | true
  here      | ["north"]          | true
  both      | ["north", "south"] | true
  elsewhere | ["south"]          | false
}

// `refuse` is an attempt too. It has a case of its own so that refusals are drawn more often.
type Step =
  | attempt(Ending)
  | refuse
  | submit(On)
  | cancel(place: u8)
  | route(place: u8, On)
  | rush(place: u8)

// These are too few for an extra turn or an overdue job, which schedule.tests covers.
type Steps = List<Step> where it.size <= 60

// `was_turn` says that this was the one try that follows a cut.
data Attempt { job: Name, ending: Ending, was_turn: Bool }

fn Attempt.is_cut(self) -> Bool { @ending is :finished | :requeued }

// Returns the position of the job's latest failure, unless the table has started it since.
fn latest_failure(history: [Attempt], job: Name) -> Int? {
  at = try history.find_last_where(past => past.job == job and past.ending is not :unanswered)
  if history[at].ending is :refused { at } else { none }
}

fn whose_turn(history: [Attempt], queued: [Name]) -> Name? {
  last_cut = try history.find_last_where(past => past.is_cut())
  if history[last_cut + 1..].any(past => past.was_turn) { return none }
  longest_ago = try queued.filter_map(job => latest_failure(history, job)).min()
  if longest_ago < last_cut { history[longest_ago].job } else { none }
}

fn next_job(history: [Attempt], queued: [Name]) -> Name? {
  if queued.any(job => latest_failure(history, job) is none) {
    turn = whose_turn(history, queued)
    return queued.first_where(job => latest_failure(history, job) is none or job == turn)
  }

  fresh_start = history.find_last_where(past => past.is_cut() or past.ending is :canceled) else 0
  queued.min_by(
    job => history[fresh_start..].count(past => past.job == job and past.ending is :refused)
  )
}

fn end_attempt(edit ledger: Ledger, job: Name, ending: Ending) {
  events: List<Event> = match ending {
    :refused | :unanswered => [:release("north")]
    :finished => [:start("north"), :done]
    :requeued => [:start("north"), :lose_track, :decide(:requeue, ledger.jobs[job].hold_number)]
    :canceled => [:decide(:cancel, none)]
    :recalled => []
  }

  ledger.apply(job, :assign("north"), "")
  for event in events { ledger.apply(job, event, "") }
  if ending is :recalled { ledger.reroute(job, route_to(On.elsewhere.names)) }
}

test "whatever befalls its attempts, a table is offered jobs in the model's order" (steps: Steps) {
  var schedule = Schedule.new(["north"], 1s), ledger = Ledger.new(), history = List<Attempt>()
  var lists = Map<Name, On>(), order = List<Name>()
  for at, step in List.filled(6, Step.submit(:anywhere)) + steps {
    now = Clock.monotonic() + 1m * at
    ledger.drop_closed_jobs()
    queued = order.filter(job => ledger.jobs.has(job))
    expect ledger.jobs.keys() == queued
    for_north = queued.filter(job => lists[job].has_north)
    schedule.catch_up(ledger, now)
    picked = schedule.pick(ledger, now)
    expect picked?.job == next_job(history, for_north)

    match step {
      :submit(on) => {
        ledger.submit("job{at}", Fingerprint { size: 1, checksum: 0 }, route_to(on.names))
        lists["job{at}"] = on
        order.push("job{at}")
      }
      :cancel(place) => if not queued.is_empty() {
        ledger.apply(queued[place % queued.size], :decide(:cancel, none), "")
      }
      :route(place, on) => if not queued.is_empty() {
        job = queued[place % queued.size]
        ledger.reroute(job, route_to(on.names))
        lists[job] = on
      }
      :rush(place) => if not queued.is_empty() {
        job = queued[place % queued.size]
        ledger.rush(job)
        order.retain(other => other != job)
        order.insert(0, job)
      }
      :attempt(_) | :refuse => if picked is some(assignment) {
        ending = if step is :attempt(drawn) { drawn } else { Ending.refused }
        job = assignment.job
        was_turn = job == whose_turn(history, for_north) and ending is not :unanswered
        if ending is :recalled {
          lists[job] = :elsewhere
        } else {
          history.push(Attempt { job, ending, was_turn })
        }

        schedule.begin(assignment)
        end_attempt(edit ledger, job, ending)
        schedule.end(assignment, ending.outcome, now)
      }
    }
  }
}
