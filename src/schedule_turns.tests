// When a job that has failed on a table regains its place there.
import ./ledger { Name }
import ./rehearsal { Answered, Rehearsal, numbered_jobs }
import ./schedule { Assignment }

test "a refused job lets the next one by, and is first again after that one's cut" {
  var shop = Rehearsal(["a"], ["coat", "skirt", "vest"])
  expect shop.try_each([:failed, :cut, :failed]) == ["coat on a", "skirt on a", "coat on a"]
}

test "a table that's down doesn't change the order of the jobs" {
  var shop = Rehearsal(["a"], ["coat", "skirt"])
  expect shop.try_each([:unreachable, :cut]) == ["coat on a", "coat on a"]
}

test "a job that has its turn still prefers another table, and then the turn passes on" {
  var shop = Rehearsal(["a", "b"], ["coat", "skirt", "cuff", "vest"])
  for job in ["coat", "skirt"] { shop.try_job(job, "a", :failed) }
  shop.try_job("cuff", "a", :cut)

  first = Assignment { job: "coat", table_name: "b" }
  expect shop.pick() == first
  shop.begin(first)
  expect shop.pick() == Assignment { job: "skirt", table_name: "a", is_turn: true }
}

test "with no cut, it takes 100 first tries and then a new job to give a turn" {
  (tries, has_new_job) = (each(99, 100), each(true, false))
  var shop = Rehearsal(["a"], numbered_jobs(110))
  for job in numbered_jobs(tries) { shop.try_job(job, "a", :failed) }

  if has_new_job { shop.submit("coat") }
  next = if tries == 100 and has_new_job { 0 } else { tries }
  expect shop.try_next(:failed).job == "job{next}"
}

test "jobs that go ahead of a failed one and are recalled count toward its extra turn" {
  var shop = Rehearsal(["a"], ["tent"] + numbered_jobs(100))
  shop.try_job("tent", "a", :failed)
  for job in numbered_jobs(100) {
    shop.try_job(job, "a", :recalled(true))
    shop.cancel(job)
  }

  shop.submit("coat")
  expect shop.try_next(:failed).job == "tent"
}

test "only a job that's new to a table, and that it may cut, gives it an extra turn" {
  var shop = Rehearsal(["a"], numbered_jobs(110))
  for job in numbered_jobs(100) { shop.try_job(job, "a", :failed) }
  shop.wait_out_pauses()

  shop.submit("coat", ["b"])
  expect shop.pick()?.job == "job100"

  if each(true, false) { shop.submit("vest", ["a"]) } else { shop.ledger.reroute("coat", none) }
  expect shop.pick()?.job == "job0"
}

// Some jobs arrive, and then there's an attempt. If that's at one of the new jobs, it has this
// outcome.
data Round { arrivals: Few, outcome: Answered }

type Few = Int where 0 <= it <= 2
type Rounds = List<Round> where 1 <= it.size <= 4

test "however new jobs keep arriving, each failed job is tried again" (
  rounds: Rounds,
  has_two_tables: Bool,
) {
  set_time_limit(120s)
  table_names: List<Name> = if has_two_tables { ["a", "b"] } else { ["a"] }
  refused: List<Name> = ["tent", "sail"]
  var shop = Rehearsal(table_names, refused), tried = List<Name>()
  for at in 0..2000 {
    round = rounds[at % rounds.size]
    for index in 0..round.arrivals { shop.submit("job{at}-{index}") }

    picked = shop.try_next_by(job => if refused.has(job) { :failed } else { round.outcome })
    if round.outcome is :recalled(_) and not refused.has(picked.job) { shop.cancel(picked.job) }

    tried.push(picked.job)
    if refused.all(job => tried.count(name => name == job) > table_names.size) { break }
  }

  for job in refused { expect tried.count(name => name == job) > table_names.size }
}
