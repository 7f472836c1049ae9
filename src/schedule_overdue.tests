// When a job has waited through so many rushes that it goes first.
import ./ledger { Name }
import ./rehearsal { Answered, Rehearsal, numbered_jobs }
import ./schedule { Outcome, Schedule }

// Queues job0 to job109, and then a tent.
fn tent_at_the_back(table_names: [Name]) -> Rehearsal {
  Rehearsal(table_names, numbered_jobs(110) + ["tent"])
}

// Rushes hood, or else a new job each time.
fn rush_often(edit shop: Rehearsal, times: Int, is_one_job: Bool = true) {
  for at in 0..times {
    job: Name = if is_one_job { "hood" } else { "hood{at}" }
    if not shop.ledger.jobs.has(job) { shop.submit(job) }
    shop.ledger.rush(job)
  }
}

// Gives the job a note from a try that this schedule never saw.
fn fail_under_earlier_worker(edit shop: Rehearsal, job: Name) {
  shop.ledger.apply(job, :assign("b"))
  shop.put_back(job, "b")
}

test "it takes 100 rushes to make a failed job overdue, however many jobs were tried ahead of it" {
  (tries, rushes) = (each(0, 99, 100), each(0, 1, 99, 100))
  outcome = each(Outcome.cut, Outcome.failed, Outcome.recalled(true))
  var shop = tent_at_the_back(["a"])
  shop.try_job("tent", "a", :failed)
  for _ in 0..tries {
    ahead = shop.try_next(outcome).job
    expect ahead != "tent"
    if outcome is :recalled(_) { shop.cancel(ahead) }
  }

  shop.submit("hood")
  rush_often(edit shop, rushes, is_one_job: each(true, false))
  shop.wait_out_pauses()

  // Jobs that failed too have waited just as long, and the oldest wins the tie.
  if outcome is :failed and rushes == 100 {
    for older in numbered_jobs(tries) {
      expect shop.pick()?.job == older
      shop.cancel(older)
    }
  }

  expect (shop.pick()?.job == "tent") == (rushes == 100)
}

test "only the rushes since a job's last try count, wherever that was" {
  var shop = tent_at_the_back(["a", "b"])
  shop.try_job("tent", "a", :failed)
  rush_often(edit shop, 60)
  shop.try_job("tent", each("a", "b"), each(Outcome.failed, Outcome.unreachable))
  shop.ledger.disable("b")
  shop.wait_out_pauses()
  rush_often(edit shop, 99)
  expect shop.pick()?.job == "hood"
  rush_often(edit shop, 1)
  expect shop.pick()?.job == "tent"
}

test "an overdue job goes first for one try, which the table has to answer" {
  var shop = tent_at_the_back(["a"])
  shop.try_job("tent", "a", :failed)
  rush_often(edit shop, 100, is_one_job: false)
  expect shop.try_each([:unreachable, :recalled(true), :failed, :cut, :cut])
    == ["tent on a", "tent on a", "tent on a", "hood99 on a", "hood98 on a"]
}

test "a recall that's reported after the job's next try doesn't make it overdue again" {
  var shop = tent_at_the_back(["a", "b"])
  shop.try_job("tent", "b", :unreachable)
  rush_often(edit shop, 100)
  shop.wait_out_pauses()
  recalled = shop.pick() else panic("a job is waiting")
  expect recalled.job == "tent" and recalled.table_name == "a"
  shop.begin(recalled)
  shop.put_back("tent", "a")
  shop.try_job("tent", "b", :failed)
  shop.report(recalled, :recalled(true))
  expect shop.pick()?.job == "hood"
}

test "a job that failed elsewhere becomes overdue too, but not one that has never been tried" {
  var shop = tent_at_the_back(["a"])
  has_failed = each(true, false)
  if has_failed { fail_under_earlier_worker(edit shop, "tent") }
  expect shop.try_next(:cut).job == "job0"
  rush_often(edit shop, 100)
  expect shop.try_next(:cut).job == if has_failed { "tent" } else { "hood" }
}

test "neither unanswered tries nor those from behind a failed job let it go ahead of a rush" {
  var shop = tent_at_the_back(["a"])
  shop.try_job("tent", "a", :failed)
  shop.try_job("job0", "a", :cut)
  outcome = each(Outcome.unreachable, Outcome.failed)
  if outcome is :failed {
    shop.ledger.rush("tent")
    expect shop.try_next(:failed).job == "tent"
  }

  for _ in 0..105 { expect shop.try_next(outcome).job != "tent" }
  rush_often(edit shop, 1)
  expect shop.try_next(:cut).job == "hood"
}

// The table cuts some jobs, and then one is rushed, perhaps over and over.
data Stretch { cuts: Run, place: u8, rushes: Repeats }

type Run = Int where 0 <= it <= 110
type Repeats = Int where 1 <= it <= 33
type Stretches = List<Stretch> where it.size <= 3

test "however many jobs are ahead of the retries, under 100 rushes leave them in the listed order" (
  stretches: Stretches,
) {
  var shop = Rehearsal(["a"], numbered_jobs(130))
  for job in numbered_jobs(130)[120..] { fail_under_earlier_worker(edit shop, job) }

  for stretch in stretches + [Stretch { cuts: 2, place: 0, rushes: 1 }] {
    listed = shop.ledger.jobs.keys()
    for job in listed.first_items(stretch.cuts) { expect shop.try_all_tables(_ => :cut) == [job] }

    left = shop.ledger.jobs.keys()
    if left.is_empty() { return }
    rushed = left[left.size - 1 - stretch.place % left.size]
    for _ in 0..stretch.rushes { shop.ledger.rush(rushed) }
  }
}

type Pattern = List<Answered> where 1 <= it.size <= 4

test "however rushed jobs keep every table busy, each failed job is tried again" (
  outcomes: Pattern,
  has_two_tables: Bool,
  is_worker_new: Bool,
) {
  set_time_limit(120s)
  table_names: List<Name> = if has_two_tables { ["a", "b"] } else { ["a"] }
  refused: List<Name> = ["tent", "sail"]
  var shop = Rehearsal(table_names, refused), waiting = copy refused
  for _ in 0..2 { _ = shop.try_all_tables(_ => :failed) }
  if is_worker_new { shop.schedule = Schedule.new(table_names, 1s) }

  // Without cuts, each of the two has to wait for an extra turn of its own.
  for at in 2..210 {
    for table_name in table_names {
      shop.submit("{table_name}{at}")
      shop.ledger.rush("{table_name}{at}")
    }

    outcome = outcomes[at % outcomes.size]
    tried = shop.try_all_tables(job => if refused.has(job) { :failed } else { outcome })
    for job in tried {
      if outcome is :recalled(_) and not refused.has(job) { shop.cancel(job) }
    }

    waiting.retain(job => not tried.has(job))
    if waiting.is_empty() { break }
  }

  expect waiting == []
}

// One of four jobs is rushed this many times, and then each table refuses a job.
data Volley { job: Index, rushes: Many }

type Index = Int where 0 <= it <= 3
type Many = Int where 1 <= it <= 101
type Volleys = List<Volley> where 1 <= it.size <= 4

test "however often the same refused jobs are rushed, each failed job keeps being tried" (
  volleys: Volleys,
  has_two_tables: Bool,
) {
  table_names: List<Name> = if has_two_tables { ["a", "b"] } else { ["a"] }
  names: List<Name> = ["coat", "vest", "tent", "sail"]
  var shop = Rehearsal(table_names, names)
  for _ in 0..4 { _ = shop.try_all_tables(_ => :failed) }

  // After its 100 rushes, a job waits at most two rounds for each of the four.
  var rushes_seen = [0; 4], rounds_late = [0; 4]
  for at in 4..120 {
    volley = volleys[at % volleys.size]
    for _ in 0..volley.rushes { shop.ledger.rush(names[volley.job]) }
    tried = shop.try_all_tables(_ => :failed)
    for index in 0..4 {
      rushes_seen[index] = if tried.has(names[index]) {
        0
      } else {
        rushes_seen[index] + volley.rushes
      }

      rounds_late[index] = if rushes_seen[index] < 100 { 0 } else { rounds_late[index] + 1 }
      expect rounds_late[index] <= 8
    }
  }
}
