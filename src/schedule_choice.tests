// Which of the free tables a job takes.
import ./rehearsal { Rehearsal }
import ./schedule { Assignment, Outcome }

test "a table that's busy or held isn't picked" {
  var shop = Rehearsal(["a", "b", "c"], ["coat", "vest", "skirt"])
  shop.ledger.apply("coat", :assign("a"))
  shop.ledger.apply("coat", :start("a"))
  shop.ledger.apply("coat", :lose_track("silent"))
  shop.catch_up()
  shop.begin(Assignment { job: "vest", table_name: "b" })
  shop.cancel("vest")
  expect shop.pick() == Assignment { job: "skirt", table_name: "c" }
}

test "a job that failed goes to another table, and every table gets a turn" {
  var shop = Rehearsal(["a", "b", "c"], ["coat"])
  expect shop.try_each(List.filled(4, each(Outcome.failed, Outcome.unreachable)))
    == ["coat on a", "coat on b", "coat on c", "coat on a"]
}

test "a job prefers a table that's in demand to one on which it has failed" {
  var shop = Rehearsal(["a", "b"], ["coat"])
  shop.try_job("coat", "b", :failed)
  shop.submit("vest", ["a"])
  shop.wait_out_pauses()
  expect shop.pick() == Assignment { job: "coat", table_name: "a" }
}

test "a job that would rather have another job's table waits to see whether it's left free" {
  var shop = Rehearsal(["a", "b", "c"], [])
  shop.submit("coat", ["a", "b"])
  shop.submit("vest", ["b", "c"])
  shop.try_job("coat", "b", :failed)
  shop.try_job("coat", "a", :failed)
  shop.wait_out_pauses()

  first = Assignment { job: "vest", table_name: "c" }
  expect shop.pick() == first
  shop.begin(first)
  expect shop.pick() == Assignment { job: "coat", table_name: "b" }
}

// The worker is given a, b and c.
type Table = a | b | c | unknown
type Lists = List<List<Table>> where it.size <= 8

// Each job in turn takes the first of its free tables that the fewest other queued jobs name.
fn model_choices(lists: Lists) -> List<Text> {
  var free: List<Table> = [:a, :b, :c], placed = List<Int>(), choices = List<Text>()
  for job, list in lists {
    others = List.filled_by(lists.size, at => at).filter(at => at != job and not placed.has(at))
    options = free.filter(option => list.is_empty() or list.has(option))
    chosen =
      copy (options.min_by(option => others.count(at => lists[at].has(option))) else continue)
    free.retain(option => option != chosen)
    placed.push(job)
    choices.push("job{job} on {chosen.name}")
  }

  choices
}

test "whatever their lists, jobs choose the tables that the model does" (lists: Lists) {
  var shop = Rehearsal(["a", "b", "c"], []), choices = List<Text>()
  for job, list in lists { shop.submit("job{job}", list.map(named => "{named.name}")) }

  while shop.pick() is some(picked) {
    shop.begin(picked)
    choices.push("{picked.job} on {picked.table_name}")
  }

  expect choices == model_choices(lists)
}
