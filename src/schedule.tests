// What the schedule keeps in its private records. The other schedule_ files test its answers.
import ./rehearsal { Rehearsal }

test "a job's failure is forgotten once it has left the ledger" {
  var shop = Rehearsal(["a"], ["coat", "skirt"])
  for job in ["coat", "skirt"] { shop.try_job(job, "a", :failed) }
  shop.cancel("coat")
  _ = shop.pick()
  expect shop.schedule.tracks["a"].turns.yielding_since.keys() == ["skirt"]
}
