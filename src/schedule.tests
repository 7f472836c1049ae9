// What the schedule keeps in its private records. The other schedule_ files test its answers.
import ./rehearsal { Rehearsal }

test "a job and its failure are forgotten once it has left the ledger" {
  var shop = Rehearsal(["a"], ["coat", "skirt"])
  for job in ["coat", "skirt"] { shop.try_job(job, "a", :failed) }
  shop.cancel("coat")
  shop.catch_up()
  track = shop.schedule.tracks["a"]
  expect shop.schedule.jobs.keys() == ["skirt"]
  expect track.turns.yielding_since.keys() == ["skirt"]
    and track.latest_setbacks.keys() == ["skirt"]
}
