// How long a table rests after a failure.
import ./rehearsal { Rehearsal }
import ./schedule { Assignment, Outcome }

fn expect_pause(shop: Rehearsal, pause: Duration) {
  expect not shop.schedule.has_idle_table(shop.now + pause - 1ms)
  expect shop.schedule.pick(shop.ledger, shop.now + pause - 1ms) is none
  expect shop.schedule.has_idle_table(shop.now + pause)
  expect shop.schedule.pick(shop.ledger, shop.now + pause) is not none
}

test "the pause doubles, up to 32 times the first" {
  var shop = Rehearsal(["a"], ["coat"])
  failure = each(Outcome.failed, Outcome.unreachable)
  for pause in [1s, 2s, 4s, 8s, 16s, 32s, 32s] {
    expect shop.try_next(failure).job == "coat"
    expect_pause(shop, pause)
  }
}

test "the pause starts afresh after a cut" {
  var shop = Rehearsal(["a"], ["coat", "cuff"])
  for _ in 0..2 { shop.try_job("coat", "a", :failed) }
  shop.try_job("cuff", "a", :cut)
  shop.try_job("coat", "a", :failed)
  expect_pause(shop, 1s)
}

test "a table that answers again has its missed connections forgiven" {
  outcomes = List.filled(4, Outcome.unreachable) + [:failed, :failed]
  var shop = Rehearsal(["a", "b"], ["coat"])
  expect shop.try_each(outcomes)[3..] == ["coat on b", "coat on a", "coat on b"]

  shop = Rehearsal(["a"], ["coat"])
  for outcome in outcomes + [:unreachable] { shop.try_job("coat", "a", outcome) }
  expect_pause(shop, 1s)
}

test "the pause doubles even if the job is canceled during the try that fails" {
  var shop = Rehearsal(["a"], ["coat"])
  shop.try_job("coat", "a", :failed)
  shop.wait_out_pauses()
  again = Assignment { job: "coat", table_name: "a" }
  shop.begin(again)
  shop.cancel("coat")
  shop.submit("vest")
  expect shop.pick() is none
  shop.report(again, :failed)
  expect_pause(shop, 2s)
}
