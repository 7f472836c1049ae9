const instructions = Fingerprint { size: 1, checksum: 0 }

// Returns a ledger of a coat, to which these events have happened, and a queued skirt.
fn ledger_after(events: [Event]) -> Ledger {
  var ledger = Ledger.new()
  for name in ["coat", "skirt"] { ledger.submit(name, instructions) }
  for event in events { ledger.apply("coat", event) }
  ledger
}

fn stage_after(events: [Event]) -> Stage? { ledger_after(events).stage_of("coat") }

expect is_name("PO-1042_b.2") and is_name("x".repeat(64))

test "a name can't leave its folder or break a message" {
  expect not is_name(each("", "..", ".a", "-a", "a/b", "a b", "a\n", "é", "x".repeat(65)))
}

test "a job is sent, cut and finished" {
  expect stage_after([:assign("north")]) == :sending("north")
  expect stage_after([:assign("north"), :start("north")]) == :cutting("north")
  expect stage_after([:assign("north"), :start("north"), :done]) == :finished
  expect stage_after([:assign("north"), :release("north", "refused"), :assign("south")])
    == :sending("south")
}

test "a job that's canceled while it's being sent can't start" {
  expect stage_after([
    :assign("north"),
    :decide(:cancel, none),
    :start("north"),
  ]) fails :wrong_stage(:canceled)
}

test "an attempt can't start or release a job that has gone to another table" {
  var ledger = ledger_after([:assign("north"), :release("north", "refused"), :assign("south")])
  if each(true, false) { ledger.apply("coat", :start("south")) }
  late = each(Event.start("north"), Event.release("north", "refused"))
  expect ledger.apply("coat", late) fails :wrong_stage(_)
}

test "an operator can't decide a cut that's still running" {
  decision = Event.decide(each(Decision.all), each(some(1), none))
  expect stage_after([:assign("north"), :start("north"), decision]) fails :wrong_stage(:cutting(_))
}

test "a held table gets no job until an operator decides" {
  var ledger = ledger_after([:assign("north"), :start("north"), :lose_track("silent")])
  expect ledger.apply("skirt", :assign("north")) fails :table_in_use

  ledger.apply("coat", :decide(each(Decision.all), 1))
  ledger.apply("skirt", :assign("north"))
  expect ledger.stage_of("skirt") == :sending("north")
}

test "a job is only assigned to a table that may cut it, and only starts on one" {
  var ledger = Ledger.new()
  ledger.submit("coat", instructions, route_to(["north", "east"]))
  expect ledger.apply("coat", :assign("south")) fails :table_ruled_out

  ledger.apply("coat", :assign("north"))
  var edited = json.decode_saved<Ledger>(json.encode(ledger).replace(`"north"]`, `"south"]`))
  expect edited.apply("coat", :start("north")) fails :table_ruled_out
}

test "a disabled table isn't assigned a job, and doesn't start the one that it was being sent" {
  var ledger = ledger_after([:assign("north")])
  ledger.disable("north")
  expect ledger.apply("coat", :start("north")) fails :wrong_stage(:queued)
  expect ledger.apply("coat", :assign("north")) fails :table_ruled_out
}

test "a saved ledger with two jobs on one table isn't read" {
  var ledger = ledger_after([:assign("north")])
  ledger.apply("skirt", :assign("south"))
  saved = json.encode(ledger)
  expect json.decode_saved<Ledger>(saved) == ledger
  expect json.decode_saved<Ledger>(saved.replace("south", "north")) fails json.Error { .. }
}
