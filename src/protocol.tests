import fake_net
import ./fake_tables { Cut, Factory, Floor, Step, Trouble }

with fake_net, Factory = Floor.new()

// Takes a job through the whole conversation with the table north, which it knows by this name.
fn converse(job: Name, instructions: [u8], table_name: Name) {
  address = settings.parse_peer("127.0.0.1:7001") else panic("the address is valid")
  _ = tasks.sleep(1s)  // The table begins to listen.
  var link = Link.open(Cutter { name: table_name, address }, 2s)
  link.load(job, instructions)
  link.start(job)
  link.wait_for_done(job, 8s)
}

fn cut(job: Name, instructions: [u8], table_name: Name = "north") {
  tasks.cancel_when(() => converse(job, instructions, table_name), fake_tables.serve)
}

// How a conversation ended, and after how many whole seconds.
data Ending { fault: Text?, seconds: Int }

// What a table does once it has no more to say. It hangs up or resets after a second.
type Parting = silence | hang_up | reset

// Offers a coat to a table that says these things, with a pause after each, and without reading.
fn offer_to_script(
  script: [Text],
  chunk_count: Int = 3,
  pause: Duration = 0s,
  parting: Parting = :silence,
) -> Ending {
  began = Clock.monotonic() + 1s
  fault = tasks.cancel_when(
    () => {
      converse("coat", "x".repeat(chunk_count * 4096), "north") catch e { return some(e.reason) }
      none
    },
    () => recite(script, pause, parting) catch _ {},
  )

  Ending { fault, seconds: (Clock.monotonic() - began).seconds() }
}

fn recite(script: [Text], pause: Duration, parting: Parting) {
  listener = net.listen("127.0.0.1", 7001)
  :ok(connection) = listener.next_client() else return
  for piece in script {
    connection.add(piece)
    _ = tasks.sleep(pause)
  }

  _ = tasks.sleep(1s)
  match parting {
    :silence => _ = tasks.sleep(1h)
    :hang_up => {
      // Leaving anything unread would make it a reset.
      var unread = List<u8>()
      _ = Net.read_some(connection, edit unread, 65_536)
    }
    :reset => Net.reset_on_close(connection)
  }
}

fn as_lines(replies: [Text]) -> List<Text> { replies.map(reply => "{reply}\n") }

const good_replies: List<Text> = [
  "TABLE north", "ACCEPT coat", "ACK 1", "ACK 2", "ACK 3", "READY coat", "DONE coat",
]

const near_misses: List<Text> = [
  "", "ACK", "ACK 0", "ACK 4", "ACK 02", "ack 2", "DONE", "DONE coat ", "CUTTING", "CUTTING coa",
  "TABLE south", "ACCEPT skirt", "READY skirt", "DONE skirt", "CUTTING skirt", "CUTTING coat-2",
]

test "the table gets every byte, wherever the last chunk ends" {
  size = each(1, chunk_bytes - 1, chunk_bytes, chunk_bytes + 1, chunk_bytes * 3)
  instructions = List.filled_by(size, at => u8(at % 251))
  cut("coat", instructions)
  expect Factory.cuts() == [Cut { table_name: "north", job: "coat", instructions }]
}

test "trouble at any step is a fault, and only the last step follows the start command" {
  step = each(Step.all)
  Factory.plan_trouble("north", step, each(Trouble.all))
  expect cut("coat", "x".repeat(chunk_bytes + 1)) fails Fault { .. }
  expect Factory.cuts().size == if step is :done { 1 } else { 0 }
}

test "a fault says what was expected and what happened" {
  Factory.plan_trouble("north", :first_ack, :refuse)
  expect cut("coat", "x") fails Fault {
    reason: "no ACK 1: the table said REFUSE the blade is worn",
  }
}

test "a table with another name isn't offered the job" {
  expect cut("coat", "x", "south") fails Fault {
    reason: "no TABLE south: the table said TABLE north",
  }

  expect Factory.offers().is_empty()
}

test "a cut may outlast the timeout if the table reports its progress" { cut("long-coat", "x") }

test "a reply that's meant for another step, chunk or job ends the attempt at once" {
  at = each(0..good_replies.size)
  wrong = each((good_replies + near_misses).filter(reply => reply != good_replies[at]))

  // The right reply follows, for a worker that would skip the wrong one.
  var replies = copy good_replies
  replies.insert(at, wrong)
  expect offer_to_script(as_lines(replies))
    == Ending { fault: "no {good_replies[at]}: the table said {wrong}", seconds: 0 }
}

test "a report of progress is no answer before the start command" {
  at = each(0..good_replies.size)
  var replies = copy good_replies
  replies.insert(at, "CUTTING coat")
  expect (offer_to_script(as_lines(replies)).fault is none) == (good_replies[at] == "DONE coat")
}

test "silence ends an attempt at the reply timeout, or after the start at the cut timeout" {
  at = each(0..good_replies.size)
  seconds = if good_replies[at] == "DONE coat" { 8 } else { 2 }
  expect offer_to_script(as_lines(good_replies[..at]))
    == Ending { fault: "no {good_replies[at]}: silent for {seconds}s", seconds }
}

test "wherever a table breaks off, and however, the fault says what happened in plain words" {
  (at, parting) = (each(0..good_replies.size), each(Parting.all))
  said = good_replies[at].first_bytes(each(0..=good_replies[at].size))
  why = match parting {
    :silence => if good_replies[at] == "DONE coat" { "silent for 8s" } else { "silent for 2s" }
    :hang_up if said.is_empty() => "disconnected"
    :reset if said.is_empty() => "the connection was lost"
    :hang_up | :reset => "disconnected in the middle of a reply"
  }

  ending = offer_to_script(as_lines(good_replies[..at]) + ["{said}"], parting: parting)
  expect ending.fault == "no {good_replies[at]}: {why}"
}

test "a reply that trickles in gets no more time" {
  expect offer_to_script("TABLE north\n".char_list().map(char => "{char}"), pause: 900ms)
    == Ending { fault: "no TABLE north: silent for 2s", seconds: 2 }
}

test "a table that stops reading can't keep a job" {
  // It acknowledges the chunks in advance, so only the network's full buffer stops the worker.
  var replies: List<Text> = ["TABLE north", "ACCEPT coat"]
  for number in 1..=100 { replies.push("ACK {number}") }
  ending = offer_to_script(as_lines(replies), chunk_count: 100)
  expect ending.seconds == 2 and (ending.fault else "").starts_with("can't send")
}

test "a table that never answers the call can't keep a job" {
  fake_net.Network.dials(7001, 0, [:silent])
  ending = offer_to_script([])
  expect ending.seconds == 2 and (ending.fault else "").starts_with("can't connect")
}

test "a reply may have 1,024 bytes, counting its LF, and no more" {
  size = each(1024, 1025)
  ending = offer_to_script(as_lines(["x".repeat(size - 1)]))
  expect ending.seconds == 0
  expect (ending.fault else "").contains("the table said") == (size == 1024)
}
