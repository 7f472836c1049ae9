import fake_net
import ./fake_tables { Cut, Factory, Floor, Step, Trouble }

with fake_net, Factory = Floor.new()

// Takes a job through the whole conversation with the table north, which it knows by this name.
fn cut(job: Name, instructions: [u8], table_name: Name = "north") {
  address = settings.parse_peer("127.0.0.1:7001") else panic("the address is valid")
  tasks.cancel_when(() => {
    _ = tasks.sleep(1s)  // The tables begin to listen.
    var link = Link.open(Cutter { name: table_name, address }, 2s)
    link.load(job, instructions)
    link.start(job)
    link.wait_for_done(job, 8s)
  }, fake_tables.serve)
}

test "the table gets every byte, wherever the last chunk ends" {
  size = each(1, chunk_bytes - 1, chunk_bytes, chunk_bytes + 1, chunk_bytes * 3)
  instructions = List.filled_by(size, at => u8(at % 251))
  cut("coat", instructions)
  expect Factory.cuts() == [Cut { table_name: "north", job: "coat", instructions }]
}

test "trouble at any step is a fault, and only the last step follows the start command" {
  step = each(Step.all)
  Factory.plan_trouble("north", step, each(Trouble.all))
  expect cut("coat", "x".repeat(chunk_bytes + 1)) fails Fault { .. }
  expect Factory.cuts().size == if step is :done { 1 } else { 0 }
}

test "a fault says what was expected and what happened" {
  Factory.plan_trouble("north", :first_ack, :refuse)
  expect cut("coat", "x") fails Fault {
    reason: "no ACK 1: the table said REFUSE the blade is worn",
  }
}

test "a table with another name isn't offered the job" {
  expect cut("coat", "x", "south") fails Fault {
    reason: "no TABLE south: the table said TABLE north",
  }

  expect Factory.offers().is_empty()
}

test "a cut may outlast the timeout if the table reports its progress" { cut("long-coat", "x") }
