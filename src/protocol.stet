// The worker's side of a conversation with a table. README.md lists the messages.
import crc
import net
import settings
import streams
import tasks
import ./ledger { Name }

pub const chunk_bytes = 4096

// A table that never ends its line mustn't fill the worker's memory.
const max_reply_bytes = 1024

// A table, and where it listens.
pub data Cutter { name: Name, address: settings.Peer }

// What went wrong, for an operator to read. Whether it's safe to retry depends only on whether the
// start command may have gone out, and never on the reason.
pub data Fault { reason: Text }

// A connection to a table, for one attempt at one job. Each reply is due within `timeout`.
pub unique type Link { connection: net.Conn, replies: streams.LineReader, timeout: Duration }

// The table has to say its name, so that a held table isn't reached under another one.
pub fn Link.open(cutter: Cutter, timeout: Duration) -> Link fails Fault {
  claim if succeeds { Link.require_reply(_, "TABLE {cutter.name}") returned _ }

  connection = net.connect_within(cutter.address.host, cutter.address.port, timeout) catch e {
    fail Fault { reason: "can't connect: {e.reason}" }
  }

  var link = Link { connection, replies: new_reply_reader(), timeout }
  link.require_reply("TABLE {cutter.name}")
  link
}

fn new_reply_reader() -> streams.LineReader { streams.LineReader.new_fail_fast(max_reply_bytes) }

// Streams a job to the table, and returns once the table is ready to cut it.
pub fn Link.load(edit self, job: Name, instructions: [u8]) fails Fault {
  claim if succeeds {
    Link.exchange(_, _, "ACCEPT {job}") returned _
      and are_acknowledged(instructions, instructions.size.ceil_div(chunk_bytes))
      and Link.exchange(_, _, "READY {job}") returned _
  }

  // Loading never sends the start command.
  claim before Link.send(_, message) { message.first() != 'S' }

  chunk_count = instructions.size.ceil_div(chunk_bytes)
  checksum = Int(crc.crc32(0, instructions)).hex(8)
  @exchange("JOB {job} {chunk_count} {checksum}\n", "ACCEPT {job}")

  for sent in 0..chunk_count {
    invariant are_acknowledged(instructions, sent)

    @send_chunk(sent + 1, instructions[sent * chunk_bytes..].first_items(chunk_bytes))
  }

  @exchange("END {job}\n", "READY {job}")
}

// Whether each of the first `count` chunks has been sent, and acknowledged by its own number.
spec fn are_acknowledged(instructions: [u8], count: Int) -> Bool {
  every number in 1..=count {
    any Link.send_chunk(_, sent_as, chunk) returned _ {
      end = min(number * chunk_bytes, instructions.size)
      sent_as == number and instructions.slice((number - 1) * chunk_bytes, end) == chunk
    }
  }
}

// Fails if the table has hung up or said anything since its last reply. This doesn't wait.
pub fn Link.require_silence(edit self) fails Fault {
  var arrived = List<u8>()
  is_connected = Net.read_some(@connection, edit arrived, max_reply_bytes) is :ok(_)

  // The reader may have read ahead. It only gives up half a line at its end, so it's replaced.
  var unasked = replace(edit @replies, new_reply_reader())
  has_spoken = unasked.next_from_buffer(edit arrived, ended: true) catch _ {
    fail Fault { reason: "unasked, the table sent a line that's too long" }
  }

  if has_spoken {
    fail Fault { reason: "unasked, the table said {unasked.line().utf8_lossy()}" }
  }

  if not is_connected { fail Fault { reason: "the table disconnected" } }
}

// The command may have reached the table even if this fails.
pub fn Link.start(self, job: Name) fails Fault { @send("START {job}\n") }

// Returns once the table says that it has finished. A report of progress starts the wait again.
pub fn Link.wait_for_done(edit self, job: Name, max_silence: Duration) fails Fault {
  // It only returns at this job's DONE, and only waits again after this job's CUTTING.
  claim if succeeds {
    last Link.next_reply returned reply and reply == "DONE {job}"
  }

  claim before Link.next_reply(_, _, timeout) {
    timeout == max_silence
      and every Link.next_reply(_, _, _) returned reply { reply == "CUTTING {job}" }
  }

  claim Link.send never called

  done = "DONE {job}"
  loop {
    reply = @next_reply(done, max_silence)
    if reply == done { return }
    if reply != "CUTTING {job}" { fail unexpected(reply, done) }
  }
}

fn Link.send_chunk(edit self, number: Int, chunk: [u8]) fails Fault {
  claim if succeeds {
    any Link.exchange(_, message, expected) returned _ {
      message.ends_with(chunk) and expected == "ACK {number}"
    }
  }

  @exchange(concat(["CHUNK {number} {chunk.size}\n", chunk]), "ACK {number}")
}

fn Link.exchange(edit self, message: [u8], expected: Str) fails Fault {
  // The reply is only read once the message has gone out.
  claim before Link.next_reply(_, _, _) { net.Conn.add(_, message) returned _ }
  claim if succeeds { Link.require_reply(_, expected) returned _ }

  @send(message)
  @require_reply(expected)
}

fn Link.send(self, message: [u8]) fails Fault {
  tasks.limit_waits(@timeout, () => @connection.add(message)) catch e {
    fail Fault { reason: "can't send: {e.reason}" }
  }
}

fn Link.require_reply(edit self, expected: Str) fails Fault {
  // The very next line has to be the expected one, exactly.
  claim Link.next_reply.calls.size == 1
  claim succeeds == (last Link.next_reply returned reply and reply == expected)

  reply = @next_reply(expected, @timeout)
  if reply != expected { fail unexpected(reply, expected) }
}

fn Link.next_reply(edit self, expected: Str, timeout: Duration) -> Text fails Fault {
  has_line = tasks.limit_waits(timeout, () => @next_line()) catch e {
    fail missing(
      expected,
      if e.cause is :timed_out { "silent for {timeout}" } else { "{e.reason}" },
    )
  }

  if not has_line { fail missing(expected, "disconnected") }
  if not @replies.line_with_ending().ends_with("\n") {
    fail missing(expected, "disconnected in the middle of a reply")
  }

  @replies.line().utf8_lossy()
}

// Moves on to the table's next line, even one that a hang-up or a reset has cut short.
fn Link.next_line(edit self) -> Bool {
  @connection.next_line(edit @replies, allow_unfinished_line: true) catch e {
    if e.cause is not :gone { fail e }
    var nothing = List<u8>()
    has_half = @replies.next_from_buffer(edit nothing, ended: true) catch _ { fail e }
    if not has_half { fail e }
    true
  }
}

fn missing(expected: Str, why: Str) -> Fault { Fault { reason: "no {expected}: {why}" } }

fn unexpected(reply: Str, expected: Str) -> Fault { missing(expected, "the table said {reply}") }
