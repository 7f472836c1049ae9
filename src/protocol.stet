// The worker's side of a conversation with a table. README.md lists the messages.
import crc
import net
import settings
import streams
import tasks
import ./ledger { Name }

pub const chunk_bytes = 4096

// A table that never ends its line mustn't fill the worker's memory.
const max_reply_bytes = 1024

// A table, and where it listens.
pub data Cutter { name: Name, address: settings.Peer }

// What went wrong, for an operator to read. Whether it's safe to retry depends only on whether the
// start command may have gone out, and never on the reason.
pub data Fault { reason: Text }

// A connection to a table, for one attempt at one job. Each reply is due within `timeout`.
pub unique type Link { connection: net.Conn, replies: streams.LineReader, timeout: Duration }

// The table has to say its name, so that a held table isn't reached under another one.
pub fn Link.open(cutter: Cutter, timeout: Duration) -> Link fails Fault {
  connection = net.connect_within(cutter.address.host, cutter.address.port, timeout) catch e {
    fail Fault { reason: "can't connect: {e.reason}" }
  }

  var link = Link {
    connection,
    replies: streams.LineReader.new_fail_fast(max_reply_bytes),
    timeout,
  }

  link.require_reply("TABLE {cutter.name}")
  link
}

// Streams a job to the table, and returns once the table is ready to cut it.
pub fn Link.load(edit self, job: Name, instructions: [u8]) fails Fault {
  chunk_count = instructions.size.ceil_div(chunk_bytes)
  checksum = Int(crc.crc32(0, instructions)).hex(8)
  @exchange("JOB {job} {chunk_count} {checksum}\n", "ACCEPT {job}")

  var number = 0
  for chunk in instructions.chunks(chunk_bytes) {
    number += 1
    @exchange(concat(["CHUNK {number} {chunk.size}\n", chunk]), "ACK {number}")
  }

  @exchange("END {job}\n", "READY {job}")
}

// The command may have reached the table even if this fails.
pub fn Link.start(self, job: Name) fails Fault { @send("START {job}\n") }

// Returns once the table says that it has finished. A report of progress starts the wait again.
pub fn Link.wait_for_done(edit self, job: Name, max_silence: Duration) fails Fault {
  done = "DONE {job}"
  loop {
    reply = @next_reply(done, max_silence)
    if reply == done { return }
    if reply != "CUTTING {job}" { fail unexpected(reply, done) }
  }
}

fn Link.exchange(edit self, message: [u8], expected: Str) fails Fault {
  @send(message)
  @require_reply(expected)
}

fn Link.send(self, message: [u8]) fails Fault {
  tasks.limit_waits(@timeout, () => @connection.add(message)) catch e {
    fail Fault { reason: "can't send: {e.reason}" }
  }
}

fn Link.require_reply(edit self, expected: Str) fails Fault {
  reply = @next_reply(expected, @timeout)
  if reply != expected { fail unexpected(reply, expected) }
}

fn Link.next_reply(edit self, expected: Str, timeout: Duration) -> Text fails Fault {
  has_line = tasks.limit_waits(timeout, () => @connection.next_line(edit @replies)) catch e {
    fail missing(
      expected,
      if e.cause is :timed_out { "silent for {timeout}" } else { "{e.reason}" },
    )
  }

  if not has_line { fail missing(expected, "disconnected") }
  @replies.line().utf8_lossy()
}

fn missing(expected: Str, why: Str) -> Fault { Fault { reason: "no {expected}: {why}" } }

fn unexpected(reply: Str, expected: Str) -> Fault { missing(expected, "the table said {reply}") }
