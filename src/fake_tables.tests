// Plays the cutting tables north, south and east. They fail a test in which cloth would be ruined.
import crc
import net
import tasks

pub const table_names: List<Text> = ["north", "south", "east"]
pub const first_port = 7001
pub const cut_time = 5s

// The replies that a table gives, in order.
pub type Step = greeting | accept | first_ack | later_ack | ready | done

pub const steps_before_start: List<Step> = [:greeting, :accept, :first_ack, :later_ack, :ready]

// What a table can do in place of a reply.
pub type Trouble = stall | refuse | disconnect | wrong_reply | half_reply | endless_line

// How a table backs out once it has said that it's ready: after the delay it says these words, and
// then it hangs up or waits. With no delay, they arrive in one piece with its READY.
pub data Withdrawal { delay: Duration = 0s, words: List<u8> = [], hangs_up: Bool }

pub data Cut { table_name: Text, job: Text, instructions: List<u8> }

pub shared port Factory = Floor {
  plan_trouble,
  plan_delay,
  plan_withdrawal,
  refuse_always,
  inspect,
  allow_another_cut,
  cuts,
  offers,
  visits,
  visit,
  offer,
  take_trouble,
  take_delay,
  take_withdrawal,
  begin_cut,
  end_cut,
}

pub type Floor {
  troubles: List<(Text, Step, Trouble)> = [],
  delays: Map<(Text, Step), Duration> = Map(),
  withdrawal: Withdrawal? = none,
  always_refused: Set<Text> = Set(),
  // The tables that have begun a cut, and haven't reported its end or been inspected.
  occupied: Set<Text> = Set(),
  used_cloth: Set<Text> = Set(),
  cut_log: List<Cut> = [],
  offer_log: List<Text> = [],
  visit_count: Int = 0,
}

pub fn Floor.new() -> Floor { Floor {} }

// The table has this trouble once, the next time that it gets to this step.
pub fn Floor.plan_trouble(edit self, table_name: Str, step: Step, trouble: Trouble) {
  @troubles.push((table_name, step, trouble))
}

// The table waits this long, the next time that it gets to this step, and then goes on.
pub fn Floor.plan_delay(edit self, table_name: Text, step: Step, delay: Duration) {
  @delays[(table_name, step)] = delay
}

// The next table to get ready backs out in this way.
pub fn Floor.plan_withdrawal(edit self, take withdrawal: Withdrawal) { @withdrawal = withdrawal }

pub fn Floor.refuse_always(edit self, job: Str) { @always_refused.add(job) }

// A test calls these two when its operator clears a table, or lays out new cloth.
pub fn Floor.inspect(edit self, table_name: Str) { @occupied.swap_remove(table_name) }
pub fn Floor.allow_another_cut(edit self, job: Str) { @used_cloth.swap_remove(job) }

pub fn Floor.cuts(self) -> List<Cut> { @cut_log }
pub fn Floor.offers(self) -> List<Text> { @offer_log }
pub fn Floor.visits(self) -> Int { @visit_count }

pub fn Floor.visit(edit self) { @visit_count += 1 }

pub fn Floor.offer(edit self, table_name: Str, job: Str) -> Bool {
  expect not @occupied.has(table_name)  // A table has one job at a time.
  @offer_log.push("{job} on {table_name}")
  not @always_refused.has(job)
}

pub fn Floor.take_trouble(edit self, table_name: Str, step: Step) -> Trouble? {
  at = try @troubles.find_where(planned => planned.0 == table_name and planned.1 == step)
  @troubles.remove(at).2
}

pub fn Floor.take_delay(edit self, table_name: Text, step: Step) -> Duration? {
  @delays.swap_remove((table_name, step))
}

pub fn Floor.take_withdrawal(edit self) -> Withdrawal? { @withdrawal.take() }

pub fn Floor.begin_cut(edit self, take cut: Cut) {
  expect not @occupied.has(cut.table_name)
  expect not @used_cloth.has(cut.job)  // No job is cut twice.
  @occupied.add(cut.table_name)
  @used_cloth.add(cut.job)
  @cut_log.push(cut)
}

pub fn Floor.end_cut(edit self, table_name: Str) { @occupied.swap_remove(table_name) }

// An operator does this before they requeue a held job.
pub fn lay_out_new_cloth(job: Str, table_name: Str) {
  Factory.inspect(table_name)
  Factory.allow_another_cut(job)
}

// Returns the cuts that have begun, such as "coat on north".
pub fn started_cuts() -> List<Text> { Factory.cuts().map(cut => "{cut.job} on {cut.table_name}") }

pub fn serve() {
  tasks.each_index(table_names.size, index => {
    port = net.Port.of(first_port + index) else panic("the port is valid")
    listener = net.listen("127.0.0.1", port) catch e { panic("a fake table can't listen: {e}") }
    tasks.workers(
      () => listener.next_client(),
      connection => {
        var session = Session { table_name: table_names[index], connection }
        session.play() catch _ {}  // The worker may hang up at any point.
      },
    )
  })
}

type Session { table_name: Text, connection: net.Conn, unread: List<u8> = [] }
type HungUp {}

fn Session.play(edit self) {
  Factory.visit()
  @reply(:greeting, "TABLE {@table_name}")

  ["JOB", job, chunk_count, checksum] = @read_words() else panic("expected JOB")
  if not Factory.offer(@table_name, job) { return @connection.add("REFUSE too wide\n") }
  @reply(:accept, "ACCEPT {job}")

  var instructions = List<u8>()
  for number in 1..=number_in(chunk_count) {
    ["CHUNK", numbered, size] = @read_words() else panic("expected CHUNK")
    expect number_in(numbered) == number and 1 <= number_in(size) <= 4096
    instructions.append(@read_bytes(number_in(size)))
    @reply(if number == 1 { :first_ack } else { :later_ack }, "ACK {number}")
  }

  @expect_words(["END", job])
  expect checksum.size == 8 and checksum.parse_digits(16) == u64(crc.crc32(0, instructions))
  if Factory.take_withdrawal() is some(withdrawal) { return @withdraw(job, withdrawal) }
  @reply(:ready, "READY {job}")

  @expect_words(["START", job])
  expect @unread.is_empty()  // Nothing follows the start command.
  Factory.begin_cut(Cut { table_name: @table_name, job, instructions })
  @cut(job)
}

fn Session.withdraw(self, job: Str, withdrawal: Withdrawal) {
  if withdrawal.delay == 0s {
    @connection.add(concat(["READY {job}\n", withdrawal.words]))
  } else {
    @connection.add("READY {job}\n")
    if tasks.sleep(withdrawal.delay) is not :woke { return }
    @connection.add(withdrawal.words)
  }

  if withdrawal.hangs_up { return }
  more = @connection.next()
  expect more is none  // A table that has backed out isn't told to start.
}

// A job whose name begins with "long" takes ten times as long, and reports its progress.
fn Session.cut(edit self, job: Str) {
  for _ in 0..(if job.starts_with("long") { 9 } else { 0 }) {
    if tasks.sleep(cut_time) is not :woke { return }
    @connection.add("CUTTING {job}\n")
  }

  if tasks.sleep(cut_time) is not :woke { return }
  @make_trouble(:done, "DONE {job}")
  Factory.end_cut(@table_name)
  @connection.add("DONE {job}\n")
}

fn Session.reply(edit self, step: Step, line: Str) {
  expect @unread.is_empty()  // The worker waits for each reply.
  if Factory.take_delay(@table_name, step) is some(delay) and tasks.sleep(delay) is not :woke {
    fail HungUp {}
  }

  @make_trouble(step, line)
  @connection.add("{line}\n")
}

fn Session.make_trouble(edit self, step: Step, line: Str) {
  match Factory.take_trouble(@table_name, step) else return {
    :stall => {}
    :refuse => @connection.add("REFUSE the blade is worn\n")
    :wrong_reply => @connection.add("{line}0\n")
    :endless_line => @connection.add("x".repeat(5000))
    :half_reply => {
      @connection.add(line)
      fail HungUp {}
    }
    :disconnect => fail HungUp {}
  }

  more = @connection.next()
  expect more is none  // The worker says nothing more.
  fail HungUp {}
}

fn Session.expect_words(edit self, expected: [Text]) {
  words = @read_words()  // A hang-up inside the `expect` would fail the test.
  expect words == expected
}

fn Session.read_words(edit self) -> List<Text> {
  while not @unread.has('\n') { @read_more() }
  line = @read_bytes(@unread.find_or_end('\n') + 1).utf8_lossy()
  line.trim_suffix("\n").split(' ').map(word => "{word}")
}

fn Session.read_bytes(edit self, size: Int) -> List<u8> {
  while @unread.size < size { @read_more() }
  rest = @unread.split_off(size)
  replace(edit @unread, rest)
}

fn Session.read_more(edit self) { @unread.append(@connection.next() else fail HungUp {}) }

fn number_in(word: Str) -> Int { word.to_int() else panic("expected a number") }
