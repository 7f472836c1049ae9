# Notes

## Rules that must always hold
These go by what the spool says, so a valid edit by hand, a deleted history record or a restored backup can have a job cut again.

1. **No job is cut twice, unless an operator requeues it.** A job whose outcome is uncertain stays held, with its table, until a decision names that very hold. No other command ends the hold, and nor does a restart, a crash or a power cut. A hold keeps its number and a job never reuses one, so a decision that has succeeded changes nothing if it's given again, however late.
2. A table has one job at a time, and a held table gets none.
3. A cut only starts on a table that has acknowledged all of the job's instructions. At the moment that the job becomes `cutting`, the table may cut it and isn't disabled, however close in time a `route` or `disable` came.
4. No job is lost. It only counts as finished if its table or an operator says so, and a failure before the start command puts it back in the queue.
5. A job that has failed is always tried again, even if new jobs or rushes never stop. That try may go unanswered, which is the limit that README.md gives.
6. No table that's free, enabled and not resting is left idle while a job that it may cut is queued.
7. Given a choice of free tables, a job tries each before it tries any again. Only tries that failed or went unanswered count.
8. A rush ends no pause, and leaves all the other jobs in the same order among themselves. Once it has succeeded, the new order survives retries, requeues, restarts and power cuts.
9. Once shutdown has begun, no cut starts, and the worker ends in a limited time.

## Other rules

### Commands
- A name has 1 to 64 ASCII letters, digits, dots, dashes or underscores, and begins with a letter or a digit. Case matters, so the spool needs a disk on which it does too.
- `tables` lists each table that's disabled, that the latest worker was given, or that an open job is on or names. SERVICE is `disabled`, or else `enabled` if the latest worker was given the table, or else `unknown`.
- Tables are sorted by their names' bytes, so capitals come first.
- A job keeps its note when it's rushed and while it's sent again, and loses it once it's `cutting`.
- An empty file of instructions is refused.
- A refused decision changes nothing, and names the job and any stage that it has. For a held job, it also gives the table and the `--hold N` that's needed.
- An N that isn't a whole number from 1 up is a wrong command line, and so is one of 2^63 or more.
- A command accepts a table that the latest worker wasn't given, with a warning, but a command that's refused gives none. A worker becomes the latest once it has the spool, so one that's refused doesn't. Until there is one, every table gets the warning.
- A running worker follows each command, with no restart.

### The queue and the choice of table
- Jobs go oldest first, and a requeued job keeps its place. The job that was rushed last counts as the oldest, wherever these rules speak of age or place.
- Each table follows the order, turns and pauses here among just the jobs that it may cut. A job whose tables are all busy, held, down, disabled or unknown waits, and holds up no other.
- A job chooses among the free tables that would take it next. The oldest job chooses first, unless it would rather have a free table that another job has first call on. It prefers, in this order:
  1. One where none of its own tries has failed or gone unanswered, or else the one where that last happened longest ago.
  2. One that the fewest other queued jobs name. A job that any table may cut names none.
  3. One that didn't miss its latest connection, or has had none.
  4. The one that the worker was given first.
- A table misses a connection unless it gives its name. A try that `route` or `disable` ends before then counts neither way.

### Failures, pauses and turns
- Retries never stop. A job that no table accepts stays queued until an operator cancels it.
- On a table where it has failed, a job lets pass every job that hasn't failed there, until the table starts it. A missed connection costs no job its place on that table.
- When only jobs that have failed on a table are queued, it's offered the one with the fewest failures, and on a tie the oldest. Those counts and the pauses start afresh after a cut, or after a job that was fully sent turns out to be canceled.
- Each cut on a table, even one that's held, gives one turn there: of the queued jobs that had failed there by then, the one whose latest failure is longest ago regains its place for one try. Turns aren't saved up, and one isn't used up if the table doesn't answer.
- Rule 5 outranks "one turn for each cut" if new jobs keep arriving and none is cut. Once 100 jobs have had a first try on a table since its last turn was given, the next job to arrive that it may cut gives another. A job that's routed to the table counts as arriving, and a try that `route` or `disable` ends counts toward the 100.
- A new worker forgets the failures, the missed connections, the pauses and the count of first tries, and counts each job's 100 rushes afresh.

### Rushes and overdue jobs
- A rush interrupts no sending or cut, and its job still waits for a table that may cut it. One that's being sent or held has its new place if it's queued again.
- No try that began before a job's rush counts against it, on any table, even if it was first already. If such a try fails, the table rests as after a first failure. If a later one fails, the job lets others pass there, as any job does.
- Every `rush` or `submit --rush` that succeeds counts toward the 100 that make a job overdue, even of one job over and over.
- Any queued job with a note can become overdue, since it may have failed on another table or under an earlier worker. Rushes that came while it was held don't count. A job that has never been given to a table waits for as long as others are rushed past it.
- An overdue job's one try isn't used up by a missed connection, a `route` or a `disable`. Its place in `status` doesn't change. Of several, the first is the one with the most rushes since its last try ended, and on a tie the oldest.
- Where an overdue job has failed, it takes the table's turn, or gets an extra one. But after a turn that fails, the table makes another try before it gives one, so refused jobs don't idle it.

### Taking a job or a table back
- If `route` or `disable` rules out the table that a job is being sent to, the job is queued at once, and the worker hangs up on that table within a second. That's no failure: the table's pauses, counts of failures and turn stay as they were.
- A table that's being sent a job that has been canceled is busy until that sending ends, though `tables` shows it as free. That goes for a job that's canceled in the half second after `route` or `disable` took it back, too. If the job is canceled before the table gives its name, its instructions are gone, so that try fails and the table rests.
- `enable` doesn't end a table's pause.

### The spool
- A job's list of tables, the disabled tables and the latest worker's tables survive retries, decisions, restarts and power cuts.
- What `status`, `tables` or a refusal says survives a power cut, even if it comes from a change that was cut short. If the disk can't be synced, the first two warn of that, and a refusal becomes an error.
- A closed job's instructions are removed, and its record is kept for good. A crash may leave a stray copy of instructions, which is never used.
- In an older spool, a job with no hold number is in hold 1 if it's held, and otherwise its next hold is 1. One from before routes has every job on any table, no table disabled, and no latest worker.

### Damage
- A job whose saved instructions are damaged or missing is never sent. It stays queued, with the reason, until it's canceled or the file is restored.
- A missing or damaged ledger is an error, and is never taken for an empty one. `init` refuses a folder that has lost its ledger and still has jobs' instructions.
- A closed job's record that's damaged or can't be read is an error too, and so is a missing history folder. Neither frees the job's name.

### Shutting down
- A shutdown allows 5 seconds after the grace period for its last saves. It exits with 0 even if it had to hold cuts.
- If the worker can't read or save the ledger, or the spool's folder is replaced, it shuts down as it would at a signal, and exits with 1. A cut whose end it couldn't record is held.
