# Reviews

## 2027-01-06, at 90213a4 (after `rush`)

I ran the built program against scripted tables on real sockets.

- For two minutes, three operators gave random commands while three tables refused, stalled and hung up, and the worker was killed or stopped 118 times. Of 2,136 jobs, none was lost or cut twice without a `requeue`.
- I tried rushes together with routes, refusals and a table that hangs; odd, long and unfinished replies; a flood of `CUTTING`; huge timeouts; odd names, links, pipes and a spool inside a spool; a ledger cut short at every byte; and a spool replaced during a cut.
- With 50,000 open jobs and 8 busy tables, each command took at most 0.3 s.
- I didn't try a real power cut.

### Bugs

**1. A single rush sends 40 other jobs ahead of the rushed one, and reorders the rest.**

Input:
1. Submit a1 to a110 with `--on north`, and then b1 to b40 with `--on south`. Run `disable north`.
2. Start a worker with north and south, and `--retry-pause 10ms`. North cuts everything, and south answers every `JOB` with `REFUSE blade`.
3. Once south has refused all 40, run `disable south`, `route bN --on north` for each of them, and `enable north`.
4. While north is cutting a101, run `submit recut a.cut --rush`. This is the only rush.

Right answer: north cuts recut, a102 to a110, and then b1 to b40, as `status` lists them. None of these jobs has failed on north. The ticket says that a rushed job counts as the oldest, and that a rush "leaves all the others in the same order among themselves" (rule 13 in NOTES.md). Rule 9 is in no danger: without step 4, north cuts a102 to a110 and then b1 to b40.

What it did: north cut **b1 to b40, then recut, then a102 to a110**. So the recut was the 41st to be cut, which is the very complaint in the ticket. Without `--rush` it would have been the 50th. `status` showed recut first, and `submit` gave no warning. This follows the wording on overdue jobs in README.md and NOTES.md, but NOTES.md offers that exception for when "rushes never stop", and here there was one.

**2. Minor: a hold's note gives the operator advice that's meant for a programmer.**

Input: after `START coat`, the table sends `DONE co`, with no LF, and hangs up.

Right answer: a hold whose note says that the table disconnected in the middle of its reply.

What it did: it held the job, rightly, but `status` says `hold 1: no DONE coat: the input ended in the middle of a line (if that's expected, pass allow_unfinished_line: true)`. The program has no such option.

### For the owner to decide

README.md or NOTES.md allows each of these. I saw each happen, and it could hurt.

- **Rushing a job that has failed once can do nothing.** With j1 to j40 queued, the only table refused its first 20 offers (`REFUSE cover open`) and then recovered. After `rush j20`, it cut j21, j1 to j19, and only then j20, since turns go by the time of the failure and not by place.
- **One refusal can cost a rushed job the whole queue.** North had refused `bad`. Then 40 older jobs were routed to any table, and north refused a rushed recut just once. It cut all 40 before it offered either again, since every turn was kept for `bad`, at the back.
- **A table that hangs can make a rushed job miss a good one.** South accepted connections and said nothing. It had the rushed job for the 10 s reply timeout, so when north came free, north began an ordinary job's cut.
- **A job that has never been tried waits as long as rushes keep coming.** One was still waiting after 150.
- **A canceled job goes on being sent.** A slow table spent 19 s more on one, while a rushed job waited and `tables` showed the table as free.
- **A spool that's been put back or altered is believed.** A backup copied over the spool had coat cut again, although history/coat was still there and said `finished`. Deleting that record let it be submitted and cut once more. Changing one letter of a hold's table in the ledger gave the held table a new job.
- **If nothing reads the log, every table stops.** With standard error on an unread pipe, the worker stalled after 1,112 jobs, and `status` showed a finished cut as `cutting`. It went on once the pipe was read, and SIGTERM still ended it.
- **A held job may still be under the blade.** Once a cut had outlasted `--cut-timeout`, `finish` was accepted, and the table was given its next job while it was still cutting the first.

## 2027-01-06, at 433bc03 (a second look at the same code)

I ran the built program against scripted tables, where the first review hadn't looked. No job was lost or cut twice.

- Tables that recover from an outage or from many refusals, beside others that still fail. The first two bugs came from this.
- 100 runs with a disk error, a full disk, a failed lock or a kill injected at one of the worker's system calls, each followed by a restart.
- 40 signals just before `READY`, a frozen worker, a stuck lock, a terminal that hangs up, and a log that's closed or full.
- 200 tables with 2,000 jobs, slow sendings with 50,000 jobs queued, and a cut that was silent for 700 s, with no growth in memory or open files.
- The bytes that a table gets, at the edges of a chunk and in files that look like messages. Host names and IPv6, odd paths for the spool, and parts of it linked elsewhere.
- I didn't try a real power cut, or a spool that several users share.

### Bugs

**1. A table that has recovered is passed over for tables that keep failing the job.**

Input:
1. Start a worker with south, north and east, and `--retry-pause 10ms --reply-timeout 1s`. South isn't listening. North and east give their names, and never answer a `JOB`.
2. Run `submit vest a.cut --on south`. Once south has missed 50 connections, run `cancel vest`.
3. Bring south up, so that it cuts everything, and wait for its pause to end.
4. Run `submit coat a.cut`.

Right answer: south cuts coat after at most one try on each of the others. NOTES.md says that "a job that has failed on a table prefers another", and coat has never failed on south. With no outage, and south given last, that took 2.5 s.

What it did: it offered coat to **north 50 times and east 50 times before it tried south**, which took 101 s. `tables` showed south as enabled and free.

It also happens with the default options, given five tables that accept a connection and say nothing. After south had been down for 95 s and missed 8 connections, coat failed 40 times and waited 400 s. With no outage it waited 50 s. The wait grows with the length of the past outage.

**2. One missed connection makes a job take the table that another job needs.**

Input:
1. Start a worker with north and south, and the default options. North isn't listening.
2. Run `submit first a.cut`. It misses north once, and south cuts it.
3. Bring north up, and wait 5 s, which is past its pause.
4. Run `submit coat a.cut` and `submit vest a.cut --on south`, so that the worker sees both at once. I suspended it for the two commands.

Right answer: north cuts coat while south cuts vest, as they do if north was never down. NOTES.md says that a job with a choice of free tables "takes one that the fewest other queued jobs name". Neither it nor README.md holds a missed connection against a table once its pause is over.

What it did: south took coat, and vest waited behind it, with north free.

**3. Minor: `status` hides a job's trouble while it's being tried again.**

Input: the only table, north, accepts connections and says nothing. Submit coat, start a worker with the default options, and run `status` 15 s later, during the second try.

Right answer: the note `not started on north: no TABLE north: silent for 10s`. README.md says that NOTE is the job's "latest trouble", and NOTES.md that a job that no table accepts has "its latest failure on show".

What it did: it showed `coat  sending  north  *`, with no note, just like a healthy job. With several tables that hang, that's nearly all the time. In the 400 s run of bug 1, none of 796 calls of `status coat` showed any of the 40 failures. They were only in the log.

### For the owner to decide

- **A job that's refused can idle a table for hours, while it could cut another.** The only table refused coat 14 times in 5 minutes (`REFUSE wrong cloth`). Then vest was submitted, which it refused too, and it became ready for coat. Even after `rush coat`, it was offered vest 14 times first, and coat waited 351 s. With a 1 ms pause and 900 refusals of coat, it was offered vest 900 times first, which would be 8 hours at the default pause. This is the rule in NOTES.md that the job with the fewest failures goes first.
- **`disable` says nothing of a held cut.** For a table that had outlasted `--cut-timeout` and was still cutting, it printed only `north is disabled`. The table's later `DONE` left the job held, as NOTES.md says.
- **A history folder that's linked to another place is only noticed after a cut.** The worker started, had a job cut, couldn't record that, and exited with 1, so the finished job was held. The message advises editing package.stet. README.md doesn't say that such links are refused.
- **An older build may call the ledger damaged.** README.md says that one ignores lists and disabled tables, and drops them. cc8c2f6, built today, instead refused to submit, with `"spool/ledger.json" is damaged`, adding that a newer version may have saved it. That's safer, unless the word sends an operator to a backup.
