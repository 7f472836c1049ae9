# Reviews

## 2027-01-06, at 90213a4 (after `rush`)

I ran the built program against scripted tables on real sockets.

- For two minutes, three operators gave random commands while three tables refused, stalled and hung up, and the worker was killed or stopped 118 times. Of 2,136 jobs, none was lost or cut twice without a `requeue`.
- I tried rushes together with routes, refusals and a table that hangs; odd, long and unfinished replies; a flood of `CUTTING`; huge timeouts; odd names, links, pipes and a spool inside a spool; a ledger cut short at every byte; and a spool replaced during a cut.
- With 50,000 open jobs and 8 busy tables, each command took at most 0.3 s.
- I didn't try a real power cut.

### Bugs

**1. A single rush sends 40 other jobs ahead of the rushed one, and reorders the rest.**

Input:
1. Submit a1 to a110 with `--on north`, and then b1 to b40 with `--on south`. Run `disable north`.
2. Start a worker with north and south, and `--retry-pause 10ms`. North cuts everything, and south answers every `JOB` with `REFUSE blade`.
3. Once south has refused all 40, run `disable south`, `route bN --on north` for each of them, and `enable north`.
4. While north is cutting a101, run `submit recut a.cut --rush`. This is the only rush.

Right answer: north cuts recut, a102 to a110, and then b1 to b40, as `status` lists them. None of these jobs has failed on north. The ticket says that a rushed job counts as the oldest, and that a rush "leaves all the others in the same order among themselves" (rule 13 in NOTES.md). Rule 9 is in no danger: without step 4, north cuts a102 to a110 and then b1 to b40.

What it did: north cut **b1 to b40, then recut, then a102 to a110**. So the recut was the 41st to be cut, which is the very complaint in the ticket. Without `--rush` it would have been the 50th. `status` showed recut first, and `submit` gave no warning. This follows the wording on overdue jobs in README.md and NOTES.md, but NOTES.md offers that exception for when "rushes never stop", and here there was one.

**2. Minor: a hold's note gives the operator advice that's meant for a programmer.**

Input: after `START coat`, the table sends `DONE co`, with no LF, and hangs up.

Right answer: a hold whose note says that the table disconnected in the middle of its reply.

What it did: it held the job, rightly, but `status` says `hold 1: no DONE coat: the input ended in the middle of a line (if that's expected, pass allow_unfinished_line: true)`. The program has no such option.

### For the owner to decide

README.md or NOTES.md allows each of these. I saw each happen, and it could hurt.

- **Rushing a job that has failed once can do nothing.** With j1 to j40 queued, the only table refused its first 20 offers (`REFUSE cover open`) and then recovered. After `rush j20`, it cut j21, j1 to j19, and only then j20, since turns go by the time of the failure and not by place.
- **One refusal can cost a rushed job the whole queue.** North had refused `bad`. Then 40 older jobs were routed to any table, and north refused a rushed recut just once. It cut all 40 before it offered either again, since every turn was kept for `bad`, at the back.
- **A table that hangs can make a rushed job miss a good one.** South accepted connections and said nothing. It had the rushed job for the 10 s reply timeout, so when north came free, north began an ordinary job's cut.
- **A job that has never been tried waits as long as rushes keep coming.** One was still waiting after 150.
- **A canceled job goes on being sent.** A slow table spent 19 s more on one, while a rushed job waited and `tables` showed the table as free.
- **A spool that's been put back or altered is believed.** A backup copied over the spool had coat cut again, although history/coat was still there and said `finished`. Deleting that record let it be submitted and cut once more. Changing one letter of a hold's table in the ledger gave the held table a new job.
- **If nothing reads the log, every table stops.** With standard error on an unread pipe, the worker stalled after 1,112 jobs, and `status` showed a finished cut as `cutting`. It went on once the pipe was read, and SIGTERM still ended it.
- **A held job may still be under the blade.** Once a cut had outlasted `--cut-timeout`, `finish` was accepted, and the table was given its next job while it was still cutting the first.
