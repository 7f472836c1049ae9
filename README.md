# Fabric cutter job spooler

A worker that streams queued jobs to networked cutting tables, one job per table at a time. It retries whatever fails before the start command. If a cut's outcome is uncertain, it holds the job and the table until an operator decides.

## Try it

    stet build -o tmp/spooler && cd tmp
    python3 ../demo/table.py north 7001 &
    echo 'X0Y0*X100Y0*' > coat.cut
    ./spooler spool init
    ./spooler spool run --table north=127.0.0.1:7001 &
    ./spooler spool submit coat coat.cut
    ./spooler spool submit jammed coat.cut    # the pretend table hangs up during this cut
    sleep 5; ./spooler spool status           # jammed is held on north, as hold 1
    ./spooler spool finish jammed --hold 1
    ./spooler spool disable north
    ./spooler spool submit vest coat.cut --on nroth   # warns that the worker has no such table
    ./spooler spool route vest --on north
    ./spooler spool submit cuff coat.cut --rush       # cuff is ahead of vest
    ./spooler spool rush vest                 # now vest is first
    ./spooler spool tables                    # north is disabled, and one job is waiting for it
    ./spooler spool enable north
    sleep 3; ./spooler spool status vest      # vest has been cut on north
    kill %2 %1

## Commands

Each is `spooler SPOOL COMMAND`, where SPOOL is a folder on a local disk. They work whether or not the worker is running, but stop the worker before you move or copy the spool. The exit code is 1 for a refusal or a failure, and 2 for a wrong command line.

| Command | What it does |
|-|-|
| `init` | Makes an empty spool |
| `run --table NAME=HOST:PORT …` | Feeds the tables, and logs to standard error, stalling if nothing reads that. A spool has one worker at a time |
| `submit JOB FILE [--on TABLE …] [--rush]` | Queues a copy of a file of instructions, for just the tables named, or else for any. It goes to the back of the queue, or with `--rush` to the front. A job's name can only ever be used once, so it's safe to submit again when in doubt |
| `route JOB --on TABLE …` | Replaces the list of tables that may cut a job that's queued, being sent or held |
| `route JOB --any` | Lets any table cut it |
| `rush JOB` | Moves a job that's queued, being sent or held to the front of the queue |
| `status [JOB]` | Lists the open jobs in the queue's order, or shows any one job, even a closed one. TABLE is where the job is, ON has the tables that may cut it (`*` for any), and NOTE its latest trouble, which stays while it's sent again and is gone once it's `cutting` |
| `finish JOB --hold N` | Marks a held job as cut, and frees its table |
| `requeue JOB --hold N` | Queues a held job **to be cut again**, and frees its table |
| `cancel JOB --hold N` | Drops a held job, and frees its table |
| `cancel JOB` | Drops a job that's queued or being sent |
| `disable TABLE` | Gives a table no more jobs. A cut that's running there goes on, and the command says so |
| `enable TABLE` | Gives it jobs again, once it has no hold |
| `tables` | Lists each table that's disabled, that the latest worker was given, or that an open job is on or names |

**Disabling a table doesn't make it safe to reach into.** It only keeps this spool from starting another cut there. The table isn't told or switched off, a running or held cut may still move the blade, and anyone can enable it again. Stop the table and lock it out by its own controls first.

Give `--on` once for each table. A job that's being sent to a table that `route` or `disable` rules out goes back to its place in the queue, and a held job stays held where it is. None of these commands needs the worker to be restarted. They accept a table that the latest worker wasn't given, with a warning, and a job that has no other waits until it's routed again or a worker has that table.

Where a job has a choice of free tables, it prefers, in this order:

1. One where none of its own tries has failed or gone unanswered, or else the one where that last happened longest ago.
2. One that the fewest other queued jobs name.
3. One that didn't miss its latest connection, or has had none.
4. The one that the worker was given first.

A rushed job counts as the oldest, so the one that was rushed last goes first, and a running worker needs no restart. No try that began before the rush counts against it, on any table, even if it was first already. It keeps its note, and still waits for a table that may cut it, and for a running cut or a pause to end. If a later try fails, it lets others pass on that table, as any job does. One that's being sent or held has its new place if it's queued again.

Rushes can't put off a failed job's retry for good. Once 100 have come since its last try, it's overdue, and goes first for one try. Every `rush` or `submit --rush` that succeeds counts, even of one job over and over, and jobs that were simply older don't. A new worker counts afresh.

An unanswered try restarts that count too, unless the job is overdue already. So a job that keeps being offered to a dead table can wait as long as rushes keep its other tables busy. The remedy is to rush it, or to disable the dead table.

In `tables`, SERVICE is `disabled`, or else `enabled` if the latest worker was given the table, or else `unknown`. STAGE and JOB say what's on it, and WAITING is how many queued jobs name it.

Each job's holds are numbered from 1, and `status` and the log give the number. A decision with `--hold N` is refused unless the job is now in hold N, so it can't end a hold that you haven't seen, and it's safe to give again when in doubt.

Older spools open as they are, in the order that they had. But an older build ignores the count of rushes, and perhaps jobs' lists, disabled tables and hold numbers, and drops them when it saves. So stop its worker before you use this one, and don't run its commands afterward.

| Option of `run` | Default | What it sets |
|-|-|-|
| `--reply-timeout` | 10s | The wait for a connection, and for each reply before the start command |
| `--cut-timeout` | 30m | How long a table may be silent after the start command |
| `--retry-pause` | 1s | How long a table rests after a failure. It doubles as that failure repeats, up to 32 times as long |
| `--grace` | 60s | How long a shutdown waits for running cuts |

SIGTERM, SIGHUP or Ctrl-C begins a shutdown. Jobs that are still being sent go back to the queue, and cuts that outlast the grace period are held. A further Ctrl-C ends that period early. After a crash or a power cut, any cut that may have been running is held too.

## Restoring a backup

**Restoring a backup can cut jobs again.** The spool is believed as it's found, and a backup knows nothing of the cuts, holds, decisions, routes, rushes and disabled tables that came after it. Before you start the worker:

1. Check and clear every table. One that was held after the backup now counts as free.
2. Run `status`, and check each job that it lists against the cut cloth and the worker's log.
3. `cancel JOB` each queued job that has since been cut, even in part, or canceled. If you can't tell, cancel it, and submit it under a new name once you know that it's needed.
4. Decide each held job by what you found, with the `--hold N` that `status` gives now. Hold numbers go back with the backup, so don't repeat an earlier command.
5. Check whether a job that's missing has been cut before you submit it again. A name that was first used after the backup is free again.
6. Run `tables`, and `disable` each table that's out of service. **One that was disabled after the backup is enabled again,** and one that was enabled since needs `enable` again. Until a worker starts, the list goes by the tables of the backup's latest worker.
7. Check each open job's ON in `status` against where its cloth is now spread, and `route` it if that's wrong. Lists go back with the backup too, and one from before there were lists has every job on any table.
8. Check the order in `status`. **Restoring a backup brings back its order too,** so `rush` again each job that's still urgent, and the most urgent last.

## Messages

The worker opens a TCP connection for each attempt. A message is a line that ends in LF, and a table's may have up to 1,024 bytes, counting the LF.

| The worker sends | The table answers |
|-|-|
| nothing yet | `TABLE name`, which has to match the name in `--table` |
| `JOB job chunk-count checksum` | `ACCEPT job` |
| `CHUNK number size`, and then that many bytes | `ACK number` |
| `END job` | `READY job`, once it has verified the checksum |
| `START job` | `DONE job`. Before that, each `CUTTING job` restarts the cut timeout |

Chunks are numbered from 1 and have at most 4,096 bytes. The checksum is the CRC-32 of all their bytes, as 8 hex digits. A table refuses with `REFUSE reason` in place of any answer, and has to discard a job if the connection closes before `START`. Between its `READY` and `START`, it backs out by saying anything at all or by hanging up. If that crosses with `START` on the way, the job is held.

Any other answer, a timeout or a disconnection ends the attempt. Before `START` that means a retry, and from then on a hold. A reply with no LF is no answer, and if the table then disconnects, the note and the log say `disconnected in the middle of a reply`.

## What's proved

**The ledger,** which is the spool's list of open jobs
- It never has two jobs on one table, counting held ones, and never loses an open job.
- A job only moves from stage to stage in the allowed ways, so it's sent before it's cut. It only finishes on its table's `DONE`, or by an operator's `finish` once it's held. No operator can decide a job that's `cutting`, but **a held job can be decided while its table is still cutting it**.
- An open job's hold number starts at 1, goes up by one when a hold ends, and never changes otherwise. A decision that succeeds closes its job or uses up its number.
- Only a decision that names a hold's number ends that hold, and only `requeue` queues a held job again. A finished or canceled job stays that way. Recovery from a crash holds every cut that may have begun, and keeps every hold.
- A job is only assigned to a table, and only becomes `cutting` there, if its list allows that table and the table isn't disabled. An attempt on one table can't start or put back a job that's on another.
- A job that's being sent has the note that it had in the queue.
- `route` is accepted for exactly the jobs that are queued, being sent or held. If `route` or `disable` rules out the table that a job is being sent to, the job is queued again. They change no other stage and no job's place, and `enable` changes no job. Nothing else changes an open job's list of tables, or which tables are disabled.
- `rush` is accepted for exactly the jobs that are queued, being sent or held. It puts that job first, keeps all the others in their order, adds one to the count of rushes, records that on the job, and changes nothing else about any job. A refused one changes nothing. A new job joins at the back, and nothing but a rush changes that count or the order of the open jobs.

**The choice of the next job**
- Only a queued job is chosen, for a free, enabled table that may cut it. Some job is always chosen if there's such a pair, unless the table is busy or resting.
- A job that's on record as having failed on a table lets the table's other jobs go first, unless they've failed there too or it gets a turn. Each cut gives the table one turn, for one try by a failed job. The turn is kept if the table doesn't answer.
- A job only goes ahead of an older one that has no failure on record on that table if 100 rushes have come since its recorded wait began.
- When the worker takes note of a rush, that ends no table's pause, and frees none that's busy.
- A try that's on record as stopped by `route` or `disable` counts as no failure, starts no pause and uses no turn.
- **It isn't proved that jobs are cut in the queue's order, or that a rushed job is cut next.** Overdue jobs can go ahead of it, as NOTES.md describes. That a rush drops a job's failures, the choice of a table, who gets a turn, any extra turns, and what's put on record about each try and wait are only tested.

**The spool**
- Each change to a job or a table saves the ledger that was just loaded, with that one change, and only succeeds once the save has. A finished or canceled job leaves the ledger only after it's in the history, and loses its instructions only after that.
- Loading and saving the ledger keep the open jobs in order. A submission saves its job as the first with `--rush`, and otherwise as the last.
- A new worker saves the ledger with no job left as sending or cutting, and with its own tables as the latest worker's.
- A name is only accepted if the ledger lacks it and its history record is missing, rather than damaged or unreadable. The job's instructions are saved before the ledger lists it.
- A decision is only recorded by the command of that name, for the job and the hold that it names. The same goes for `route`, `rush`, `disable` and `enable`, and the job and tables that they name.

**An attempt** to have one table cut one job
- It connects to the table that its job was assigned to, which has to give that name. It loads the table with the spool's copy of that job's instructions.
- Loading only succeeds once the table has accepted the job, answered each chunk with that chunk's own number, and said that it's ready.
- It gives the start command at most once, and only after loading has succeeded and the spool has recorded the start on that table. Between that save and the command, it checks for a shutdown and for a table that has backed out.
- Only this job's `DONE` finishes a cut, and only this job's `CUTTING` extends the wait.
- It never puts its job back in the queue once it has tried to give the start command. Unless the spool fails, it leaves a started job finished or held. It puts any other back in the queue, unless the ledger refuses, as after a cancel, a `route` or a `disable`.

**Where the proofs stop**
- Each is about one change or one attempt, so "no job is cut twice" across restarts rests on tests too. They also rely on there being only one worker, with one attempt at a time on each table.
- They end where files and sockets are read and written. That stages, holds, notes, routes, rushes and the order are read back as they were saved is only tested, and so are the bytes that a table is sent.
- They cover what a change does once it's made. That a command which prints its success has made its change, and that `submit` copies the file that you named, are only tested.
- They assume that nothing is interrupted, so stopping an attempt for a shutdown, a `route` or a `disable` is only tested.
- They trust the code for the files' names, the checksum, and whether a table is free, busy, resting or has backed out.

## What's checked at run time

- Saved instructions are checked against their size and checksum before each attempt sends them.
- The ledger is checked each time that it's read, for its form, for a job with no stage and for two jobs on one table. It has no checksum, so an edit that leaves it valid isn't noticed. Nor is the deletion of a single history record, which frees that job's name.
- Before each use of the ledger, the spool's folder is checked to be the one that was opened.

## What's only tested

- The bytes on the wire, and every timeout, with its default.
- That saves, the queue's order and what an operator is told survive a power cut, and that the locks keep commands and workers apart. The compiler only checks that the ledger isn't loaded or saved without its lock.
- That `status`, the log and refusals give the right hold number, and that older spools still open.
- What notes, `tables`, the column ON and the warnings say, and that `disable` reports a running cut.
- That a missing or damaged ledger is an error, which `init` doesn't paper over.
- The handing of jobs to the worker's tasks, that it hangs up on a table that's ruled out, the order and pace of retries, that a failed job is always tried again, even if rushes never stop, that a rush disturbs no sending or pause, and the timing of a shutdown.

The tests play tables that stall, refuse, disconnect, back out, stop reading or give another step's reply, and that fail the test at a second cut. They also inject kills, power cuts and disk faults, replace the spool under its worker, and generate stories of operators' decisions, routes, rushes, disabled tables and restarts. test/run.sh tries the built program with real sockets and signals.

A job's instructions are held in memory while they're sent. By hand, a backlog of 5,000 jobs went through 8 pretend tables in about a minute, or 70 seconds if each named its table, and a job of 1 GB took 9.
