# Fabric cutter job spooler

In a garment factory, automated tables cut pattern pieces from stacked fabric, and cutting a job twice ruins expensive cloth. This program keeps a queue of cutting jobs in a folder, called the spool, and its worker sends them to several tables over the network, one job per table at a time.

If something fails before a table is told to start, the worker tries again. If it fails after that, nobody knows how much was cut, so the job and its table are **held** until an operator has looked and decided.

## Cut a job and decide a hold

Run this in bash, from the project's folder. It uses a pretend table, which hangs up while cutting any job whose name begins with "jam".

    stet build -o tmp/spooler && cd tmp
    python3 ../demo/table.py north 7001 &
    echo 'X0Y0*X100Y0*' > coat.cut
    ./spooler spool init
    ./spooler spool run --table north=127.0.0.1:7001 &
    ./spooler spool submit coat coat.cut
    sleep 5; ./spooler spool status coat      # coat has been cut on north
    ./spooler spool submit jammed coat.cut
    sleep 3; ./spooler spool status           # jammed is held on north, as hold 1
    ./spooler spool finish jammed --hold 1
    kill %2 %1; wait

A job is `queued`, then `sending`, then `cutting`, and ends as `finished` or `canceled`. If it's `held`, look at the table and the cloth, and then finish, requeue or cancel it. A table that recovers doesn't end its hold, and nor does a restart. No job can be decided while it's `cutting`, but **a held job can be decided while its table is still cutting it**.

Each job's holds are numbered from 1, and `status` and the log give the number. A decision has to name it, so it can't end a hold that you haven't seen. A job's name can only be used once. So when in doubt, it's safe to repeat a decision or a submission.

## Everyday commands

Each is `spooler SPOOL COMMAND`, where SPOOL is a folder on a local disk. They work whether or not the worker is running, but stop the worker before you move or copy the spool. The exit code is 1 for a refusal or a failure, and 2 for a wrong command line.

| Command | What it does |
|-|-|
| `init` | Makes an empty spool |
| `run --table NAME=HOST:PORT …` | Runs the spool's one worker. It logs to standard error, and stalls if nothing reads that |
| `submit JOB FILE` | Puts a copy of a file of instructions at the back of the queue |
| `status [JOB]` | Lists the open jobs in order, or shows any one job, with its table and a note of its latest trouble |
| `finish JOB --hold N` | Marks a held job as cut, and frees its table |
| `requeue JOB --hold N` | Queues a held job **to be cut again**, and frees its table |
| `cancel JOB --hold N` | Drops a held job, and frees its table |
| `cancel JOB` | Drops a job that's queued or being sent |

| Option of `run` | Default | What it sets |
|-|-|-|
| `--reply-timeout` | 10s | The wait for a connection, and for each reply before the start command |
| `--cut-timeout` | 30m | How long a table may be silent after the start command |
| `--retry-pause` | 1s | How long a table rests after a failure. It doubles as that failure repeats, up to 32 times as long |
| `--grace` | 60s | How long a shutdown waits for running cuts |

SIGTERM, SIGHUP or Ctrl-C begins a shutdown. Jobs that are still being sent go back to the queue, and cuts that outlast the grace period are held. A further Ctrl-C ends that period early. After a crash or a power cut, any cut that may have been running is held too.

## Routes, rushes and tables out of service

This carries on from the first example.

    python3 ../demo/table.py north 7001 &
    ./spooler spool disable north
    ./spooler spool run --table north=127.0.0.1:7001 &
    ./spooler spool submit vest coat.cut --on nroth   # warns that the worker has no such table
    ./spooler spool route vest --on north
    ./spooler spool submit cuff coat.cut --rush       # cuff is ahead of vest
    ./spooler spool rush vest                 # now vest is first
    ./spooler spool tables                    # north is disabled, and one job is waiting for it
    ./spooler spool enable north
    sleep 5; ./spooler spool status vest      # vest has been cut on north
    kill %2 %1; wait

| Command | What it does |
|-|-|
| `route JOB --on TABLE …` | Lets only these tables cut a job. Give `--on` once for each. `status` lists them under ON |
| `route JOB --any` | Lets any table cut it, which ON shows as `*` |
| `rush JOB` | Moves a job to the front of the queue, ahead of earlier rushes |
| `disable TABLE` | Gives a table no more jobs. A cut that's running there goes on, and the command says so |
| `enable TABLE` | Gives it jobs again, once it has no hold |
| `tables` | Lists the tables, with what's on each and how many queued jobs name it |

`submit` takes `--on` and `--rush` too. You can route or rush a job that's queued, being sent or held, and a held one stays held. A job that's being sent to a table that you rule out goes back to its place in the queue.

**Disabling a table doesn't make it safe to reach into.** It only keeps this spool from starting another cut there. The table isn't told or switched off, a running or held cut may still move the blade, and anyone can enable it again. Stop the table and lock it out by its own controls first.

Once 100 rushes have come since a failed job's last try, it's overdue, and goes first for one try. An unanswered try restarts that count, unless the job is overdue already. So **a job that keeps being offered to a dead table can wait as long as rushes keep its other tables busy.** The remedy is to rush it, or to disable the dead table.

[NOTES.md](NOTES.md) has the exact rules for the order of retries and the choice of table.

## Upgrading

Older spools open as they are. Stop the old worker before you use this build, and don't run the old build's commands afterward. An older build, even one that has `rush` but doesn't count rushes, refuses today's ledger (the spool's list of open jobs). It says that ledger.json "is damaged", and that "a newer one may have saved it". **That ledger isn't damaged, so don't restore a backup.** Use this build instead.

## Restoring a backup

**Restoring a backup can cut jobs again.** The spool is believed as it's found, and a backup knows nothing of the cuts, holds, decisions, routes, rushes and disabled tables that came after it. Before you start the worker:

1. Check and clear every table. One that was held after the backup now counts as free.
2. Run `status`, and check each job that it lists against the cut cloth and the worker's log.
3. `cancel JOB` each queued job that has since been cut, even in part, or canceled. If you can't tell, cancel it, and submit it under a new name once you know that it's needed.
4. Decide each held job by what you found, with the `--hold N` that `status` gives now. Hold numbers go back with the backup, so don't repeat an earlier command.
5. Check whether a job that's missing has been cut before you submit it again. A name that was first used after the backup is free again.
6. Run `tables`, and `disable` each table that's out of service. **One that was disabled after the backup is enabled again,** and one that was enabled since needs `enable` again. Until a worker starts, the list goes by the tables of the backup's latest worker.
7. Check each open job's ON in `status` against where its cloth is now spread, and `route` it if that's wrong. Lists go back with the backup too, and one from before there were lists has every job on any table.
8. Check the order in `status`. **Restoring a backup brings back its order too,** so `rush` again each job that's still urgent, and the most urgent last.

## Messages

The worker opens a TCP connection for each attempt. A message is a line that ends in LF, and a table's may have up to 1,024 bytes, counting the LF.

| The worker sends | The table answers |
|-|-|
| nothing yet | `TABLE name`, which has to match the name in `--table` |
| `JOB job chunk-count checksum` | `ACCEPT job` |
| `CHUNK number size`, and then that many bytes | `ACK number` |
| `END job` | `READY job`, once it has verified the checksum |
| `START job` | `DONE job`. Before that, each `CUTTING job` restarts the cut timeout |

Chunks are numbered from 1 and have at most 4,096 bytes. The checksum is the CRC-32 of all their bytes, as 8 hex digits. A table refuses with `REFUSE reason` in place of any answer, and has to discard a job if the connection closes before `START`. Between its `READY` and `START`, it backs out by saying anything at all or by hanging up. If that crosses with `START` on the way, the job is held.

Any other answer, a timeout or a disconnection ends the attempt. Before `START` that means a retry, and from then on a hold, even after a refusal. A reply with no LF is no answer, and if the table then disconnects, the note and the log say `disconnected in the middle of a reply`.

## What's proved, and what's only tested

**No job is cut twice, unless an operator requeues it.** It's proved that an attempt at a job gives the start command at most once, only after the spool has saved that it's starting, and never puts the job back in the queue afterward. Recovery from a crash holds every cut that may have begun. A closed job stays closed, and a name that's in the ledger or the history is refused. That all this adds up across restarts and power cuts is only tested.

**A hold lasts until you decide it.** It's proved that only a decision that names the job and its hold's number ends a hold, that only `requeue` queues the job again, and that no decision succeeds twice. The ledger never has two jobs on one table, counting held ones. That you're shown the right number is only tested.

**No job is lost.** It's proved that no change drops an open job, and that a job only finishes on its table's `DONE` or an operator's `finish`. A change only succeeds once it's saved. Unless the spool fails, an attempt leaves a job that it started finished or held, and puts any other back in the queue, unless the ledger refuses, as after a cancel. That saves survive a power cut, and that locks keep commands apart, are only tested.

**A table cuts the right job.** It's proved that a table is only told to start once it has given the right name, acknowledged each chunk of the spool's copy of the instructions, and said that it's ready. A job only becomes `cutting` on a table that's enabled and that its route allows. The instructions' size and checksum are checked before every sending.

**Jobs keep their places, and tables are kept busy.** It's proved that a new job joins at the back, that a rush puts its job first and keeps the others in order, and that nothing else reorders the queue. Some job is chosen whenever a free, enabled table that isn't resting may cut one. By the worker's records, a job has to wait through 100 rushes before it passes an older queued one that the table may cut, and that hasn't failed there. **It isn't proved that jobs are cut in the queue's order, or that a rushed job is cut next.** Those records, the choice of table, the pace of retries, and that a failed job is tried again are only tested.

**A shutdown starts nothing new.** It's proved that an attempt checks for a shutdown after its last save before the start command. The timing of a shutdown, every timeout and the wording of what you're told are only tested, and so is opening an older spool.

The tests play tables that stall, refuse, disconnect and back out, and that fail the test at a second cut. They also inject kills, power cuts and disk faults, and generate stories of operators' commands. `stet prove` checks the proofs, and `stet test --scripts` runs the tests, including the examples above.

### Where the proofs stop

- Each is about one change or one attempt. They rely on there being only one worker, with one attempt at a time on each table.
- They end where files and sockets are read and written. That the ledger is read back as it was saved is only tested, and so are the bytes that a table is sent.
- They cover what a change does once it's made. That a command which prints its success has made its change, and that `submit` copies the file that you named, are only tested.
- They assume that nothing is interrupted, so stopping an attempt for a shutdown, a `route` or a `disable` is only tested.
- They trust the code for the files' names, the checksum, and whether a table is free, busy, resting or has backed out.
- They believe the spool. Each read checks the ledger's form, and that its folder hasn't been replaced. But an edit that leaves it valid isn't noticed, and nor is the deletion of a single history record, which frees that job's name.

## Speed

In runs by hand, a backlog of 5,000 jobs went through 8 pretend tables in about a minute, or 70 seconds if each named its table, and a job of 1 GB took 9 seconds. A job's instructions are held in memory while they're sent.
