# Fabric cutter job spooler

A worker that streams queued jobs to networked cutting tables, one job per table at a time. It retries whatever fails before the start command. If a cut's outcome is uncertain, it holds the job and the table until an operator decides.

## Try it

    stet build -o tmp/spooler && cd tmp
    python3 ../demo/table.py north 7001 &
    echo 'X0Y0*X100Y0*' > coat.cut
    ./spooler spool init
    ./spooler spool run --table north=127.0.0.1:7001 &
    ./spooler spool submit coat coat.cut
    ./spooler spool submit jammed coat.cut    # the pretend table hangs up during this cut
    sleep 5; ./spooler spool status           # jammed is held on north
    ./spooler spool finish jammed
    kill %2 %1

## Commands

Each is `spooler SPOOL COMMAND`, where SPOOL is a folder on a local disk. They work whether or not the worker is running. The exit code is 1 for a refusal or a failure, and 2 for a wrong command line.

| Command | What it does |
|-|-|
| `init` | Makes an empty spool |
| `run --table NAME=HOST:PORT …` | Feeds the tables, and logs to standard error. A spool has one worker at a time |
| `submit JOB FILE` | Queues a copy of a file of instructions. A job's name can only ever be used once, so it's safe to submit again when in doubt |
| `status [JOB]` | Lists the open jobs, with their tables and latest trouble, or shows any one job, even a closed one |
| `finish JOB` | Marks a held job as cut, and frees its table |
| `requeue JOB` | Queues a held job **to be cut again**, and frees its table |
| `cancel JOB` | Drops a job that hasn't started, or a held one, which frees its table |

| Option of `run` | Default | What it sets |
|-|-|-|
| `--reply-timeout` | 10s | The wait for a connection, and for each reply before the start command |
| `--cut-timeout` | 30m | How long a table may be silent after the start command |
| `--retry-pause` | 1s | How long a table rests after a failure. It doubles as that failure repeats, up to 32 times as long |
| `--grace` | 60s | How long a shutdown waits for running cuts |

SIGTERM, SIGHUP or Ctrl-C begins a shutdown. Jobs that are still being sent go back to the queue, and cuts that outlast the grace period are held. A further Ctrl-C ends that period early. After a crash or a power cut, any cut that may have been running is held too.

## Messages

The worker opens a TCP connection for each attempt. A message is a line that ends in LF, and a table's may have up to 1,024 bytes, counting the LF.

| The worker sends | The table answers |
|-|-|
| nothing yet | `TABLE name`, which has to match the name in `--table` |
| `JOB job chunk-count checksum` | `ACCEPT job` |
| `CHUNK number size`, and then that many bytes | `ACK number` |
| `END job` | `READY job`, once it has verified the checksum |
| `START job` | `DONE job`. Before that, each `CUTTING job` restarts the cut timeout |

Chunks are numbered from 1 and have at most 4,096 bytes. The checksum is the CRC-32 of all their bytes, as 8 hex digits. A table refuses with `REFUSE reason` in place of any answer, and has to discard a job if the connection closes before `START`.

Any other answer, a timeout or a disconnection ends the attempt. Before `START` that means a retry, and from then on a hold.

## What's proved

- The ledger never has two jobs on one table, counting held ones. The schedule only picks a queued job and a table that has none.
- In the ledger, only an operator's decision ends a hold, and only `requeue` queues a held job again. A finished or canceled job accepts no further event. Recovery from a crash holds every cut that may have begun, and keeps every hold.
- An attempt calls for the start command at most once, and only after loading the job has succeeded, the spool has recorded the start, and its last look found no shutdown. Nothing else calls for it.
- An attempt never puts its job back in the queue once it has called for the start command, and only marks it finished if the wait for `DONE` succeeded.

## What's only tested

The messages themselves (including that every chunk is acknowledged), the files and locks that make the ledger durable, the order and pace of retries, and the timing of a shutdown. So "no job is cut twice" rests on both proofs and tests.

The tests play tables that stall, refuse, disconnect or talk nonsense at every step, and that fail the test at a second cut. They also inject kills, power cuts and disk faults. test/run.sh tries the built program with real sockets and signals.

Saved instructions are checked against their checksum at run time, before each attempt sends them. They're held in memory while they're sent. By hand, a backlog of 5,000 jobs went through 8 pretend tables in 40 seconds, and a job of 1 GB took 8.
