#!/bin/sh
# Runs the built program against pretend tables, with real sockets, signals and locks.
set -eu

table_script="$(dirname "$0")/../demo/table.py"
children=""
worker=""
trap 'kill -KILL $children $worker 2> /dev/null || true' EXIT

spooler() { "$PROGRAM" spool "$@"; }

start_table() {
  python3 "$table_script" "$@" >> cuts &
  children="$children $!"
}

start_worker() {
  "$PROGRAM" spool run --retry-pause 100ms "$@" 2>> log &
  worker=$!
}

stop_worker() {
  kill -TERM "$worker"
  wait "$worker"
  worker=""
}

# Waits up to a minute for a command to succeed.
eventually() {
  for _ in $(seq 600); do
    if "$@"; then return; fi
    sleep 0.1
  done
  echo "gave up waiting for: $*"
  spooler status
  tail log
  exit 1
}

has_stage() { spooler status "$1" | grep -q "^$1  *$2 "; }
is_drained() { [ "$(spooler status | wc -l)" = 1 ]; }
expect_cuts() { [ "$(grep -c " cuts $1 " cuts)" = "$2" ] || { echo "$1: not $2 cuts"; exit 1; }; }

north="--table north=127.0.0.1:$PORT"
south="--table south=127.0.0.1:$((PORT + 1))"
slow="--table slow=127.0.0.1:$((PORT + 2))"
start_table north "$PORT" 0
start_table south $((PORT + 1)) 0
start_table slow $((PORT + 2)) 600
head -c 10000 /dev/urandom > small.cut
head -c 50000000 /dev/urandom > large.cut
spooler init

echo "A large job, and many that two operators submit at once, are each cut once."
start_worker $north $south
spooler submit large large.cut
submit_all() { for n in $(seq 100); do spooler submit "job-$n" small.cut 2>> refusals || true; done; }
submit_all > accepted-1 &
submit_all > accepted-2
wait $!
eventually is_drained
[ "$(cat accepted-1 accepted-2 | wc -l)" = 100 ]
[ "$(grep -c 'submitted already' refusals)" = 100 ]
for n in $(seq 100); do expect_cuts "job-$n" 1; done
grep -q 'cuts large (50000000 bytes)' cuts

echo "A table that hangs up during a cut holds its job, until an operator decides."
spooler submit jammed small.cut
eventually has_stage jammed held
expect_cuts jammed 1
spooler requeue jammed --hold 1
eventually has_stage jammed held
expect_cuts jammed 2
spooler requeue jammed --hold 1 2>&1 | grep -q -e '--hold 2'
spooler cancel jammed --hold 2
stop_worker

echo "A cut that outlasts a shutdown is held, and stays held after a restart and a kill."
spooler submit coat small.cut
start_worker $slow --grace 200ms
eventually grep -q 'slow cuts coat' cuts
stop_worker
has_stage coat held
start_worker $slow $north
spooler submit skirt small.cut
eventually has_stage skirt finished
kill -KILL "$worker"
wait "$worker" || true
worker=""
has_stage coat held
expect_cuts coat 1
spooler finish coat --hold 1
is_drained

echo "Jobs are cut on the tables that they name, and one that's disabled keeps its jobs waiting."
spooler disable south 2> warnings
grep -q south warnings
for n in $(seq 15); do
  for table in north south; do spooler submit "$table-$n" small.cut --on "$table" 2> /dev/null; done
done
start_worker $south $north
eventually has_stage north-15 finished
spooler tables | grep -q '^south  *disabled  *free  *-  *15$'
spooler enable south
eventually is_drained
for table in north south; do [ "$(grep -c "^$table cuts $table-" cuts)" = 15 ]; done

echo "A job that's stuck on its way to a table that doesn't answer can be routed to another."
stop_worker
spooler submit cape small.cut --on slow 2> /dev/null
start_worker $slow $north --reply-timeout 1h
eventually has_stage cape sending
spooler route cape --on north
eventually has_stage cape finished
eventually grep -q 'cape: not started on slow' log
expect_cuts cape 1
stop_worker

echo "A recut that's rushed past 40 jobs is cut first, and the others keep their order."
for n in $(seq 40); do spooler submit "order-$n" small.cut; done
spooler submit order-recut small.cut --rush
spooler rush order-40
start_worker $north
eventually is_drained
stop_worker
[ "$(sed -n 's/^north cuts order-\([^ ]*\) .*/\1/p' cuts)" = "$(echo 40; echo recut; seq 39)" ]
