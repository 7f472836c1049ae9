#!/bin/bash
# Runs the examples in README.md, with the program that's already built and a free port.
set -eu

project="$(dirname "$0")/.."
sed -n 's/^    //p' "$project/README.md" \
  | sed -e 's|^stet build -o|cp "$PROGRAM"|' -e "s/7001/$PORT/" > example.sh
mkdir demo tmp
cp "$project/demo/table.py" demo/

output="$PWD/output"
trap 'kill $(jobs -p) 2> /dev/null || true' EXIT
. ./example.sh > "$output"

grep -q '^north cuts coat ' "$output"
grep -q '^coat  *finished  *-  *\*  *cut on north$' "$output"
grep -q '^jammed  *held  *north  *\*  *hold 1: ' "$output"
grep -q '^jammed is finished$' "$output"
grep -q '^cuff is queued$' "$output"
grep -q '^vest is rushed$' "$output"
grep -q '^north  *disabled  *free  *-  *1$' "$output"
grep -q '^vest  *finished  *-  *north  *cut on north$' "$output"
