#!/bin/sh
# Tries the operator's commands on the built program.
set -eu

printf 'X0Y0' > coat.cut
"$PROGRAM" spool init
"$PROGRAM" spool submit coat coat.cut
"$PROGRAM" spool status | grep -q '^coat  *queued'
