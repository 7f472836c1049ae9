# Notes

## Open questions
- **What if a table answers the start command with a refusal or a fault?** SPEC.md only speaks of silence. The blade may have moved by then, so any answer but "finished" holds the job and the table. A table that wants a retry has to refuse before the start command.
- **When should retries stop?** SPEC.md gives no limit, so they don't. A job that no table accepts stays queued, with its latest failure on show, until an operator cancels it. It doesn't keep other jobs waiting for good.

## Rules that must always hold
1. No job is cut twice, unless an operator requeues it.
2. A table has one job at a time, and a held table gets none.
3. A job whose outcome is uncertain stays held, with its table, until an operator decides. A restart, a crash or a power cut doesn't change that.
4. A table is only told to start once it has acknowledged all of the job's instructions.
5. No job is lost. It only counts as finished if its table or an operator says so, and a failure before the start command puts it back in the queue.
6. Once shutdown has begun, no cut starts, and the worker ends in a limited time.
