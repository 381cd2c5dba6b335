# Notes

## Rules that must always hold
1. A critical task is never shed.
2. If the critical budgets fit their frames, every critical task runs once in each of its periods.
3. Optional work is shed only after an overrun, and comes back once the schedule has recovered.
4. Every overrun is detected and reported.
5. The fast mode reaches the same state as dispatching frame by frame.
6. Dispatching a frame never allocates or frees memory.
7. No frame is dropped or run twice, and the summary counts what really ran, was shed and was late.
8. If `check` says "ok" and no task exceeds its budget, no critical task is ever late, however long the run.
9. `check` raises no false alarm: for each "not ok" line, some run within the budgets makes that task late by just that much.
10. `replay` never prints a summary for a trace that has no frames.
11. Whatever `plan` prints passes `check`, has every task, and never overruns while the tasks keep to their budgets.
12. `plan` never moves or drops a kept task, and planning its own output changes nothing.
13. `plan` says that there's no room only when no evenly spaced table fits around the kept tasks.
14. A frame that starts on time runs all of its tasks.
15. A late frame never starts an optional task unless the time that's left covers its budget and those of the critical tasks after it in that frame.
16. Whatever their order, a late frame whose tasks keep to their budgets recovers, or else cuts the delay by all the time that its critical budgets leave spare.
17. `replay` warns of missing frames exactly when its summary counts frames that the trace didn't have.
18. `plan` never gives up once it has found a table that fits.

## Other rules
- A frame that ends exactly on its deadline hasn't overrun. One that ends after it has, even if that's only because it started late.
- A frame that ends early doesn't let the next one start early.
- Shed work isn't made up later, and a time that the trace gives for it is ignored.
- The schedule has recovered once one frame ends by its deadline, even if the next one overruns again.
- Shedding is blamed on the first of an unbroken series of overruns.
- Periods are counted in frames, from frame 0, and a task may be in any frame of each one.
- An optional task that has a period has to be listed once in each, as a critical one does. It's shed like any other optional task, and is never counted late.
- A critical task that finishes after its period has ended by the clock is reported as late. Finishing exactly as it ends isn't late.
- A table whose critical budgets don't fit is refused by every command. One that can only make a critical task late fails `check`, but `replay` and `simulate` run it.
- Tasks may be quicker than their budgets, so `check` takes it that any frame may start on time, even one that's always late at full budgets.
- A "not ok" line names the frame that started on time and began the overruns that lead to the task's worst case, or the lowest if several do.
- A schedule file's lines may come in any order. A `frame` line may be empty, but can't list a task twice. Names have ASCII letters, digits, `_` and `-`.
- In both kinds of file, a line ends with LF or CR LF. A CR between two pieces of text is a mistake, even in a comment.
- Every command warns, on standard error, of a frame whose full budgets don't fit, a task that's in no frame, and critical budgets that fill every frame.
- A trace can't time a task twice in a frame, or in a frame that doesn't list it. It's run as it's read, so a mistake ends the report partway, with no summary.
- A trace with no frame line is a mistake, even if it has comments or blank lines. A line with only a frame's number is a frame line.
- The warning of missing frames counts the frames before the trace's first line too. It may still be printed if the summary couldn't be written.
- Spikes fall on any frame. One that falls on an empty frame, on a shed task or past the end of the run has no effect.
- `plan` keeps a task that any `frame` line lists, even if it isn't evenly spaced, and never adds it to another frame. It places all the others, each in the same frame of every period.
- `plan` reports every period that's broken, but only the lowest overfull frame. That frame is "already overfull" even if its critical budgets alone don't fit, which `check` words differently.
- The time that "the tasks need" counts a kept task each time that it's listed, and a placed one once for each of its periods.
- `plan` gives up by counting steps, and never by the clock. It gives up rather than name a task that might not be the one that its rules pick.
- If the steps run out after a table has been found, the choices that were settled stand, and a task whose choice can't be settled stays where the latest table had it.
- `plan` drops the CRs at the end of a line. It keeps a byte-order mark, blank lines, and each comment's bytes in any encoding. A frame line that gains a task loses its indentation.
