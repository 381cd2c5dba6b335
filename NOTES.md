# Notes

## Rules that must always hold
1. A critical task is never shed. If the critical budgets fit their frames, it runs once in each of its periods.
2. An optional task is shed only in a frame that starts late, and then exactly when the time that's left doesn't cover its budget and those of the critical tasks after it in that frame.
3. Whatever their order, a late frame whose tasks keep to their budgets recovers, or else cuts the delay by all the time that its critical budgets leave spare.
4. No frame is dropped or run twice. Every overrun is detected and reported, and the summary counts what really ran, was shed and was late.
5. The fast mode reaches the same state as dispatching frame by frame.
6. Dispatching a frame never allocates or frees memory.
7. `check`'s verdict is true of every run within the budgets, however long. After "ok", no critical task is ever late, and for each "not ok" line, some run makes that task late by just that much.
8. `replay` never prints a summary for a trace that has no frames. It warns of missing frames exactly when its summary counts frames that the trace didn't have.
9. Whatever `plan` prints passes `check`, has every task, and never overruns while the tasks keep to their budgets.
10. `plan` never moves or drops a kept task, and planning its own output changes nothing.
11. `plan` says that there's no room only when no evenly spaced table fits around the kept tasks, and never gives up once it has found one that does.

## Other rules

### Running
- A frame or a critical task that ends exactly on its deadline is in time. A frame that ends after it has overrun, even if that's only because it started late.
- A frame that ends early doesn't let the next one start early.
- The schedule has recovered once one frame ends by its deadline, even if the next one overruns again. Shedding is blamed on the first of an unbroken series of overruns.
- Shed work isn't made up later, and a time that the trace gives for it is ignored.
- A task's first period begins with frame 0, and it may be listed in any frame of each one.
- A spike that falls past the end of the run has no effect.

### Files
- A schedule file's lines may come in any order. A `frame` line may be empty, but can't list a task twice. Names have ASCII letters, digits, `_` and `-`.
- In both kinds of file, a line ends with LF or CR LF. A CR between two pieces of text is a mistake, even in a comment.
- A trace can't time a task twice in a frame, or in a frame that doesn't list it. It's run as it's read, so a mistake ends the report partway, with no summary.

### Warnings
- Every command warns, on standard error, of a frame whose full budgets don't fit, a task that's in no frame, and critical budgets that fill every frame.
- The warning of missing frames may still be printed if the summary couldn't be written.

### Planning
- A kept task needn't be evenly spaced, and is never added to another frame.
- `plan` reports every period that's broken. It calls a frame "already overfull" even if its critical budgets alone don't fit, which `check` words differently.
- The time that "the tasks need" counts a kept task each time that it's listed, and a placed one once for each of its periods.
- `plan` gives up rather than say "no room" of a task that might not be the one that its rules pick.
- If the steps run out after a table has been found, the choices that were settled stand, and a task whose choice can't be settled stays where the latest table had it.
- `plan` drops the CRs at the end of a line. It keeps a byte-order mark, blank lines, and each comment's bytes in any encoding. A frame line that gains a task loses its indentation.
