# Notes

## Open questions about the spec
1. **Is a period counted in frames, or by the clock?** The spec sheds optional work only in the frames after an overrun, and never interrupts a task. So one long task can push the next critical one past any time on the clock, even though the critical budgets fit. Here a period is a number of minor frames, and no frame is ever dropped: a late frame starts late. A critical task that finishes after its period has ended by the clock is reported as late. Ruling that out would need the dispatcher to abort a running task. Counting in frames also lets a task be first in one period and last in the next, so one that's due every 40ms can go 70ms between runs.
2. **When has the schedule recovered?** Here, as soon as one frame ends by its deadline. So an optional task that always follows a frame whose budgets don't fit never runs, though the summary may say "recovered". No warning names that task.
3. **What if the critical budgets don't fit?** The spec promises nothing then, so the table is refused.
4. **Should a table be refused if its optional budgets make a critical task late?** Here it's run, with a warning that the frame overruns, and `check` says "ok". With 10ms frames, an optional 25ms task ahead of a critical one that's due every 10ms makes that one late in three periods running, though no task exceeds its budget. The check could refuse such a table, or name the task in a warning.
5. **Should an empty trace be a mistake?** Here it gives "0 frames, no overruns" and exit code 0, so a recorder that wrote nothing can pass for a clean run.
6. **Should spikes be aimed only at frames that have tasks?** Here they fall on any frame, so a table that's idle in three frames of four gets a quarter of them.

## Rules that must always hold
1. A critical task is never shed.
2. If the critical budgets fit their frames, every critical task runs once in each of its periods.
3. Optional work is shed only after an overrun, and comes back once the schedule has recovered.
4. Every overrun is detected and reported.
5. The fast mode reaches the same state as dispatching frame by frame.
6. Dispatching a frame never allocates or frees memory.
7. No frame is dropped or run twice, and the summary counts what really ran, was shed and was late.

## Other rules
- A frame that ends exactly on its deadline hasn't overrun. One that ends after it has, even if that's only because it started late.
- A frame that ends early doesn't let the next one start early.
- A late frame sheds all of its optional tasks, even those that would fit. Shed work isn't made up later, and a time that the trace gives for it is ignored.
- Shedding is blamed on the first of an unbroken series of overruns.
- Periods are counted from frame 0, and a critical task may be in any frame of each one. Optional tasks have no period.
- A schedule file's lines may come in any order. A `frame` line may be empty, but can't list a task twice. Names have ASCII letters, digits, `_` and `-`.
- In both kinds of file, a line ends with LF or CR LF. A CR between two pieces of text is a mistake, even in a comment.
- Every command warns, on standard error, of a frame whose full budgets don't fit, a task that's in no frame, and critical budgets that fill every frame.
- A trace can't time a task twice in a frame, or in a frame that doesn't list it. It's run as it's read, so a mistake ends the report partway, with no summary.
- A spike that falls on an empty frame, on a shed task or past the end of the run has no effect.
