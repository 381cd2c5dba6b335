# Notes

## Open questions about the spec
1. **Is a period counted in frames, or by the clock?** The spec sheds optional work only in the frames after an overrun, and never interrupts a task. So one long task can push the next critical one past any time on the clock, even though the critical budgets fit. Here a period is a number of minor frames, and no frame is ever dropped: a late frame starts late. A critical task that finishes after its period has ended by the clock is reported as late. Ruling that out would need the dispatcher to abort a running task.
2. **When has the schedule recovered?** Here, as soon as one frame ends by its deadline.
3. **What if the critical budgets don't fit?** The spec promises nothing then, so the table is refused. One that only overflows with its optional budgets is run, with a warning.

## Rules that must always hold
1. A critical task is never shed.
2. If the critical budgets fit their frames, every critical task runs once in each of its periods.
3. Optional work is shed only after an overrun, and comes back once the schedule has recovered.
4. Every overrun is detected and reported.
5. The fast mode reaches the same state as dispatching frame by frame.
6. Dispatching a frame never allocates or frees memory.
