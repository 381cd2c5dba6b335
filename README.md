# cyclic

Checks a cyclic executive's frame table, and runs it on recorded or simulated task timings. When a frame overruns, the frames after it shed their optional tasks until the schedule has recovered. Critical tasks are never shed.

    stet build -o tmp/cyclic

    tmp/cyclic check examples/kiln.schedule
    tmp/cyclic replay examples/kiln.schedule examples/kiln.trace --fast
    tmp/cyclic simulate examples/kiln.schedule --frames 20 --spike-every 10 --spike-up-to 25ms --seed 7

The report has a line for each frame, and then a summary. `--fast` jumps over the *quiet* frames, which start on time and don't overrun. The second command prints:

    frames 0-2: nothing overran
    frame 3 at 30ms: ran sense 2ms, log 21ms; overran by 13ms
    frame 4 at 40ms: started 13ms late; ran sense 2ms (5ms past its period), pid 4ms; shed display because frame 3 overran; overran by 9ms
    frame 5 at 50ms: started 9ms late; ran sense 2ms (1ms past its period), safety 3ms; shed log because frame 3 overran; overran by 4ms
    frame 6 at 60ms: started 4ms late; ran sense 2ms, pid 4ms; shed display because frame 3 overran; recovered
    frames 7-9: nothing overran

    10 frames, 3 overruns, the worst by 13ms, recovered
    task     kind      ran  shed  late
    sense    critical   10     0     2
    pid      critical    5     0     0
    safety   critical    3     0     0
    display  optional    3     2     0
    log      optional    4     1     0

No task is interrupted and no frame is dropped, so after an overrun the next frame starts late. A critical task that then finishes after its period has ended by the clock is counted as `late`.

The exit code is 0 for a complete report, even one with overruns. It's 1 for a refused table, a "not ok" from `check` or a mistake in a file, 2 for a wrong option or a file that can't be read, and 3 if output was lost.

## A schedule file

    minor 10ms
    major 20ms

    task sense critical 2ms every 10ms   # a name, a flag, a worst-case budget and a period
    task pid   critical 4ms every 20ms
    task log   optional 3ms

    frame sense pid log                  # a line for each minor frame, with its tasks in order
    frame sense log

Times are in `us`, `ms` or `s`, and come to whole microseconds. A period is a whole number of minor frames, and divides the major frame. Every command refuses a table unless each frame's critical budgets fit, and each critical task is listed exactly once in each of its periods.

`check` prints how full each frame is, and then an "ok" line. If an optional task's budget can make a critical task late, though no task exceeds its own, it prints a line for each such task instead, in the order that they're declared:

    not ok: a can finish 17ms past its period when minor frame 0 uses its budgets

That's the most by which the task can be late, and the frame that starts on time and begins the overruns. `replay` and `simulate` still run such a table, so that you can see what it does. The worst case may need the frames before that one to be quicker than their budgets, which takes a trace.

## Timings

A **trace** has a line for each frame that was recorded, in rising order, such as `3 sense=1.9ms log=21ms`. Frames are numbered from 0 at the start of the run, which ends with the last one in the trace. Tasks and frames that are left out take their budgets. `-` reads the trace from standard input. A trace with no frames is a mistake.

On the **simulated clock**, each task takes its budget. With `--spike-every N`, one of every N frames is picked, and one of its tasks takes longer, by up to `--spike-up-to` or else one minor frame. The spike is lost if that frame is empty or that task is shed, so a table that's mostly idle gets fewer. The same `--seed` gives the same run.

## What's proved

These hold for every table and all timings, from the point where the files have been read. src/rules.stet says what a frame and a run have to do, in the terms that the claims use.

**The check**

- A table is accepted for running exactly when its critical budgets fit their frames and each critical task is listed once in each of its periods.
- `check` passes such a table exactly when no critical task can be late in any run, however long, in which no task exceeds its budget.
- Otherwise each task that can be late is given a "not ok" line, and no other is. Some run within the budgets makes it late by just the time given, through overruns that began in the frame given. None makes it later, or as late from a lower frame.

**A frame**

- A critical task is never shed. An optional task is shed exactly when the frame before it overran.
- Each overrun is detected and measured exactly. A task that ran is given its own time, and exactly how far past its period it ended by the clock.
- A frame that starts on time, and whose tasks keep to budgets that fit, doesn't overrun, and none of its tasks is shed or late.
- A late frame whose critical tasks keep to their budgets never falls further behind, and wins back all the time that those budgets leave spare.
- Dispatching a frame, and jumping over quiet ones, never allocate or free memory. Writing the report does.

**A run**

- No frame is dropped. At every point, a critical task has run exactly once in each of its periods that's over, counted in frames, and at most once in the current one. By the clock it can still be late, even if every task keeps to its budget, if `check` says "not ok". The tasks of a frame that `--fast` jumps over count as having run.
- `replay` runs each frame that it reads from the trace, with the times that it read. It gets to its summary only if it has read a frame and run it. Telling a frame line from a comment or a blank one is only tested.
- Both commands run one loop, which is given a frame to go to, and stops just after it unless printing fails first. With `--fast` or without, it's then in the state that comes of running each frame once, in order.
- No frame is dispatched twice. The plain mode dispatches them all, and `--fast` jumps only over quiet ones.
- Each frame that overruns or starts late is passed to the report, with its own delay and overrun, which of its tasks were shed, and the times of the others. In the plain mode, so is every other frame.
- The counts of runs, sheds and late finishes that the summary is given are exact for each task.
- When `simulate` gets to its summary, it has run just as many frames as `--frames` asked for.

The proofs stop where the writer of the report, or of `check`'s verdict, is called, so they say nothing of the text that's printed. They're about calls that return, and don't rule out a panic.

## What's only tested

- Reading the two kinds of file, and matching a trace's times to its tasks.
- Where the simulated spikes fall, how long they are, and that each one reaches the loop.
- The report's text and its printing, including the frame numbers in a `nothing overran` line.
- The warnings, the reasons given for refusing a table, `check`'s overview, the text and order of its "not ok" lines, the options and the exit codes.

Whole reports of `replay` and `simulate`, in both modes, are compared with those of a separate model, src/model.tests. Its tables, traces and options are generated, with minor frames from a microsecond up to thousands of years. The files are also tried with comments, blank lines and each kind of line ending. For `simulate`, the model is given the spikes that the plain report shows, and those are checked against the options. `check`'s verdict is compared with the worst of the model's runs.

## What's checked at run time

Indexes and overflow, wherever they aren't proved safe, and that the loop is never asked to run to a frame that's already over. A failed check is a bug, and ends the program with exit code 101.
