# cyclic

Plans and checks a cyclic executive's frame table, and runs it on recorded or simulated task timings. When a frame overruns, the frames after it shed the optional tasks that they have no time for, until the schedule has recovered. Critical tasks are never shed.

    stet build -o tmp/cyclic

    tmp/cyclic check examples/kiln.schedule
    tmp/cyclic replay examples/kiln.schedule examples/kiln.trace --fast
    tmp/cyclic simulate examples/kiln.schedule --frames 20 --spike-every 10 --spike-up-to 25ms --seed 7
    tmp/cyclic plan examples/pump.draft

The report has a line for each frame, and then a summary. `--fast` jumps over the *quiet* frames, which start on time and don't overrun. The second command prints:

    frames 0-2: nothing overran
    frame 3 at 30ms: ran sense 2ms, log 21ms; overran by 13ms
    frame 4 at 40ms: started 13ms late; ran sense 2ms (5ms past its period), pid 4ms; shed display because frame 3 overran; overran by 9ms
    frame 5 at 50ms: started 9ms late; ran sense 2ms (1ms past its period), safety 3ms; shed log because frame 3 overran; overran by 4ms
    frame 6 at 60ms: started 4ms late; ran sense 2ms, pid 4ms; shed display because frame 3 overran; recovered
    frames 7-9: nothing overran

    10 frames, 3 overruns, the worst by 13ms, recovered
    task     kind      ran  shed  late
    sense    critical   10     0     2
    pid      critical    5     0     0
    safety   critical    3     0     0
    display  optional    3     2     0
    log      optional    4     1     0

No task is interrupted and no frame is dropped, so after an overrun the next frame starts late. A critical task that then finishes after its period has ended by the clock is counted as `late`.

In a late frame, an optional task runs exactly when there's still time for it when its turn comes: the late start, what the earlier tasks really took, its own budget and the budgets of the critical tasks after it in that frame mustn't pass the end of the frame. An exact fit is allowed. Otherwise it's shed, and the tasks after it still get their turns. A late frame that sheds nothing has no "shed" part:

    frame 1 at 10ms: started 2ms late; ran a 6ms, p 1ms; recovered

Critical tasks outrank an optional one that would fit by itself, however long their periods are. So an optional task never runs if its frames always start too late for it.

The exit code is 0 for a complete report, even one with overruns. It's 1 for a refused table, a "not ok" from `check`, a `plan` that fails or a mistake in a file, 2 for a wrong option or a file that can't be read, and 3 if output was lost.

## A schedule file

    minor 10ms
    major 20ms

    task sense critical 2ms every 10ms   # a name, a flag, a worst-case budget and a period
    task pid   critical 4ms every 20ms
    task log   optional 3ms

    frame sense pid log                  # a line for each minor frame, with its tasks in order
    frame sense log

Times are in `us`, `ms` or `s`, and come to whole microseconds. A period is a whole number of minor frames, and divides the major frame. An optional task may have one too, as in `task log optional 3ms every 20ms`, though it can still be shed and is never counted late. `check`, `replay` and `simulate` refuse a table unless each frame's critical budgets fit, and each task that has a period is listed exactly once in each.

`check` prints how full each frame is, and then an "ok" line. If an optional task's budget can make a critical task late, though no task exceeds its own, it prints a line for each such task instead, in the order that they're declared:

    not ok: a can finish 17ms past its period when minor frame 0 uses its budgets

That's the most by which the task can be late, and the frame that starts on time and begins the overruns. `replay` and `simulate` still run such a table, so that you can see what it does. The worst case may need the frames before that one to be quicker than their budgets, which takes a trace.

## Planning

`plan` prints a schedule file with its frames filled in. Give it a file with all of its `frame` lines, or none. The tasks that they list are *kept* just where they are, and every other task is *placed*, in the same frame of each of its periods. An optional task with no period is placed once in the major frame. In every frame, all the budgets together have to fit.

- **Turns.** Tasks whose period is one minor frame choose first, and then the rest. In each group, the largest budget divided by period goes first, and ties go as declared.
- **Choices.** A task prefers the choice whose fullest frame is least full, and then the earliest. It takes the first of those that leaves a way to place all the rest.
- **Within a frame.** Placed critical tasks go just after the last kept critical one, or else first. Placed optional tasks go last.
- **The file** is printed as it was written, with LF endings, and only a frame line that gains a task is rewritten. Send it to another file, since a shell empties the one after `>` before it's read.

If there's no plan, nothing is printed on standard output. Mistakes and broken periods are reported as `check` reports them. After those, it's the first of these that applies:

| Message | Meaning |
|-|-|
| too many frames | There are more than 100,000 minor frames. |
| minor frame 2 is already overfull | That's the lowest frame that its kept tasks overfill. |
| the tasks need 45ms of each 40ms major frame | Their total is too much. |
| no room for pid at even spacing | That's the first task, in turn, that can't be placed however the earlier ones choose. |
| gave up | The search reached its limit before it found any table, so one may or may not exist. |

**The limit** is 2,000,000,000 steps, where a step is about one look at one frame or task. That takes two or three seconds, and a file gets the same answer on any machine. No steps are used if each task's first choice fits.

If the steps run out after it has found an evenly spaced table that fits, but before it has settled every choice, `plan` prints a table that fits and exits with 0. All the other rules apply to that table, and it warns on standard error:

    cyclic: rig.draft: warning: this table fits, but may not be the preferred one

In random trials at two-thirds full, 30 tasks in 20 frames were always settled at once. So were 200 tasks in 1,000 frames, unless some had long budgets. A few long tasks, and not only dozens, can use up the steps, so that `plan` warns, or gives up if it has found no table. Writing the longest tasks into the frames by hand leaves it less to search.

## Timings

A **trace** has a line for each frame that was recorded, in rising order, such as `3 sense=1.9ms log=21ms`. Frames are numbered from 0 at the start of the run, which ends with the last one in the trace. Tasks and frames that are left out take their budgets. `-` reads the trace from standard input. A trace with no frames is a mistake.

If any frame from 0 to the last has no line, `replay` warns once on standard error, after the summary. The report and the exit code are the same either way. A line with only a frame's number counts as a frame. The example trace leaves some out, so it gets:

    cyclic: examples/kiln.trace: warning: the trace has only 3 of the run's 10 frames, and the rest took their budgets

On the **simulated clock**, each task takes its budget. With `--spike-every N`, one of every N frames is picked, and one of its tasks takes longer, by up to `--spike-up-to` or else one minor frame. The spike is lost if that frame is empty or that task is shed, so a table that's mostly idle gets fewer. The same `--seed` gives the same run.

## What's proved

These hold for every table and all timings, from the point where the files have been read. src/rules.stet says what a frame and a run have to do, and src/plan_rules.stet what a plan has to, in the terms that the claims use.

**The check**

- A table is accepted for running exactly when its critical budgets fit their frames and each task that has a period is listed once in each.
- `check` passes such a table exactly when no critical task can be late in any run, however long, in which no task exceeds its budget.
- Otherwise each task that can be late is given a "not ok" line, and no other is. The line is the true worst case within the budgets: some run makes the task just that late, through overruns that begin in the frame that's named. No run makes it later, or as late from a lower-numbered frame.

**A frame**

- A critical task is never shed, and a frame that starts on time runs all of its tasks.
- A late frame runs an optional task exactly when the time that's left covers both its budget and the critical budgets after it in the frame.
- Each overrun is detected and measured exactly. So is the time by which a critical task ends past its period. Each task that runs takes the time that it was given.
- A frame that starts on time, and whose tasks keep to budgets that fit, doesn't overrun, and none of its tasks is shed or late.
- Whatever their order, a late frame whose tasks keep to their budgets catches up: it recovers, or else cuts the delay by all the time that its critical budgets leave spare.
- Dispatching a frame, and jumping over quiet ones, never allocate or free memory. Writing the report does.

**A run**

- Each frame runs once, in order. `--fast` jumps only over quiet frames, and reaches the same state as running them one by one. Their tasks count as having run.
- A critical task has run exactly once in each of its periods that's over, and at most once in the current one. Those periods are counted in frames. By the clock it can still be late, if a task exceeds its budget or `check` says "not ok".
- `replay` runs each frame that it reads from the trace, with the times that it read. It gives no summary unless it has read a frame and run it.
- `replay` warns of missing frames exactly when its summary counts more frames than it read lines for. It does so once, after the summary.
- `simulate` gives a summary only after running just as many frames as `--frames` asked for.
- Each frame that overruns or starts late is passed to the report, and without `--fast`, so is every other. It comes with the right delay, overrun, shed tasks and task times.
- The summary is given exact counts of each task's runs, sheds and late finishes.

**A plan**

- It has the file's own tasks and frame lengths, and every task is in some frame.
- In each frame, all the budgets together fit. So no frame overruns, and no task is late, in a run where none exceeds its budget.
- Each frame has just the kept tasks that it had, in the same order. If the file lists every task, as a plan does, its frames stay as they are.
- There's "no room" only if every way of spacing the placed tasks evenly overfills some frame. That the right task is named is only tested, and so is that the search settles ordinary work.
- Once the search has come back with a way to place every task, `plan` doesn't give up. That it comes back as soon as it has one is only tested.

The proofs stop where the writer of the report, of that warning, of `check`'s verdict or of the planned file is called, so they say nothing of the text that's printed. They're about calls that return, and don't rule out a panic.

## What's only tested

- Reading the two kinds of file. That includes telling a trace's frame lines from comments and blank lines, and matching its times to its tasks.
- Where the simulated spikes fall, how long they are, and that each one reaches the loop.
- The report's text and its printing, including the frame numbers in a `nothing overran` line.
- Which table `plan` picks, when it warns that this may not be the preferred one, that its placed tasks are evenly spaced, their order in a frame, and its failures other than "no room".
- That `plan` prints the rest of the file as written, and that planning its output gives the same text.
- The text of the warning of missing frames, the other warnings, the reasons given for refusing a table, `check`'s overview, the text and order of its "not ok" lines, the options and the exit codes.

Whole reports of `replay` and `simulate`, in both modes, are compared with those of a separate model, src/model.tests. Its tables, traces and options are generated, with minor frames from a microsecond up to thousands of years. The files are also tried with comments, blank lines and each kind of line ending. For `simulate`, the model is given the spikes that the plain report shows, and those are checked against the options. `check`'s verdict is compared with the worst of the model's runs, and with real runs within the budgets, on tables where optional tasks often have to make way for critical ones. `plan`'s output and failures are compared with those of src/plan_model.tests, which tries every choice, on small generated files.

## What's checked at run time

Indexes and overflow, wherever they aren't proved safe, and that the loop is never asked to run to a frame that's already over. Before `plan` prints anything, it checks that each task that it places fits its frames, that each period is kept, and that the text reads back as the table that it planned. A failed check is a bug, and ends the program with exit code 101.
