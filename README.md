# cyclic

The controller of a small machine, such as a kiln or a pump rig, runs fixed tasks on a strict cycle. `cyclic` is a command for the engineer who schedules them. It shows what happens when a task takes too long: which optional work is skipped to catch up, and whether any critical work is late. It can also check a schedule, or plan one for you.

## A first run

Time is divided into equal slots, called *minor frames* or just *frames*, and each runs a list of tasks in order. The *major frame* is the series of them that repeats. This schedule, examples/kiln.schedule, has four frames of 10ms:

    # A kiln controller.
    minor 10ms
    major 40ms

    task sense   critical 2ms every 10ms
    task pid     critical 4ms every 20ms
    task safety  critical 3ms every 40ms
    task display optional 3ms
    task log     optional 4ms

    frame sense pid display
    frame sense safety log
    frame sense pid display
    frame sense log

Each task has a *budget*, which is the longest that it should take. A *critical* task has to run once in each of its *periods*, such as every 20ms. An *optional* task may be skipped, or *shed*, when time is short.

A *trace* records how long the tasks really took. In examples/kiln.trace, `log` takes 21ms in frame 3:

    # A frame's number, and what its tasks took. Anything that's left out took its budget.
    0 sense=1.9ms pid=3.75ms display=2.6ms
    3 log=21ms  # The memory card stalled.
    9

From the top of this project, build the program and replay that trace:

    stet build -o tmp/cyclic
    tmp/cyclic replay examples/kiln.schedule examples/kiln.trace --fast

The second command prints this report. Its last line is a warning, on standard error.

    frames 0-2: nothing overran
    frame 3 at 30ms: ran sense 2ms, log 21ms; overran by 13ms
    frame 4 at 40ms: started 13ms late; ran sense 2ms (5ms past its period), pid 4ms; shed display because frame 3 overran; overran by 9ms
    frame 5 at 50ms: started 9ms late; ran sense 2ms (1ms past its period), safety 3ms; shed log because frame 3 overran; overran by 4ms
    frame 6 at 60ms: started 4ms late; ran sense 2ms, pid 4ms; shed display because frame 3 overran; recovered
    frames 7-9: nothing overran

    10 frames, 3 overruns, the worst by 13ms, recovered
    task     kind      ran  shed  late
    sense    critical   10     0     2
    pid      critical    5     0     0
    safety   critical    3     0     0
    display  optional    3     2     0
    log      optional    4     1     0
    cyclic: examples/kiln.trace: warning: the trace has only 3 of the run's 10 frames, and the rest took their budgets

Frame 3 *overran*, which means that it ended after its deadline. No task is interrupted and no frame is dropped, so the next three frames started late. They shed their optional tasks, and frame 6 *recovered* by ending on time. Meanwhile `sense` twice finished after its period had ended by the clock, which the summary counts as `late`.

Without `--fast`, the report has a line for every frame. With it, the run jumps over the *quiet* frames, which start on time and don't overrun.

## When a task is shed

A critical task is never shed, and a frame that starts on time runs all of its tasks. In a late frame, an optional task runs exactly when there's still time for it when its turn comes. The late start, what the earlier tasks really took, its own budget and the budgets of the critical tasks after it in that frame mustn't pass the end of the frame. An exact fit is allowed. The tasks after a shed one still get their turns, and a late frame that sheds nothing has no "shed" in its line.

So critical tasks outrank an optional one that would fit by itself, however long their periods are. An optional task never runs if its frames always start too late for it.

## Checking a schedule

Times are in `us`, `ms` or `s`, and come to whole microseconds. A period is a whole number of minor frames, and divides the major frame. An optional task may have one too, as in `task log optional 3ms every 20ms`, though it can still be shed and is never counted late. `check`, `replay` and `simulate` refuse a schedule unless each frame's critical budgets fit, and each task that has a period is listed exactly once in each.

`tmp/cyclic check examples/kiln.schedule` prints how full each frame is, and then an "ok" line. If an optional task's budget can make a critical task late, though no task exceeds its own, `check` prints a line for each such task instead, in the order that they're declared:

    not ok: a can finish 17ms past its period when minor frame 0 uses its budgets

That's the most by which the task can be late. The frame is the one that starts on time and begins the overruns, or the lowest if several do. Any frame may start on time, since the tasks before it may be quicker than their budgets, so it can take a trace to show the worst case. `replay` and `simulate` still run such a schedule, so that you can see what it does.

## Traces and simulations

A trace has a line for each frame that was recorded, in rising order. Frames are numbered from 0 at the start of the run, which ends with the last one in the trace. Tasks and frames that are left out take their budgets, and a line may have only a frame's number. A trace with no frames is a mistake, even if it has comments. In place of the file's name, `-` reads standard input.

If any frame from 0 to the last has no line, `replay` warns once, after the summary, as it did above. The report and the exit code are the same either way.

`simulate` needs no trace, and prints the same kind of report:

    tmp/cyclic simulate examples/kiln.schedule --frames 20 --spike-every 10 --spike-up-to 25ms --seed 7

Each task takes its budget, except in a *spike*. With `--spike-every N`, one of every N frames is picked, and one of its tasks takes longer, by up to `--spike-up-to` or else one minor frame. The spike is lost if that frame is empty or that task is shed, so a schedule that's mostly idle gets fewer. The same `--seed` gives the same run.

## Planning

`plan` prints a schedule file with its frames filled in, as in `tmp/cyclic plan examples/pump.draft`. Give it a file with all of its `frame` lines, or none. The tasks that they list are *kept* just where they are, and every other task is *placed*, in the same frame of each of its periods. An optional task with no period is placed once in the major frame. In every frame, all the budgets together have to fit.

- **Turns.** Tasks whose period is one minor frame choose first, and then the rest. In each group, the largest budget divided by period goes first, and ties go as declared.
- **Choices.** A task prefers the choice whose fullest frame is least full, and then the earliest. It takes the first of those that leaves a way to place all the rest.
- **Within a frame.** Placed critical tasks go just after the last kept critical one, or else first. Placed optional tasks go last.
- **The file** is printed as it was written, with LF endings, and only a frame line that gains a task is rewritten. Send it to another file, since a shell empties the one after `>` before it's read.

If there's no plan, nothing is printed on standard output. Mistakes and broken periods are reported as `check` reports them. After those, it's the first of these that applies:

| Message | Meaning |
|-|-|
| too many frames | There are more than 100,000 minor frames. |
| minor frame 2 is already overfull | That's the lowest frame that its kept tasks overfill. |
| the tasks need 45ms of each 40ms major frame | Their total is too much. |
| no room for pid at even spacing | That's the first task, in turn, that can't be placed however the earlier ones choose. |
| gave up | The search reached its limit before it found any table, so one may or may not exist. |

**The limit** is 2,000,000,000 steps, where a step is about one look at one frame or task. That takes two or three seconds, and a file gets the same answer on any machine. No steps are used if each task's first choice fits.

If the steps run out after it has found an evenly spaced table that fits, but before it has settled every choice, `plan` prints a table that fits and exits with 0. All the other rules apply to that table, and it warns on standard error:

    cyclic: rig.draft: warning: this table fits, but may not be the preferred one

In random trials at two-thirds full, 30 tasks in 20 frames were always settled at once. So were 200 tasks in 1,000 frames, unless some had long budgets. A few long tasks, and not only dozens, can use up the steps, so that `plan` warns, or gives up if it has found no table. Writing the longest tasks into the frames by hand leaves it less to search.

## Exit codes

The exit code is 0 for a complete report, even one with overruns. It's 1 for a refused schedule, a "not ok" from `check`, a `plan` that fails or a mistake in a file. It's 2 for a wrong option or a file that can't be read, 3 if output was lost, and 101 for a bug.

## What's proved

`stet prove` proves these for every schedule and all timings. The proofs begin once the files have been read and end where the output is about to be written, and they don't rule out a panic. src/rules.stet and src/plan_rules.stet define their terms.

- **Checking.** A schedule is accepted exactly when its critical budgets fit and it keeps its periods. `check` says "ok" exactly when no critical task can be late in any run within the budgets. Otherwise it gives the true worst case of each task that can be.
- **Shedding.** A frame sheds just the tasks that "When a task is shed" says it should. A critical task runs once in each of its periods, counted in frames, though it may be late by the clock.
- **Recovery.** Suppose that a frame's tasks keep to their budgets. If it starts on time and they fit, nothing overruns or is late. If it starts late, it recovers, or else cuts the delay by all the time that its critical budgets leave spare.
- **Reports.** Each frame runs once, in order, and each overrun and late finish is measured exactly. Every frame that overruns or starts late is passed to the report, and the summary's counts are exact.
- **Whole runs.** `replay` runs each frame that it reads, with the times that it read. It gives no summary unless it has run one, and warns exactly when it ran more frames than it read. `simulate` runs just as many as it was asked to.
- **The fast mode** jumps only over quiet frames, and reaches the same state as running them one by one. Neither a jump nor running a frame allocates or frees memory, though writing the report does.
- **Planning.** A plan has every task, leaves the kept ones where they were, and fits all the budgets in each frame. There's "no room" only if no evenly spaced table fits. Once the search has come back with a table, `plan` doesn't give up.

## What's only tested

`stet test --scripts` tests the rest:

- It tests the reading of both kinds of file, the options and the exit codes.
- It tests all the text that's printed, including the frame numbers of a quiet stretch, the order of "not ok" lines and a planned file. That covers when each warning is given, apart from that of missing frames.
- It tests where the simulated spikes fall, how long they are, and that each one reaches the run.
- It tests which table `plan` picks, that its placed tasks are evenly spaced and in order, which task has "no room", and its other failures. It also tests that the search settles ordinary work, and comes back as soon as it has a table.

On generated inputs, the answers of all four commands are compared with those of two separate models, src/model.tests and src/plan_model.tests.

Indexes and overflow are checked at run time wherever they aren't proved safe. Before `plan` prints anything, it also checks that each period is kept, and that the text reads back as the table that it planned.
