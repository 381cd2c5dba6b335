# Reviews

## 2027-01-07, of b51ce05

**No bug found.**

### What was tried
- 8,000 random tables against a model written for this review: `check`'s verdict, and `replay`'s report in both modes, with quick, exact and long timings. `simulate`'s two modes were compared with each other. 8,000 small drafts were compared with a planner that tries every choice. All agreed.
- 30,000 schedules with stray CRs, byte-order marks, odd spaces and bad UTF-8. None panicked, and each plan passed `check` and came back unchanged from `plan`.
- Traces with odd numbers and units, the largest frame and time, and a 100 MB line. Files that were doubled, cut short, linked or replaced while in use, the program piped into itself, and a full disk.
- Size: 200 tasks in 100,000 frames plan in a second, and a search among 44,000 tasks ends in 2.4 s. The slowest was a 100 MB table, of 1,000 tasks in 100,000 frames: 22 s to check and 42 s to plan again.

### For the owner to decide
README.md or NOTES.md names each of these gaps, so they aren't counted as bugs. The worst is first. Minor frames are 10ms throughout.

1. **One small spike can leave a critical task late for good** (NOTES.md, question 2). Take `task o optional 5ms`, `task a critical 5ms every 10ms` and `frame o a`. `check` says "ok", with no warning. With the trace `0 o=5.001ms` and `999`, all 1,000 frames overrun, `a` is late in each, and nothing is shed. Shedding `o` once would recover. The delay can also grow: give `o` 6ms and replay `0 a=5.001ms`, and `a` is 1, 2, 3 and then 4ms late before `o` is shed. TICKET.md's sum asks for this, but SPEC.md sheds optional work "so that critical tasks keep their period". Should a task be held back after a spike too, or should `check` warn of an optional task that's listed before a critical one?
2. **A task that always fits may never run** (NOTES.md, question 1). Take `a` critical with 6ms every 10ms, optional `o` and `p` with 6ms and 4ms, `frame a o` and `frame p a`. In 1,000 frames at their budgets, `p` is shed all 500 times, though TICKET.md's sum lets it run. The report says only "because frame 0 overran", so a reader can't tell that it was held back for `a`. With `0 a=6.001ms`, `p` does run in frame 1, and makes `a` 2.001ms late.
3. **`plan` can give up on a table that's only 57% full.** Take a 10s major frame and 200 critical tasks. The first has 1.5ms every 10ms. The next 12 have 5.5ms, with periods of 1, 1.25, 2 and 2.5s in rotation. The other 187 have 150us, with periods of 20, 40, 50, 80, 100, 200, 250, 400, 500 and 1000ms in rotation. `plan` gives up, though an evenly spaced table exists, and it finds one at once if the 12 are written in by hand. README.md warns of this only for "dozens" of long tasks. With 40 long tasks at two-thirds full, it gave up on 68 of 100 random drafts. With no task over 4ms, it planned all 100.
4. **`plan x > x` empties the file,** and then reports that it has no `minor` line. The shell does that, and README.md warns of it, but there's no safe way to plan a file in place.

## 2027-01-07, a second review, of 4feb444

**No bug found.** This one looked where the review above didn't.

### What was tried
- 1,500 larger tables, of 20 to 150 tasks in up to 60 frames, with unevenly spaced tasks, zero budgets and odd names. `check`'s overview, overrun warnings and verdict, and each frame line of `simulate`, agreed with a model written for this review. Each simulated run was turned into a trace, and `replay` gave the same report in both modes. A longer run with the same seed began with the same frames.
- 50,000 spikes, which fell evenly over their windows, tasks and lengths.
- 6,300 drafts of 30 or 200 tasks at two-thirds full. Wherever each task's first choice fits, the plan matched a model's, byte for byte. A task that's too long to fit beside those in every frame always got "no room" at once. 6,000 more drafts of 30 tasks in 20 frames were all settled at once, as README.md says. Each search that gave up did so in about two seconds or less.
- Odd, repeated and extreme options, swapped arguments, and odd file names. A live trace that arrives in pieces, a slow reader, closed standard streams, a limit on file size, signals, UTF-16 and NUL bytes, and output appended to its own input.
- Size: the slowest was a draft of 5,000 tasks in 55,440 frames, which took 55 s to plan. Its 53 MB plan took 54 s to check. That's far beyond a small controller.

### For the owner to decide
README.md or NOTES.md names each of these gaps, so they aren't counted as bugs. The four above are still open. The worst is first, and minor frames are 10ms throughout.

1. **A trace that has lost its lines passes for a clean run.** Replay the two lines `0 sense=1ms` and `1000 sense=1ms` on the kiln. It says "1,001 frames, no overruns", with no warning, though 999 of those frames were never recorded. Frames that are left out take their budgets, which suits a trace written by hand, but hides a recorder that stalled. Should the summary say how many frames came from the trace?
2. **`plan` can say "a table may or may not exist" after it has found one.** Take a 10s major frame and 23 critical tasks: 20 with 3ms every 100ms, one with 6ms every 1.25s, and two with 2ms every 40ms. That's 70% full, and only one task takes over a third of a frame, where README.md warns of "dozens". `plan` gives up. With the 6ms task written into frames 0, 125, 250 and so on, it plans the rest at once. A scratch copy with one added print showed that it already had a table that fits, and ran out of steps looking for the preferred one. So did all 9 that gave up, of 120 random drafts with 200 tasks in 1,000 frames. NOTES.md's rule is to give up rather than print a table that might not be the preferred one, but the engineer may then cut tasks for nothing. Should it print the table with a warning, or at least say that one exists?
3. **A critical task can wait almost two periods between runs.** Take an 80ms major frame, `task pid critical 4ms every 40ms`, and list `pid` in frames 0 and 7. `check` says "ok", with no warning, and `pid` runs at 0, 70, 80 and 150ms. That's once in each period, as SPEC.md asks, but a control loop sees gaps of 70ms and 10ms. Should `check` warn of a task that's unevenly spaced?
4. **"No room" can come from a table that's only 42% full.** Take a 100ms major frame, critical `a` with 6ms every 20ms, and critical `b` with 6ms every 50ms. `plan` says "no room for b at even spacing", which is true. But `a` in the even frames and `b` in frames 1 and 5 passes `check`, and the message doesn't suggest writing `b` in by hand.
