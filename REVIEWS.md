# Reviews

## 2027-01-07, of b51ce05

**No bug found.**

### What was tried
- 8,000 random tables against a model written for this review: `check`'s verdict, and `replay`'s report in both modes, with quick, exact and long timings. `simulate`'s two modes were compared with each other. 8,000 small drafts were compared with a planner that tries every choice. All agreed.
- 30,000 schedules with stray CRs, byte-order marks, odd spaces and bad UTF-8. None panicked, and each plan passed `check` and came back unchanged from `plan`.
- Traces with odd numbers and units, the largest frame and time, and a 100 MB line. Files that were doubled, cut short, linked or replaced while in use, the program piped into itself, and a full disk.
- Size: 200 tasks in 100,000 frames plan in a second, and a search among 44,000 tasks ends in 2.4 s. The slowest was a 100 MB table, of 1,000 tasks in 100,000 frames: 22 s to check and 42 s to plan again.

### For the owner to decide
README.md or NOTES.md names each of these gaps, so they aren't counted as bugs. The worst is first. Minor frames are 10ms throughout.

1. **One small spike can leave a critical task late for good** (NOTES.md, question 2). Take `task o optional 5ms`, `task a critical 5ms every 10ms` and `frame o a`. `check` says "ok", with no warning. With the trace `0 o=5.001ms` and `999`, all 1,000 frames overrun, `a` is late in each, and nothing is shed. Shedding `o` once would recover. The delay can also grow: give `o` 6ms and replay `0 a=5.001ms`, and `a` is 1, 2, 3 and then 4ms late before `o` is shed. TICKET.md's sum asks for this, but SPEC.md sheds optional work "so that critical tasks keep their period". Should a task be held back after a spike too, or should `check` warn of an optional task that's listed before a critical one?
2. **A task that always fits may never run** (NOTES.md, question 1). Take `a` critical with 6ms every 10ms, optional `o` and `p` with 6ms and 4ms, `frame a o` and `frame p a`. In 1,000 frames at their budgets, `p` is shed all 500 times, though TICKET.md's sum lets it run. The report says only "because frame 0 overran", so a reader can't tell that it was held back for `a`. With `0 a=6.001ms`, `p` does run in frame 1, and makes `a` 2.001ms late.
3. **`plan` can give up on a table that's only 57% full.** Take a 10s major frame and 200 critical tasks. The first has 1.5ms every 10ms. The next 12 have 5.5ms, with periods of 1, 1.25, 2 and 2.5s in rotation. The other 187 have 150us, with periods of 20, 40, 50, 80, 100, 200, 250, 400, 500 and 1000ms in rotation. `plan` gives up, though an evenly spaced table exists, and it finds one at once if the 12 are written in by hand. README.md warns of this only for "dozens" of long tasks. With 40 long tasks at two-thirds full, it gave up on 68 of 100 random drafts. With no task over 4ms, it planned all 100.
4. **`plan x > x` empties the file,** and then reports that it has no `minor` line. The shell does that, and README.md warns of it, but there's no safe way to plan a file in place.
