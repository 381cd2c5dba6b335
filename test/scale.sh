#!/bin/sh
# Runs the built program, $PROGRAM, on long runs and a large table, and compares its two modes.
set -eu

kiln=$(dirname "$0")/../examples/kiln.schedule

# Apart from its lines for quiet frames, the fast mode has to print just what the plain one does.
expect_modes_agree() {
  "$PROGRAM" "$@" > plain
  "$PROGRAM" "$@" --fast > fast
  grep -q ' shed .* because ' fast
  awk '!/^frame / || /started|overran by/' plain > expected
  grep -v ': nothing overran$' fast | cmp - expected
}

expect_modes_agree simulate "$kiln" --frames 500000 --spike-every 100 --spike-up-to 50ms

awk 'BEGIN { for (i = 0; i < 500000; i++) print i, "sense=" (i % 997 ? 1900 : 25000) "us" }' > trace
expect_modes_agree replay "$kiln" trace

# 1,000 tasks in 10,000 minor frames, one of which is overbooked.
awk 'BEGIN {
  print "minor 1ms\nmajor 10s\ntask bulk optional 3ms"
  for (t = 0; t < 1000; t++) print "task t" t, (t % 2 ? "optional 50us" : "critical 50us every 100ms")
  for (f = 0; f < 10000; f++) {
    line = "frame"
    for (t = 0; t < 10; t++) line = line " t" (f % 100 * 10 + t)
    print line (f == 9999 ? " bulk" : "")
  }
}' > large
expect_modes_agree simulate large --frames 100000 --spike-every 1000

# A year of the kiln, with a spike in every hour.
"$PROGRAM" simulate "$kiln" --frames 3153600000 --spike-every 360000 --fast > year
grep -Eq '^sense +critical +3153600000 +0 ' year

# 60,000 minor frames with no time to recover in, so that each one's overrun reaches all the others.
awk 'BEGIN {
  print "minor 1ms\nmajor 60s\ntask a critical 1ms every 1ms\ntask o optional 1us\ntask p optional 5ms"
  for (f = 0; f < 60000; f++) print "frame a", (f == 59999 ? "p" : "o")
}' > tight
code=0
"$PROGRAM" check tight > verdict 2> warnings || code=$?
[ "$code" = 1 ]
[ "$(tail -n 1 verdict)" = 'not ok: a can finish 5ms past its period when minor frame 59999 uses its budgets' ]

# 100,000 minor frames, where each late one has time for q, but has to shed p for a.
awk 'BEGIN {
  print "minor 10ms\nmajor 1000s\ntask a critical 6ms every 10ms"
  print "task o optional 6ms\ntask p optional 3ms\ntask q optional 1ms"
  for (f = 0; f < 50000; f++) print "frame a o\nframe p q a"
}' > crowded
"$PROGRAM" check crowded > verdict 2> warnings
"$PROGRAM" simulate crowded --frames 500000 --fast > report 2> warnings
grep -Eq '^a +critical +500000 +0 +0$' report
grep -Eq '^p +optional +0 +250000 +0$' report
grep -Eq '^q +optional +250000 +0 +0$' report
