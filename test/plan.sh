#!/bin/sh
# Runs plan in the built program, $PROGRAM, on ordinary work, the most frames and a hard search.
set -eu

# The file "draft" has to get a plan that passes check, never overruns and is its own plan. The only
# warning is the one that's given, if any, and only the draft gets it.
expect_planned() {
  "$PROGRAM" plan draft > planned 2> err || { cat err; exit 1; }
  [ "$(cat err)" = "${1-}" ] || { echo "expected '${1-}', but got '$(cat err)'"; exit 1; }
  "$PROGRAM" check planned > verdict
  "$PROGRAM" simulate planned --frames 200000 --fast | grep -q 'no overruns'
  "$PROGRAM" plan planned 2>&1 | cmp - planned
}

# The draft has to get the same evenly spaced plan each time, though the search runs out of steps.
expect_some_table() {
  expect_planned 'cyclic: draft: warning: this table fits, but may not be the preferred one'
  "$PROGRAM" plan draft 2> err | cmp - planned

  # Check has seen each task once in each period, so equal gaps are its period.
  awk '$1 == "frame" {
    frame++
    for (i = 2; i <= NF; i++) {
      if ($i in gap && frame - last[$i] != gap[$i]) { print $i " is unevenly spaced"; exit 1 }
      if ($i in last) gap[$i] = frame - last[$i]
      last[$i] = frame
    }
  }' planned
}

expect_refused() {
  code=0
  "$PROGRAM" plan draft > planned 2> err || code=$?
  if [ "$code" != 1 ] || [ -s planned ] || ! grep -qF "cyclic: draft: $1" err; then
    echo "expected '$1', but got exit code $code: $(cat err)"
    exit 1
  fi
}

# Writes a draft that's two-thirds full, from a seed, the numbers of tasks and of 10ms frames, and
# the periods to draw from. No budget is over 4ms. Any awk draws the same numbers.
write_draft() {
  awk -v seed="$1" -v tasks="$2" -v frames="$3" -v periods="$4" '
    function draw(n) { seed = seed * 16807 % 2147483647; return seed % n }
    BEGIN {
      print "minor 10ms\nmajor " frames * 10 "ms"
      choices = split(periods, choice)
      for (t = 0; t < tasks; t++) {
        period[t] = choice[1 + draw(choices)]
        size[t] = (1 + draw(100)) * (1 + draw(100))
        load += size[t] / period[t]
      }

      for (t = 0; t < tasks; t++) {
        budget = int(size[t] * 6667 / load)
        kind = draw(2) ? "critical" : "optional"
        print "task t" t, kind, (budget > 4000 ? 4000 : budget) "us every", period[t] * 10 "ms"
      }
    }' > draft
}

for seed in 1 2 3 4 5 6 7 8 9 10; do
  write_draft "$seed" 30 20 '1 2 4 5 10 20'
  expect_planned
  write_draft "$seed" 30 20 '5 10 20'
  expect_planned
  write_draft "$seed" 200 1000 '10 20 25 40 50 100 125 200 250 500 1000'
  expect_planned

  # The others have to leave room for a task that's longer than a frame's average spare time.
  write_draft "$seed" 200 1000 '1 2 5 10 20 50 100 200 1000'
  echo 'task flush optional 3.9ms' >> draft
  expect_planned
  echo 'task sense critical 1ms every 10ms' >> draft
  echo 'task dump optional 9.5ms' >> draft
  expect_refused 'no room for dump at even spacing'
done

write_draft 1 200 100000 '1 10 25 100 800 1000 12500 100000'
echo 'task flush optional 3.9ms' >> draft
expect_planned

# A table is soon found for each of these, but one long task or a few hide the preferred one.
awk 'BEGIN {
  print "minor 10ms\nmajor 10s"
  for (t = 0; t < 20; t++) print "task t" t " critical 3ms every 100ms"
  print "task long critical 6ms every 1.25s"
  for (t = 0; t < 2; t++) print "task quick" t " critical 2ms every 40ms"
}' > draft
expect_some_table

awk 'BEGIN {
  print "minor 10ms\nmajor 10s\ntask sense critical 1.5ms every 10ms"
  split("1 1.25 2 2.5", seconds)
  split("20 40 50 80 100 200 250 400 500 1000", ms)
  for (t = 0; t < 12; t++) print "task long" t " critical 5.5ms every " seconds[1 + t % 4] "s"
  for (t = 0; t < 187; t++) print "task t" t " critical 150us every " ms[1 + t % 10] "ms"
}' > draft
expect_some_table

# The same tasks in the most frames.
sed 's/^major .*/major 1000s/' draft > longer
mv longer draft
expect_some_table

# The budgets add up to two whole frames. They are even and a frame is odd, so there is no
# way, but the search would have to try them all to tell.
awk 'BEGIN {
  for (t = 1; t <= 61; t++) {
    budget = 2 * (100000 + t * t * t)
    total += budget
    print "task t" t " optional " budget "us"
  }

  print "minor " total / 2 "us\nmajor " total "us"
}' > draft
expect_refused 'gave up after 2,000,000,000 steps'
