#!/bin/sh
# Tests the output and exit codes of the built program, $PROGRAM. It runs in an empty folder.
set -eu

# Runs a command, saves what it prints in the files out and err, and checks its exit code.
expect_exit() {
  expected_code=$1
  shift
  code=0
  "$@" > out 2> err || code=$?
  if [ "$code" != "$expected_code" ]; then
    echo "$*: expected exit code $expected_code, but got $code: $(cat err)"
    exit 1
  fi
}

expect_text() {
  grep -qF -- "$2" "$1" || { echo "expected '$2' in $1, but got: $(cat "$1")"; exit 1; }
}

examples=$(dirname "$0")/../examples

expect_exit 0 "$PROGRAM" check "$examples/kiln.schedule"
expect_text out 'ok: 4 minor frames of 10ms'

printf 'minor 1s\nmajor 1s\ntask o optional 2s\ntask a critical 1s every 1s\nframe o a\n' > late
expect_exit 1 "$PROGRAM" check late
expect_text out 'not ok: a can finish 2s past its period'

expect_exit 0 "$PROGRAM" plan "$examples/pump.draft"
expect_text out 'frame flow pump vent'

expect_exit 2 "$PROGRAM" check missing
expect_text err 'no such file or folder'

expect_exit 0 "$PROGRAM" --help
expect_text out usage

expect_exit 0 "$PROGRAM" replay "$examples/kiln.schedule" - < "$examples/kiln.trace"
expect_text out '10 frames, 3 overruns, the worst by 13ms, recovered'

# The warning of missing frames follows the summary, even when the two streams share a file.
"$PROGRAM" replay "$examples/kiln.schedule" - < "$examples/kiln.trace" > both 2>&1
expect_text err "cyclic: -: warning: the trace has only 3 of the run's 10 frames"
cat out err | cmp - both

expect_exit 2 "$PROGRAM" replay "$examples/kiln.schedule" "$examples"

# Output that's lost, whether at the end or partway through, isn't blamed on the input.
if [ -w /dev/full ]; then
  for last_frame in 0 100000; do
    echo "$last_frame" > trace
    expect_exit 3 sh -c '"$@" > /dev/full' sh "$PROGRAM" replay "$examples/kiln.schedule" trace
    expect_text err 'the output is incomplete'
  done

  # Nor is it blamed on the table.
  expect_exit 3 sh -c '"$@" > /dev/full' sh "$PROGRAM" check late
  expect_exit 3 sh -c '"$@" > /dev/full' sh "$PROGRAM" plan "$examples/pump.draft"
fi
