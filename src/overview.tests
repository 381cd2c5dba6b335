import ./schedule_file

// Two frames of 10 ms. Task a is critical and in both of them, and b is critical and in the first.
fn warnings_for(a: Str, b: Str, log: Str) -> List<Text> {
  warnings(schedule_file.parse("""
    minor 10ms
    major 20ms
    task a critical {a} every 10ms
    task b critical {b} every 20ms
    task log optional {log}
    frame a b
    frame a log
    """))
}

test "budgets that just fit get no warning, even if the critical ones fill a frame" {
  expect warnings_for("6ms", "4ms", "4ms") == []
}

test "a frame is warned of as soon as its budgets don't fit" {
  expect warnings_for("6ms", "4ms", "4.001ms")
    == ["minor frame 1 overruns by 1us if its tasks use their budgets"]
}

test "a microsecond to spare is time to recover in" {
  expect warnings_for("9.999ms", "1us", "0us") == []
  expect warnings_for("10ms", "0us", "0us")
    == ["the critical budgets fill every frame, which leaves no time to recover in"]
}
