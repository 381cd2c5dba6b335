import ./schedule_file

fn read_all(text: Str) -> List<Timings> {
  tasks = "task a optional 1us\ntask b optional 2us"
  example = Schedule(schedule_file.parse("minor 1s\nmajor 2s\n{tasks}\nframe a b\nframe a"))
  var reader = Reader(example), stretch = Timings(example), all = List<Timings>()
  for line in text.lines() {
    if reader.read(example, line, edit stretch) { all.push(stretch) }
  }

  all
}

test "a task that a line leaves out takes its budget, whatever it took before" {
  expect read_all("# start\n0 b=7us a=5us\n\n2 b=1ms # slow\n4") == [
    Timings { last: 0, took: [5, 7] },
    Timings { last: 2, took: [1, 1000] },
    Timings { last: 4, took: [1, 2] },
  ]
}

table BadLine | text: Str             | message: Str {
  no_number   | "a=1s"                | "expected a frame's number, but got 'a=1s'"
  negative    | "-1"                  | "expected a frame's number, but got '-1'"
  too_large   | "9223372036854775807" | "expected a frame's number, but got '9223372036854775807'"
  repeated    | "2"                   | "frame 2 can't come after frame 2"
  unsorted    | "1"                   | "frame 1 can't come after frame 2"
  no_time     | "3 a"                 | "expected TASK=TIME, but got 'a'"
  unknown     | "3 c=1s"              | "there's no task named 'c'"
  elsewhere   | "3 b=1s"              | "b isn't scheduled in frame 3"
  twice       | "3 a=1s a=1s"         | "a is timed twice"
}

test "a mistake names its line" {
  bad = each(BadLine.all)
  _ = read_all("2 a=1s b=1s\n\n{bad.text}") catch Mistake(mistake) {
    expect mistake == Mistake { line: 3, message: bad.message }
    return
  }

  expect false
}

test "a time needs its unit" { expect read_all("0 a=5") fails Mistake { line: 1, .. } }
