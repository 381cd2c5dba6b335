fn mistake_in(text: Str) -> Mistake? {
  _ = parse(text) catch mistake { return mistake }
  none
}

test "lines come in any order, with comments, blanks and either line ending" {
  text = "frame log pid # first\r\n\n  frame\r\ntask pid\tcritical 4ms every 20ms\n"
    + "task log optional 0.5ms\nmajor 20ms\nminor 10ms"
  tasks: List<Task> = [
    Task { name: "pid", budget: 4000, kind: :critical(2) },
    Task { name: "log", budget: 500, kind: :optional(none) },
  ]

  expect parse(text) == Table { minor: 10_000, tasks, frames: [[1, 0], []] }
}

test "only a comment may be in another encoding" {
  expect parse(concat(["minor 1s\nmajor 1s\nframe # 900", [0xb0], "C"])).frames.size == 1
  expect parse([0xb0]) fails Mistake { line: 1, message: "this line isn't UTF-8" }
}

test "an editor's byte-order mark is ignored" { expect parse("\u{feff}{valid}") == parse(valid) }

table BadLine     | text: Str                        | message: Str {
  keyword         | "slot a"                         | "expected minor, major, task or frame, but got 'slot'"
  second_minor    | "minor 10ms"                     | "minor is given twice"
  second_task     | "task a optional 2ms"            | "there's already a task named a"
  name            | "task a=b optional 2ms"          | "a task's name can only have ASCII letters, digits, _ and -"
  zero_period     | "task b critical 1ms every 0ms"  | "a period has to be one or more whole minor frames"
  uneven_period   | "task b critical 1ms every 15ms" | "a period has to be one or more whole minor frames"
  optional_period | "task b optional 1ms every 15ms" | "a period has to be one or more whole minor frames"
  unknown_task    | "frame b"                        | "there's no task named 'b'"
  repeated_task   | "frame a a"                      | "a is listed twice in this frame"
}

const valid = "minor 10ms\nmajor 10ms\ntask a optional 1ms\nframe a\n"

test "a mistake names its line" {
  bad = each(BadLine.all)
  expect mistake_in(valid + bad.text) == Mistake { line: 5, message: bad.message }
}

test "a task needs a flag and a budget, and a period if it's critical" {
  line = each("b 1ms", "b critical 1ms", "b optional 1ms every", "b optional 1")
  expect parse("{valid}task {line}") fails Mistake { line: 5, .. }
}

test "an optional task may have a period" {
  expect parse("{valid}task b optional 1ms every 30ms").tasks[1].kind == :optional(3)
}

test "the frames have to make up the major frame" {
  expect mistake_in("")?.message == "there's no 'minor LENGTH' line"
  expect mistake_in("minor 1s")?.message == "there's no 'major LENGTH' line"
  expect mistake_in("minor 1 s")?.message == "expected 'minor LENGTH'"
  expect mistake_in("minor 1s\nmajor 0s")?.message == "a frame's length can't be zero"
  expect mistake_in("minor 2s\nmajor 3s\nframe")?.message
    == "the major frame isn't a whole number of minor frames"
  expect mistake_in("minor 1s\nmajor 3s\nframe")?.message
    == "the major frame needs 3 frame lines, but has 1"
  expect mistake_in(valid + "frame")?.message == "the major frame needs 1 frame line, but has 2"
}

test "only a draft may leave out its frame lines, and then it leaves out all of them" {
  text = "minor 1us\nmajor {Int.max_value()}us\n"
  expect parse_draft(text)
    == Draft { minor: 1, frame_count: Int.max_value(), tasks: [], frames: [] }
  expect parse_draft("minor 1s\nmajor 3s\nframe") fails Mistake {
    message: "the major frame needs 3 frame lines, but has 1",
    ..,
  }

  expect mistake_in("minor 1s\nmajor 3s")?.message
    == "the major frame needs 3 frame lines, but has 0"
}

const two_tasks = "minor 1s\nmajor 2s\ntask a optional 1ms\ntask frame optional 1ms"

fn filled(bytes: [u8], frames: List<List<TaskId>>) -> List<u8> {
  draft = parse_draft(bytes)
  fill_in(bytes, Table { minor: draft.minor, tasks: draft.tasks, frames })
}

test "frame lines are added at the end, however the last line ends" {
  ending = each("", "\n", "\r", "\r\n", "\r\r\n")
  expect filled("{two_tasks}{ending}", [[1, 0], []]) == "{two_tasks}\nframe frame a\nframe\n".bytes
}

test "only a frame line that gains a task is rewritten" {
  text = "\tframe  a#one # two \r\n # frame\n\n{two_tasks}\n frame\t# idle\n\n"
  expect filled(text, [[1, 0], []])
    == "frame frame a #one # two \n # frame\n\n{two_tasks}\n frame\t# idle\n\n".bytes
  expect filled(text, [[0], [1]])
    == "\tframe  a#one # two \n # frame\n\n{two_tasks}\nframe frame # idle\n\n".bytes
}

test "a byte-order mark and a comment in another encoding are kept" {
  expect filled(concat(["\u{feff}frame  # 900", [0xb0], "\n{two_tasks}\nframe"]), [[0], [1]])
    == concat(["\u{feff}frame a # 900", [0xb0], "\n{two_tasks}\nframe frame\n"])
}
