// Reads a schedule file, and fills in its frames. Its lines may come in any order, and the frames
// run as they're listed.
//
//   minor 10ms
//   major 20ms
//   task pid critical 4ms every 20ms
//   task log optional 3ms
//   frame pid log
//   frame log
import ./lines { Mistake }
import ./schedule { Draft, Kind, Positive, Table, Task, TaskId }

table Keyword {
  minor
  major
  task
  frame
}

// A line that isn't blank, with the `rest` of it after its keyword, and any comment from its # on.
data Statement { line: Int, keyword: Keyword, rest: Str, comment: [u8] }

const byte_order_mark = "\u{feff}"
const name_characters = ascii_set_where(c => c is 'a'..='z' | 'A'..='Z' | '0'..='9' | '_' | '-')

pub fn parse(bytes: [u8]) -> Table {
  draft = parse_draft(bytes)
  if draft.frames.is_empty() { fail wrong_frame_count(draft.frame_count, 0) }
  Table { minor: draft.minor, tasks: draft.tasks, frames: draft.frames }
}

// Reads a file that has all of its frame lines, or none.
pub fn parse_draft(bytes: [u8]) -> Draft {
  statements = read_statements(bytes)
  minor = read_length(statements, :minor)
  major = read_length(statements, :major)

  var tasks = List<Task>(), ids = Map<Text, TaskId>()
  for statement in statements {
    if statement.keyword is not :task { continue }
    task = read_task(statement, minor)
    if ids.has(task.name) {
      fail statement.mistake("there's already a task named {task.name}")
    }

    ids[task.name] = tasks.size
    tasks.push(task)
  }

  var frames = List<List<TaskId>>()
  for statement in statements {
    if statement.keyword is :frame { frames.push(read_frame(statement, ids)) }
  }

  if major % minor != 0 {
    fail Mistake { line: none, message: "the major frame isn't a whole number of minor frames" }
  }

  frame_count = major / minor
  if not frames.is_empty() and frames.size != frame_count {
    fail wrong_frame_count(frame_count, frames.size)
  }

  Draft { minor, frame_count, tasks, frames }
}

fn wrong_frame_count(needed: Int, found: Int) -> Mistake {
  frame_lines = needed.with_noun("frame line", "frame lines")
  Mistake { line: none, message: "the major frame needs {frame_lines}, but has {found}" }
}

// Returns a file's byte-order mark, which may be empty, and its lines.
fn split_file(bytes: [u8]) -> ([u8], ByteParts) {
  body = bytes.strip_prefix(byte_order_mark) else bytes
  (bytes[..bytes.size - body.size], (body.strip_suffix("\n") else body).split('\n'))
}

fn read_statements(bytes: [u8]) -> List<Statement> {
  var statements = List<Statement>(), line = 0
  for text in split_file(bytes).1 {
    line += 1
    if read_statement(line, text) is some(statement) { statements.push(statement) }
  }

  statements
}

// Returns none for a line that's blank, or only a comment.
fn read_statement(line: Int, text: [u8]) -> Statement? {
  content = lines.content(line, text)
  trimmed = content.trim()
  first = try trimmed.words().first()
  keyword = Keyword.from_name(first)
    else fail Mistake { line, message: "expected minor, major, task or frame, but got '{first}'" }
  Statement { line, keyword, rest: trimmed[first.size..], comment: text[content.size..] }
}

// Finds the one line that gives the length of the minor or the major frame.
fn read_length(statements: [Statement], keyword: Keyword) -> Positive {
  var length: Positive? = none
  for statement in statements {
    if statement.keyword != keyword { continue }
    if length is not none { fail statement.mistake("{keyword.name} is given twice") }
    [word] =
      statement.rest.words().list() else fail statement.mistake("expected '{keyword.name} LENGTH'")
    length = Positive.of(lines.read_time(statement.line, word))
    if length is none { fail statement.mistake("a frame's length can't be zero") }
  }

  length else fail Mistake { line: none, message: "there's no '{keyword.name} LENGTH' line" }
}

fn read_task(statement: Statement, minor: Positive) -> Task {
  (name, budget, kind) = match statement.rest.words().list() {
    [name, "optional", budget] => (name, budget, Kind.optional(none))
    [name, "optional", budget, "every", period] =>
      (name, budget, Kind.optional(read_period(statement, period, minor)))
    [name, "critical", budget, "every", period] =>
      (name, budget, Kind.critical(read_period(statement, period, minor)))
    else => fail statement.mistake(
      "expected 'task NAME critical BUDGET every PERIOD' or 'task NAME optional BUDGET', "
        + "which may have a period too"
    )
  }

  if name.skip(0, name_characters) < name.size {
    fail statement.mistake("a task's name can only have ASCII letters, digits, _ and -")
  }

  Task { name, budget: lines.read_time(statement.line, budget), kind }
}

// Returns the period as a number of minor frames.
fn read_period(statement: Statement, word: Str, minor: Positive) -> Positive {
  time = lines.read_time(statement.line, word)
  if time == 0 or time % minor != 0 {
    fail statement.mistake("a period has to be one or more whole minor frames")
  }

  time / minor
}

fn read_frame(statement: Statement, ids: Map<Text, TaskId>) -> List<TaskId> {
  var frame = Set<TaskId>()
  for name in statement.rest.words() {
    id = ids.get(name) else fail statement.mistake("there's no task named '{name}'")
    if frame.has(id) {
      fail statement.mistake("{name} is listed twice in this frame")
    }

    frame.add(id)
  }

  frame.keys()
}

fn Statement.mistake(self, message: Str) -> Mistake { Mistake { line: @line, message } }

// Returns a draft's file with the frames of `table`, which has only added to the draft's. A line
// stays as it was written unless it gains a task.
pub fn fill_in(bytes: [u8], table: Table) -> List<u8> {
  (mark, texts) = split_file(bytes)
  var out = copy mark, line = 0, written = 0
  for with_ending in texts {
    line += 1
    text = without_ending(with_ending)
    statement = read_statement(line, text)
    is_frame = statement?.keyword == :frame
    if statement is some(Statement { keyword: :frame, rest, comment, .. })
        and rest.words().count() < table.frames[written].size {
      write_frame(edit out, table, written)
      if not comment.is_empty() { out.extend(concat([" ", comment])) }
    } else {
      out.extend(text)
    }

    out.push('\n')
    written += Int(is_frame)
  }

  for position in written..table.frames.size {
    write_frame(edit out, table, position)
    out.push('\n')
  }

  out
}

// Every CR has to go, or one that's left would make a CR LF for the next `fill_in` to change.
fn without_ending(line: [u8]) -> [u8] {
  last = line.find_last_where(byte => byte != '\r') else return line[..0]
  line[..=last]
}

fn write_frame(edit out: List<u8>, table: Table, position: Int) {
  out.extend("frame")
  for id in table.frames[position] {
    out.push(' ')
    out.extend(table.tasks[id].name)
  }
}
