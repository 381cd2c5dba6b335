// What schedule files and traces have in common: comments, times, and mistakes in a line.
import ./micros { Micros }

// `line` counts from 1, and is none for a mistake in the file as a whole.
pub data Mistake { line: Int?, message: Text }

// Returns the part of a line that's before any comment.
pub fn content(line: Int, bytes: [u8]) -> Str {
  // An editor shows what follows a CR as another line, which a comment here would swallow.
  if bytes.trim().has('\r') {
    fail Mistake { line, message: "a line has to end with LF or CR LF, and not with CR alone" }
  }

  bytes.cut('#').0.utf8() else fail Mistake { line, message: "this line isn't UTF-8" }
}

pub fn read_time(line: Int, word: Str) -> Micros {
  micros.parse(word) else fail Mistake {
    line,
    message: "expected a time such as 250us, 1.5ms or 2s, in whole microseconds, but got '{word}'",
  }
}
