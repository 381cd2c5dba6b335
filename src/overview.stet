// Describes a table that has passed the check: how full it is, and what may still go wrong.
import unicode
import ./micros
import ./schedule { Table }

pub fn text(table: Table) -> Text {
  var rows: List<List<Text>> = [["frame", "critical", "optional", "tasks"]]
  for position, frame in table.frames {
    critical = table.critical_load(frame)
    optional = table.full_load(frame) - critical
    names = frame.map(id => table.tasks[id].name).join(" ")
    rows.push(["{position}", micros.text(critical), micros.text(optional), names])
  }

  frames = table.frames.size.with_noun("minor frame", "minor frames")
  unicode.format_table(rows, [:right, :right, :right])
    + "ok: {frames} of {micros.text(table.minor)}. "
    + "The critical budgets fit, and each critical task is listed once in each period.\n"
}

pub fn warnings(table: Table) -> List<Text> {
  var found = List<Text>(), is_listed = List.filled(table.tasks.size, false)
  for position, frame in table.frames {
    for id in frame { is_listed[id] = true }
    excess = table.full_load(frame) - table.minor
    if excess > 0 {
      found.push(
        "minor frame {position} overruns by {micros.text(excess)} if its tasks use their budgets"
      )
    }
  }

  for id, task in table.tasks {
    if not is_listed[id] { found.push("{task.name} isn't in any frame") }
  }

  if table.frames.all(frame => table.critical_load(frame) == table.minor) {
    found.push("the critical budgets fill every frame, which leaves no time to recover in")
  }

  found
}
