const pid = 0
const log = 1

fn table_of(period: Positive, frames: List<List<TaskId>>, budget: Micros = 6000) -> Table {
  tasks: List<Task> = [
    Task { name: "pid", budget, kind: :critical(period) },
    Task { name: "log", budget: 9000, kind: :optional(none) },
  ]

  Table { minor: 10_000, tasks, frames }
}

fn faults_of(table: Table) -> List<Text> {
  _ = Schedule(table) catch e {
    return e.faults.map(fault => fault.describe(table.minor, table.tasks))
  }

  []
}

test "a critical task may be anywhere in each of its periods" {
  expect faults_of(table_of(2, [[pid], [], [log], [pid]])) == []
}

test "only the critical budgets have to fit" {
  expect faults_of(table_of(1, [[pid, log]], budget: 10_000)) == []
  expect faults_of(table_of(1, [[pid]], budget: 10_001))
    == ["minor frame 0 has 10.001ms of critical budgets, but lasts 10ms"]
}

test "a period can't be missed or repeated" {
  expect faults_of(table_of(1, [[pid], [log]]))
    == ["pid has to be listed once in minor frame 1, but is listed 0 times"]
  expect faults_of(table_of(2, [[pid], [], [pid], [pid]]))
    == ["pid has to be listed once in minor frames 2-3, but is listed 2 times"]
}

test "a period has to divide the major frame" {
  expect faults_of(table_of(each(2, 4, Int.max_value()), [[pid], [], [pid]]))
    == ["the period of pid doesn't divide the major frame"]
}

test "huge budgets don't overflow, and every fault is listed" {
  expect faults_of(table_of(1, [[pid, pid]], budget: Int.max_value())) == [
    "minor frame 0 has 18446744073709.551614s of critical budgets, but lasts 10ms",
    "pid has to be listed once in minor frame 0, but is listed 2 times",
  ]
}
