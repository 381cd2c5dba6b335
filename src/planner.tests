import ./schedule_file

test "a search that runs out of steps gives up, and doesn't say that there's no room" {
  tasks = List.filled_by(5, n => "task t{n} critical {if n < 2 { 6 } else { 4 }}ms every 24ms")
  draft = schedule_file.parse_draft("minor 12ms\nmajor 24ms\n{tasks.join("\n")}")
  expect plan(draft).table.frames == [[0, 1], [2, 3, 4]]
  expect plan(draft, steps: 100) fails Obstacle.gave_up(100)
}
