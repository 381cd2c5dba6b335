import ./schedule_file

// The first choices miss the only way to share these tasks between two frames.
fn exact_fit() -> Draft {
  tasks = List.filled_by(5, n => "task t{n} critical {if n < 2 { 6 } else { 4 }}ms every 24ms")
  schedule_file.parse_draft("minor 12ms\nmajor 24ms\n{tasks.join("\n")}")
}

test "a search that runs out of steps gives up, and doesn't say that there's no room" {
  draft = exact_fit()
  expect plan(draft).schedule.table.frames == [[0, 1], [2, 3, 4]]
  expect plan(draft, steps: 100) fails Obstacle.gave_up(100)
}

test "a search that runs out of steps after it has found a table gives that one" {
  draft = exact_fit()

  // As the steps grow, it goes from giving up to a table that fits, and then to the preferred one.
  var answers = List<Text>()
  for steps in 0..2000 {
    planned = plan(draft, steps) catch Obstacle.gave_up(_) {
      answers.push("gave up")
      continue
    }

    expect planned.schedule.table.frames.sorted() == [[0, 1], [2, 3, 4]]
    answers.push(if planned.is_preferred { "preferred" } else { "fits" })
  }

  answers.dedup()
  expect answers == ["gave up", "fits", "preferred"]
}
